// Turns the positions that scored well into separate places. A real match is surrounded by
// positions that are a pixel or two off and score almost as well, and those aren't its rivals.

import ./picture { Picture }
import ./reference { Reference }
import ./score { Margin, Score }

// A position of the reference's top left corner.
internal data Hit { x: Size, y: Size, score: Score }

// A plain scan, which scores one position at a time, comes across this hit.
internal spec fn Hit.is_real(self, screen: Picture, reference: Reference) -> Bool {
  opaque
  reference.score_at(screen, @x, @y) == @score
}

// The best score sorts first, and equal scores go in reading order.
internal fn Hit.rank(self) -> (Int, Int, Int) { (-@score.units, @y, @x) }

// The opposite of ranking later. Claims use this one, so that they share no mistake with the code.
internal spec fn Hit.is_as_good_as(self, other: Hit) -> Bool {
  @score > other.score
    or (@score == other.score and (@y < other.y or (@y == other.y and @x <= other.x)))
}

// The size of the box around the reference's visible pixels.
internal data Footprint { width: Size, height: Size } where width >= 1, height >= 1

internal fn Footprint.overlaps(self, a: Hit, b: Hit) -> Bool {
  (a.x - b.x).abs() < @width and (a.y - b.y).abs() < @height
}

// The opposite of `overlaps`. Claims use this one, so that they share no mistake with the code.
internal spec fn are_separate(a: Hit, b: Hit, footprint: Footprint) -> Bool {
  a.x + footprint.width <= b.x
    or b.x + footprint.width <= a.x
    or a.y + footprint.height <= b.y
    or b.y + footprint.height <= a.y
}

// The screen is divided into cells the size of the footprint. Two hits in one cell overlap, so a
// cell holds at most one place, and a hit can only overlap the places in the nine cells around it.
fn Footprint.cell(self, hit: Hit) -> (Int, Int) { (hit.x / @width, hit.y / @height) }

fn Footprint.overlaps_any(self, hit: Hit, cells: Map<(Int, Int), Hit>) -> Bool {
  proved require every key, place in cells { key == @cell(place) }
  claim result == any _, place in cells { not are_separate(hit, place, self) }

  (column, row) = @cell(hit)
  for down in -1..2 {
    for across in -1..2 {
      if cells.get((column + across, row + down)) is some(place) and @overlaps(hit, place) {
        return true
      }
    }
  }

  false
}

// Goes through the hits from best to worst, and keeps each that overlaps none that was kept.
internal fn merge(take hits: List<Hit>, footprint: Footprint) -> List<Hit> {
  claim every place in result { (old hits).has(place) }
  claim every j in 0..result.size {
    every i in 0..j {
      result[i].is_as_good_as(result[j]) and are_separate(result[i], result[j], footprint)
    }
  }

  // A hit is only dropped for an overlapping place that's at least as good.
  claim every hit in old hits {
    any place in result {
      place.is_as_good_as(hit) and not are_separate(hit, place, footprint)
    }
  }

  hits.sort_by(hit => hit.rank())
  var places = List<Hit>(), cells = Map<(Int, Int), Hit>()
  for at, hit in hits {
    invariant every key, place in cells { key == footprint.cell(place) and places.has(place) }
    invariant every place in places { cells.get(footprint.cell(place)) == place }
    invariant every place in places { hits[..at].has(place) }
    invariant every j in 0..places.size {
      every i in 0..j {
        places[i].is_as_good_as(places[j]) and are_separate(places[i], places[j], footprint)
      }
    }

    invariant every done in hits[..at] {
      any place in places {
        place.is_as_good_as(done) and not are_separate(done, place, footprint)
      }
    }

    if footprint.overlaps_any(hit, cells) { continue }
    cells[footprint.cell(hit)] = hit
    places.push(hit)
  }

  places
}

// Returns the best place and those within the margin of it, or nothing if the best is too low. Only
// the best has to reach `min_score`, since a rival just under it is as much a reason for doubt.
internal fn contenders(
  take hits: List<Hit>,
  footprint: Footprint,
  min_score: Score,
  margin: Margin,
) -> List<Hit> {
  claim result.is_empty() == every hit in old hits { hit.score < min_score }
  claim every place in result { (old hits).has(place) }
  claim if result.size >= 1 {
    every hit in old hits { hit.score <= result[0].score }
  }

  // Nobody clicks on a guess: a lone answer beats everything elsewhere by more than the margin.
  claim if result.size == 1 {
    every hit in old hits {
      if are_separate(hit, result[0], footprint) { result[0].score - hit.score > margin }
    }
  }

  // And there's no false alarm: each rival is somewhere else, and within the margin.
  claim every i in 1..result.size {
    are_separate(result[0], result[i], footprint) and result[0].score - result[i].score <= margin
  }

  // They're the places that merging gives, as far down as the margin.
  claim every j in 0..result.size {
    every i in 0..j {
      result[i].is_as_good_as(result[j]) and are_separate(result[i], result[j], footprint)
    }
  }

  claim every hit in old hits {
    if result.size >= 1 and result[0].score - hit.score <= margin {
      any place in result {
        place.is_as_good_as(hit) and not are_separate(hit, place, footprint)
      }
    }
  }

  var places = merge(hits, footprint)
  best = places.first() else return []
  if best.score < min_score { return [] }
  places.truncate(places.find_where(place => best.score - place.score > margin) else places.size)
  places
}
