// Turns the positions that scored well into separate places. A real match is surrounded by
// positions that are a pixel or two off and score almost as well, and those aren't its rivals.

import ./picture { Picture }
import ./reference { Reference }
import ./score { Margin, Score }

// A position of the top left corner of the reference's bounds.
internal data Hit { x: Size, y: Size, score: Score }

// A plain scan, which scores one position at a time, comes across this hit.
internal spec fn Hit.is_real(self, screen: Picture, reference: Reference) -> Bool {
  opaque
  reference.score_at(screen, @x - reference.bounds.x, @y - reference.bounds.y) == @score
}

// The best score sorts first, and equal scores go in reading order.
internal fn Hit.rank(self) -> (Int, Int, Int) { (-@score.units, @y, @x) }

// The opposite of ranking later. Claims use this one, so that they share no mistake with the code.
internal spec fn Hit.is_as_good_as(self, other: Hit) -> Bool {
  @score > other.score
    or (@score == other.score and (@y < other.y or (@y == other.y and @x <= other.x)))
}

// Two hits are separate if they're at least this far apart across, or this far apart down.
internal data Spacing { across: Size, down: Size } where across >= 1, down >= 1

internal fn Spacing.are_close(self, a: Hit, b: Hit) -> Bool {
  (a.x - b.x).abs() < @across and (a.y - b.y).abs() < @down
}

// The opposite of `are_close`. Claims use this one, so that they share no mistake with the code.
internal spec fn are_separate(a: Hit, b: Hit, spacing: Spacing) -> Bool {
  a.x + spacing.across <= b.x
    or b.x + spacing.across <= a.x
    or a.y + spacing.down <= b.y
    or b.y + spacing.down <= a.y
}

// The screen is divided into cells the size of the spacing. Two hits in one cell are close, so a
// cell holds at most one place, and a hit can only be close to those in the nine cells around it.
fn Spacing.cell(self, hit: Hit) -> (Int, Int) { (hit.x / @across, hit.y / @down) }

fn Spacing.is_close_to_any(self, hit: Hit, cells: Map<(Int, Int), Hit>) -> Bool {
  proved require every key, place in cells { key == @cell(place) }
  claim result == any _, place in cells { not are_separate(hit, place, self) }

  (column, row) = @cell(hit)
  for down in -1..2 {
    for across in -1..2 {
      if cells.get((column + across, row + down)) is some(place) and @are_close(hit, place) {
        return true
      }
    }
  }

  false
}

// Goes through the hits from best to worst, and keeps each that's separate from all that were kept.
internal fn merge(take hits: List<Hit>, spacing: Spacing) -> List<Hit> {
  claim every place in result { (old hits).has(place) }
  claim every j in 0..result.size {
    every i in 0..j {
      result[i].is_as_good_as(result[j]) and are_separate(result[i], result[j], spacing)
    }
  }

  // A hit is only dropped for a place that's close to it and at least as good.
  claim every hit in old hits {
    any place in result {
      place.is_as_good_as(hit) and not are_separate(hit, place, spacing)
    }
  }

  hits.sort_by(hit => hit.rank())
  var places = List<Hit>(), cells = Map<(Int, Int), Hit>()
  for at, hit in hits {
    invariant every key, place in cells { key == spacing.cell(place) and places.has(place) }
    invariant every place in places { cells.get(spacing.cell(place)) == place }
    invariant every place in places { hits[..at].has(place) }
    invariant every j in 0..places.size {
      every i in 0..j {
        places[i].is_as_good_as(places[j]) and are_separate(places[i], places[j], spacing)
      }
    }

    invariant every done in hits[..at] {
      any place in places {
        place.is_as_good_as(done) and not are_separate(done, place, spacing)
      }
    }

    if spacing.is_close_to_any(hit, cells) { continue }
    cells[spacing.cell(hit)] = hit
    places.push(hit)
  }

  places
}

// Returns the best place and those within the margin of it, or nothing if the best is too low. Only
// the best has to reach `min_score`, since a rival just under it is as much a reason for doubt.
internal fn contenders(
  take hits: List<Hit>,
  spacing: Spacing,
  min_score: Score,
  margin: Margin,
) -> List<Hit> {
  claim result.is_empty() == every hit in old hits { hit.score < min_score }
  claim every place in result { (old hits).has(place) }
  claim if result.size >= 1 {
    every hit in old hits { hit.score <= result[0].score }
  }

  // Nobody clicks on a guess: a lone answer beats everything elsewhere by more than the margin.
  claim if result.size == 1 {
    every hit in old hits {
      if are_separate(hit, result[0], spacing) { result[0].score - hit.score > margin }
    }
  }

  // And there's no false alarm: each rival is somewhere else, and within the margin.
  claim every i in 1..result.size {
    are_separate(result[0], result[i], spacing) and result[0].score - result[i].score <= margin
  }

  // They're the places that merging gives, as far down as the margin.
  claim every j in 0..result.size {
    every i in 0..j {
      result[i].is_as_good_as(result[j]) and are_separate(result[i], result[j], spacing)
    }
  }

  claim every hit in old hits {
    if result.size >= 1 and result[0].score - hit.score <= margin {
      any place in result {
        place.is_as_good_as(hit) and not are_separate(hit, place, spacing)
      }
    }
  }

  var places = merge(hits, spacing)
  best = places.first() else return []
  if best.score < min_score { return [] }
  places.truncate(places.find_where(place => best.score - place.score > margin) else places.size)
  places
}
