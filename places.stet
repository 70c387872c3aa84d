// Turns the positions that scored well into separate places. A real match is surrounded by
// positions that are a pixel or two off and score almost as well, and those aren't its rivals.

import ./score { Margin, Score }

// A position of the reference's top left corner.
internal data Hit { x: Size, y: Size, score: Score }

// The best score sorts first, and equal scores go in reading order.
internal fn Hit.rank(self) -> (Int, Int, Int) { (-@score.units, @y, @x) }

// The size of the box around the reference's visible pixels.
internal data Footprint { width: Size, height: Size } where width >= 1, height >= 1

internal fn Footprint.overlaps(self, a: Hit, b: Hit) -> Bool {
  (a.x - b.x).abs() < @width and (a.y - b.y).abs() < @height
}

// The screen is divided into cells the size of the footprint. Two hits in one cell overlap, so a
// cell holds at most one place, and a hit can only overlap the places in the nine cells around it.
fn Footprint.cell(self, hit: Hit) -> (Int, Int) { (hit.x / @width, hit.y / @height) }

fn Footprint.overlaps_any(self, hit: Hit, cells: Map<(Int, Int), Hit>) -> Bool {
  (column, row) = @cell(hit)
  for down in -1..2 {
    for across in -1..2 {
      if cells.get((column + across, row + down)) is some(place) and @overlaps(hit, place) {
        return true
      }
    }
  }

  false
}

// Goes through the hits from best to worst, and keeps each that overlaps none that was kept.
internal fn merge(take hits: List<Hit>, footprint: Footprint) -> List<Hit> {
  hits.sort_by(hit => hit.rank())
  var places = List<Hit>(), cells = Map<(Int, Int), Hit>()
  for hit in hits {
    if footprint.overlaps_any(hit, cells) { continue }
    cells[footprint.cell(hit)] = hit
    places.push(hit)
  }

  places
}

// Returns the best place and those within the margin of it, or nothing if the best is too low. Only
// the best has to reach `min_score`, since a rival just under it is as much a reason for doubt.
internal fn contenders(places: [Hit], min_score: Score, margin: Margin) -> List<Hit> {
  best = places.first() else return []
  if best.score < min_score { return [] }
  places.filter(place => best.score - place.score <= margin)
}
