// Slides the reference over the screen, a tile of positions at a time.

import parallel
import ./block { cover, lane_count }
import ./estimate { score_by_estimates, spectrum_of }
import ./fourier { Grid }
import ./patch { Patch }
import ./picture { Picture, Rect }
import ./plan { Policy, Tiling, block_cost, transform_cost }
import ./reference { Reference }
import ./tally { Goal, Tally }

// The tiles are shared among this many jobs, each of which has its own scratch space.
const job_count = 16

internal fn scan(
  screen: Picture,
  reference: Reference,
  goal: Goal,
  policy: Policy = :cheapest,
) -> Tally {
  var found = Tally { goal }
  if not reference.fits(screen, 0, 0) { return found }
  (columns, rows) = (screen.width - reference.width + 1, screen.height - reference.height + 1)
  positions = Rect { x: 0, y: 0, width: columns, height: rows }
  tiling = Tiling.new(reference, positions)
  tiles = positions.cut(tiling.width, tiling.height)

  direct_cost = F64(columns * rows / lane_count) * block_cost(reference)
  is_estimated = match policy {
    :cheapest => F64(tiles.size + 1) * transform_cost(tiling.shape) < direct_cost
    :direct => false
    :estimated => true
  }

  spectrum = if is_estimated { spectrum_of(reference, tiling.shape) } else { none }
  parts = parallel.map(tiles.chunks(tiles.size.ceil_div(job_count)).list(), batch => {
    var part = Tally { goal }, patch = Patch.new(), grid = Grid.new()
    for tile in batch {
      patch.load(screen, tile, reference)
      if spectrum is some(known) {
        score_by_estimates(edit part, cover(tile), patch, reference, known, edit grid)
      } else {
        part.score(cover(tile), patch, reference)
      }
    }

    part
  })

  for part in take parts { found.join(part) }
  found
}
