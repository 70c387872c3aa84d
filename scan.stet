// Slides the reference over the screen, a tile of positions at a time.

import parallel
import ./block { block_height, block_width, cover }
import ./patch { Patch }
import ./picture { Picture, Rect }
import ./reference { Reference }
import ./tally { Goal, Tally }

internal fn scan(screen: Picture, reference: Reference, goal: Goal) -> Tally {
  var found = Tally { goal }
  if not reference.fits(screen, 0, 0) { return found }
  columns = screen.width - reference.width + 1
  rows = screen.height - reference.height + 1

  // A tile reads as many extra pixels as the reference has, so a large one gets larger tiles.
  width = max(256, 2 * reference.width).round_up(block_width)
  height = max(64, reference.height).round_up(block_height)
  parts = parallel.filled_by(rows.ceil_div(height), index => {
    var part = Tally { goal }, patch = Patch.new()
    y = index * height
    for x in 0..columns by width {
      tile = Rect { x, y, width: min(width, columns - x), height: min(height, rows - y) }
      patch.load(screen, tile, reference)
      part.score(cover(tile), patch, reference)
    }

    part
  })

  for part in take parts { found.join(part) }
  found
}
