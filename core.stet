// A few boxes inside a reference's visible shape. A window's grays deviate at least as much as
// those in its core, and a core has far fewer corners to look up than a round shape does.

import ./picture { Rect }
import ./sums { Outline }

const max_boxes = 4

internal data Core { outline: Outline, count: Size }

// Returns none if a core wouldn't be much quicker to measure than the whole shape.
internal fn Core.new(width: Size, grays: [u8?], whole: Outline, count: Int) -> Core? {
  if whole.corner_count() <= 8 { return none }
  var is_free = grays.map(pixel => pixel is not none), taken = 0
  for _ in 0..max_boxes {
    box = largest_box(is_free, width)
    if 10 * box.width * box.height < count { break }
    for y in box.y..box.y + box.height { is_free[y * width + box.x..][..box.width].fill(false) }
    taken += box.width * box.height
    if 4 * taken > 3 * count { break }
  }

  outline = Outline.new(width, grays.size / width, 1, (x, y) => {
    grays[y * width + x] is not none and not is_free[y * width + x]
  })

  if taken == 0 or 2 * outline.corner_count() > whole.corner_count() { return none }
  Core { outline, count: taken }
}

// For each pixel, it tries the tallest box that ends there, made as wide as it can be.
fn largest_box(is_free: [Bool], width: Size) -> Rect {
  var best = Rect { x: 0, y: 0, width: 0, height: 0 }
  var heights = List.filled(width, 0)
  var lefts = List.filled(width, 0)
  var rights = List.filled(width, Int(width))
  for y in 0..is_free.size / width {
    row = is_free.chunk(y, width)
    var left = 0, right = Int(width)
    for x in 0..width {
      if row[x] {
        (heights[x], lefts[x]) = (heights[x] + 1, max(lefts[x], left))
      } else {
        (heights[x], lefts[x], left) = (0, 0, x + 1)
      }
    }

    for x in reverse 0..width {
      if row[x] { rights[x] = min(rights[x], right) } else { (rights[x], right) = (width, x) }
      if (rights[x] - lefts[x]) * heights[x] > best.width * best.height {
        best = Rect {
          x: lefts[x],
          y: y + 1 - heights[x],
          width: rights[x] - lefts[x],
          height: heights[x],
        }
      }
    }
  }

  best
}
