// Neighboring positions are worked on together, with one in each lane of a few vectors.

import ./picture { Rect }

// A block is a vector wide. Its rows read mostly the same pixels, so they share their loads.
internal const block_width = 16
internal const block_height = 4
internal const lane_count = block_width * block_height

// `x` and `y` are the first lane's position on the screen. The lanes go in reading order, and
// `lanes` has a bit for each that's still of interest. A lane stands for a square cell of
// positions, whose side is 1, 2, 4 or 8.
internal data Block { x: Size, y: Size, lanes: u64 }

// Returns the blocks that hold each position of an area once.
internal fn cover(area: Rect, cell: Size = 1) -> List<Block> {
  var blocks = List<Block>()
  for y in area.y..area.y + area.height by block_height * cell {
    for x in area.x..area.x + area.width by block_width * cell {
      blocks.push(Block { x, y, lanes: lanes_within(area, x, y, cell) })
    }
  }

  blocks
}

// The lanes of a block whose cells start inside an area.
internal inline fn lanes_within(area: Rect, x: Size, y: Size, cell: Size) -> u64 {
  (left, right) = (cells_before(area.x - x, cell), cells_before(area.x + area.width - x, cell))
  (top, bottom) = (cells_before(area.y - y, cell), cells_before(area.y + area.height - y, cell))
  columns = low_bits(min(right, block_width)) & ~low_bits(left)
  rows = low_bits(bottom * block_width) & ~low_bits(top * block_width)
  (columns * 0x0001_0001_0001_0001) & rows
}

inline fn cells_before(distance: Int, cell: Size) -> Size {
  (max(distance, 0) + cell - 1) >> cell.trailing_zeros()
}

inline fn low_bits(count: Size) -> u64 {
  if count >= 64 { u64.max_value() } else { (u64(1) << count) - 1 }
}
