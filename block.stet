// Neighboring positions are worked on together, with one in each lane of a few vectors.

import ./picture { Rect }

// A block is a vector wide. Its rows read mostly the same pixels, so they share their loads.
internal const block_width = 16
internal const block_height = 4
internal const lane_count = block_width * block_height

// `x` and `y` are the first lane's position on the screen. The lanes go in reading order, and
// `lanes` has a bit for each that's still of interest.
internal data Block { x: Size, y: Size, lanes: u64 }

// Returns the blocks that hold each position of an area once.
internal fn cover(area: Rect) -> List<Block> {
  var blocks = List<Block>()
  for y in area.y..area.y + area.height by block_height {
    for x in area.x..area.x + area.width by block_width {
      blocks.push(Block { x, y, lanes: lanes_within(area, x, y) })
    }
  }

  blocks
}

// The lanes of a block that starts inside an area, apart from those that stick out of it.
inline fn lanes_within(area: Rect, x: Size, y: Size) -> u64 {
  columns = min(area.x + area.width - x, block_width)
  rows = min(area.y + area.height - y, block_height)
  in_each_row = ((u64(1) << columns) - 1) * 0x0001_0001_0001_0001
  in_each_row >> (block_width * (block_height - rows))
}
