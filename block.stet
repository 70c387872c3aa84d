// Neighboring positions are worked on together, with one in each lane of a few vectors.

import ./picture { Rect }

// A block is a vector wide. Its rows read mostly the same pixels, so they share their loads.
internal const block_width = 16
internal const block_height = 4
internal const lane_count = block_width * block_height

// `x` and `y` are the first lane's position on the screen. The lanes go in reading order, and
// `lanes` has a bit for each that's still of interest. A lane stands for a square cell of
// positions, whose side is 1, 2, 4 or 8.
internal data Block { x: Size, y: Size, lanes: u64 }

// Returns the blocks that hold each position of an area once.
internal fn cover(area: Rect, cell: Size = 1) -> List<Block> {
  var blocks = List<Block>()
  for y in area.y..area.y + area.height by block_height * cell {
    for x in area.x..area.x + area.width by block_width * cell {
      blocks.push(Block { x, y, lanes: lanes_within(area, x, y, cell) })
    }
  }

  blocks
}

// The lanes of a block whose cells start inside an area.
internal inline fn lanes_within(area: Rect, x: Size, y: Size, cell: Size) -> u64 {
  (left, right) = (cells_before(area.x - x, cell), cells_before(area.x + area.width - x, cell))
  (top, bottom) = (cells_before(area.y - y, cell), cells_before(area.y + area.height - y, cell))
  columns = low_bits(min(right, block_width)) & ~low_bits(left)
  rows = low_bits(bottom * block_width) & ~low_bits(top * block_width)
  (columns * 0x0001_0001_0001_0001) & rows
}

inline fn cells_before(distance: Int, cell: Size) -> Size {
  (max(distance, 0) + cell - 1) >> cell.trailing_zeros()
}

inline fn low_bits(count: Size) -> u64 {
  if count >= 64 { u64.max_value() } else { (u64(1) << count) - 1 }
}

// Splits each block into four with cells of half the size, and keeps the lanes inside an area.
internal fn refine(blocks: [Block], cell: Size, area: Rect) -> List<Block> {
  var finer = List<Block>()
  finer.reserve(4 * blocks.size)
  half = cell / 2
  for block in blocks {
    is_inside = area.x <= block.x
      and area.y <= block.y
      and block.x + block_width * cell <= area.x + area.width
      and block.y + block_height * cell <= area.y + area.height
    for quarter in 0..4 {
      (column, row) = (quarter % 2, quarter / 2)
      (x, y) = (block.x + column * block_width * half, block.y + row * block_height * half)
      kept = (block.lanes >> (32 * row + 8 * column)) & 0x00ff_00ff
      if kept == 0 { continue }

      two_rows = u64(doubled_bits[kept & 0xff]) | (u64(doubled_bits[kept >> 16]) << 32)
      var lanes = two_rows | (two_rows << block_width)
      if not is_inside { lanes &= lanes_within(area, x, y, half) }
      if lanes != 0 { finer.push(Block { x, y, lanes }) }
    }
  }

  finer
}

// Each byte, with each of its bits written twice.
const doubled_bits: List<u16> = List.filled_by(256, byte => {
  var bits = 0
  for k in 0..8 { bits |= ((byte >> k) & 1) * (3 << (2 * k)) }
  u16(bits)
})

// The number of blocks that these would be refined into, for cells `ratio` times smaller.
internal fn count_refined(blocks: [Block], ratio: Size) -> Int {
  blocks.sum(block => {
    // Each finer block's lanes are folded onto one bit.
    twos = block.lanes | (block.lanes >> 1)
    fours = twos | (twos >> 2)
    eights = fours | (fours >> 4)
    match ratio {
      1 => 1
      2 => Int(((eights | (eights >> block_width)) & 0x0000_0101_0000_0101).count_ones())
      4 => Int((fours & 0x1111_1111_1111_1111).count_ones())
      else => 2 * Int((twos & 0x5555_5555_5555_5555).count_ones())
    }
  })
}

// The smallest box around some blocks' positions, of which there's at least one.
internal fn bounds_of(blocks: [Block], cell: Size) -> Rect {
  var (left, top) = (blocks[0].x, blocks[0].y), right = 0, bottom = 0
  for block in blocks {
    (left, top) = (min(left, block.x), min(top, block.y))
    (right, bottom) = (max(right, block.x), max(bottom, block.y))
  }

  (width, height) = (right - left + block_width * cell, bottom - top + block_height * cell)
  Rect { x: left, y: top, width, height }
}
