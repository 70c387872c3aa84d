// Neighboring positions are worked on together, with one in each lane of a few vectors.

import ./picture { Point, Rect }

// A block is a vector wide. Its rows read mostly the same pixels, so they share their loads.
internal const block_width = 16
internal const block_height = 4
internal const lane_count = block_width * block_height

// `x` and `y` are the first lane's position on the screen. The lanes go in reading order, and
// `lanes` has a bit for each that's still of interest. A lane stands for a square cell of
// positions.
internal data Block { x: Size, y: Size, lanes: u64 }

internal type CellSide = Size where it is 1 | 2 | 4 | 8

// The largest CellSide. A multiple of it is a whole number of any sketch's cells.
internal const max_cell = 8

// The lane whose cell has a position, or -1 if none does.
internal spec fn Block.lane_of(self, cell: CellSide, x: Int, y: Int) -> Int {
  claim -1 <= result < lane_count

  if not (@x <= x < @x + block_width * cell and @y <= y < @y + block_height * cell) { return -1 }
  in_cells(y - @y, cell) * block_width + in_cells(x - @x, cell)
}

// Divides by a cell's side. Proofs are quicker with a constant divisor.
internal spec fn in_cells(distance: Int, cell: CellSide) -> Int {
  match cell {
    1 => distance
    2 => distance / 2
    4 => distance / 4
    else => distance / 8
  }
}

internal spec fn Block.holds(self, cell: CellSide, x: Int, y: Int) -> Bool {
  opaque
  has_bit(@lanes, @lane_of(cell, x, y))
}

internal spec fn blocks_hold(blocks: [Block], cell: CellSide, x: Int, y: Int) -> Bool {
  any block in blocks { block.holds(cell, x, y) }
}

// It has some lanes, and all their cells start inside the area.
internal spec fn Block.is_within(self, area: Rect, cell: CellSide) -> Bool {
  opaque
  @lanes != 0 and every lane in 0..lane_count {
    if has_bit(@lanes, lane) {
      area.holds(@x + lane % block_width * cell, @y + lane / block_width * cell)
    }
  }
}

// Drops all but some of its lanes.
internal inline fn Block.only(self, lanes: u64) -> Block {
  claim result.x == @x, result.y == @y
  claim every lane in 0..lane_count {
    has_bit(result.lanes, lane) == (has_bit(@lanes, lane) and has_bit(lanes, lane))
  }

  Block { ..self, lanes: @lanes & lanes }
}

// Returns the blocks that hold each position of an area once.
internal fn cover(area: Rect, cell: CellSide = 1) -> List<Block> {
  claim every block in result { block.is_within(area, cell) and block.is_on_grid(area, cell) }
  claim every block in result { block.fits_in(area, cell) } by { cases cell }
  claim every at: Point {
    if area.holds(at.x, at.y) { blocks_hold(result, cell, at.x, at.y) }
  }

  claim every at: Point {
    if area.holds(at.x, at.y) { is_in_its_place(result, area, cell, at) }
  }

  claim every j in 0..result.size {
    every i in 0..j { result[i].comes_before(result[j], cell) }
  }

  var blocks = List<Block>()
  for y in area.y..area.y + area.height by block_height * cell {
    invariant every block in blocks {
      block.is_within(area, cell)
        and block.is_on_grid(area, cell)
        and block.y + block_height * cell <= y
    }

    invariant blocks.size == in_cells(y - area.y, cell) / block_height * blocks_across(area, cell)
    invariant every at: Point {
      if area.holds(at.x, at.y) and at.y < y { is_in_its_place(blocks, area, cell, at) }
    }

    invariant every j in 0..blocks.size {
      every i in 0..j { blocks[i].comes_before(blocks[j], cell) }
    }

    for x in area.x..area.x + area.width by block_width * cell {
      invariant every block in blocks {
        block.is_within(area, cell)
          and block.is_on_grid(area, cell)
          and (block.y + block_height * cell <= y
            or (block.y == y and block.x + block_width * cell <= x))
      }

      invariant blocks.size == block_number(area, cell, x, y)
      invariant every at: Point {
        if area.holds(at.x, at.y) and (at.y < y or (at.y < y + block_height * cell and at.x < x)) {
          is_in_its_place(blocks, area, cell, at)
        }
      }

      invariant every j in 0..blocks.size {
        every i in 0..j { blocks[i].comes_before(blocks[j], cell) }
      }

      blocks.push(block_at(area, x, y, cell))
    }
  }

  blocks
}

internal spec fn blocks_across(area: Rect, cell: CellSide) -> Int {
  in_cells(area.width + block_width * cell - 1, cell) / block_width
}

// Which block of an area's cover has a position.
internal spec fn block_number(area: Rect, cell: CellSide, x: Int, y: Int) -> Int {
  in_cells(y - area.y, cell) / block_height * blocks_across(area, cell)
    + in_cells(x - area.x, cell) / block_width
}

// The position's lane, in that block.
internal spec fn lane_number(area: Rect, cell: CellSide, x: Int, y: Int) -> Int {
  in_cells(y - area.y, cell) % block_height * block_width + in_cells(x - area.x, cell) % block_width
}

internal spec fn is_in_its_place(blocks: [Block], area: Rect, cell: CellSide, at: Point) -> Bool {
  number = block_number(area, cell, at.x, at.y)
  0 <= number < blocks.size
    and blocks[number].holds(cell, at.x, at.y)
    and blocks[number].lane_of(cell, at.x, at.y) == lane_number(area, cell, at.x, at.y)
}

inline fn block_at(area: Rect, x: Size, y: Size, cell: CellSide) -> Block {
  claim result.x == x, result.y == y
  claim if area.holds(x, y) { result.is_within(area, cell) }
  claim every at: Point {
    if area.holds(x, y)
        and area.holds(at.x, at.y)
        and x <= at.x < x + block_width * cell
        and y <= at.y < y + block_height * cell {
      result.holds(cell, at.x, at.y)
    }
  }

  lanes = lanes_within(area, x, y, cell)
  prove if area.holds(x, y) { has_bit(lanes, 0) }
  Block { x, y, lanes }
}

// It starts inside the area, a whole number of blocks from its corner.
internal spec fn Block.is_on_grid(self, area: Rect, cell: CellSide) -> Bool {
  area.holds(@x, @y)
    and (@x - area.x) % (block_width * cell) == 0
    and (@y - area.y) % (block_height * cell) == 0
}

// It starts at one of the area's cells, and doesn't reach past the blocks that would cover the
// area.
internal spec fn Block.fits_in(self, area: Rect, cell: CellSide) -> Bool {
  area.x <= @x
    and (@x - area.x) % cell == 0
    and area.y <= @y
    and (@y - area.y) % cell == 0
    and @x + block_width * cell <= area.x + area.width.round_up(block_width * cell)
    and @y + block_height * cell <= area.y + area.height.round_up(block_height * cell)
}

// It's the other block, perhaps with fewer lanes.
internal spec fn Block.is_part_of(self, other: Block) -> Bool {
  @x == other.x and @y == other.y and @lanes & other.lanes == @lanes
}

// It's wholly above the other block, or to its left, so they share no position.
spec fn Block.comes_before(self, other: Block, cell: CellSide) -> Bool {
  @y + block_height * cell <= other.y or @x + block_width * cell <= other.x
}

// The lanes of a block whose cells start inside an area.
inline fn lanes_within(area: Rect, x: Size, y: Size, cell: CellSide) -> u64 {
  claim every lane in 0..lane_count {
    has_bit(result, lane)
      == area.holds(x + lane % block_width * cell, y + lane / block_width * cell)
  }

  (left, right) = (cells_before(area.x - x, cell), cells_before(area.x + area.width - x, cell))
  (top, bottom) = (cells_before(area.y - y, cell), cells_before(area.y + area.height - y, cell))
  lanes_between(left, right, top, bottom)
}

inline fn lanes_between(left: Size, right: Size, top: Size, bottom: Size) -> u64 {
  claim every lane in 0..64 {
    has_bit(result, lane) == (left <= lane % 16 < right and top <= lane / 16 < bottom)
  }

  columns = low_bits(min(right, block_width)) & ~low_bits(left)
  rows = low_bits(bottom * block_width) & ~low_bits(top * block_width)
  prove every k in 0..64 { has_bit(columns, k) == (left <= k < min(right, 16)) }
  prove every k in 0..64 { has_bit(rows, k) == (top * 16 <= k < bottom * 16) }
  all = in_each_row(columns)
  prove every k in 0..64 {
    has_bit(all & rows, k) == (has_bit(all, k) and has_bit(rows, k))
  }

  all & rows
}

inline fn in_each_row(columns: u64) -> u64 {
  proved require columns < 1 << 16
  claim every lane in 0..64 { has_bit(result, lane) == has_bit(columns, lane % 16) } by bits

  columns * 0x0001_0001_0001_0001
}

inline fn cells_before(distance: Int, cell: CellSide) -> Size {
  claim every k in 0..block_width { (k < result) == (k * cell < distance) }

  (max(distance, 0) + cell - 1) >> cell.trailing_zeros()
}

inline fn low_bits(count: Size) -> u64 {
  claim every k in 0..64 { has_bit(result, k) == (k < count) }

  if count >= 64 { u64.max_value() } else { (u64(1) << count) - 1 }
}

// Splits each block into four with cells of half the size, and keeps the lanes inside an area.
internal fn refine(blocks: [Block], cell: CellSide, area: Rect) -> List<Block> {
  require cell >= 2
  proved require every block in blocks { block.is_aligned(area, cell) }
  claim every block in result {
    block.is_aligned(area, cell / 2) and block.is_within(area, cell / 2)
  }

  claim every at: Point {
    if area.holds(at.x, at.y) and blocks_hold(blocks, cell, at.x, at.y) {
      blocks_hold(result, cell / 2, at.x, at.y)
    }
  }

  var finer = List<Block>()
  finer.reserve(4 * blocks.size)
  for done, block in blocks {
    for quarter in 0..4 {
      invariant every at: Point {
        if area.holds(at.x, at.y)
            and (blocks_hold(blocks[..done], cell, at.x, at.y)
              or (block.holds(cell, at.x, at.y) and block.quarter_of(cell, at) < quarter)) {
          blocks_hold(finer, cell / 2, at.x, at.y)
        }
      }

      part = block.quarter(quarter % 2, quarter / 2, cell, area)
      if part.lanes != 0 { finer.push(part) }
    }
  }

  finer
}

// Tiles start at whole blocks and whole cells from the corner of what they were cut from.
internal spec fn starts_aligned(part: Rect, whole: Rect) -> Bool {
  (part.x - whole.x) % block_width == 0 and (part.y - whole.y) % max_cell == 0
}

internal spec fn Block.is_aligned(self, area: Rect, cell: CellSide) -> Bool {
  (@x - area.x) % block_width == 0
    and (@y - area.y) % (if cell == max_cell { max_cell } else { block_height }) == 0
}

// Which quarter of the block has a position, in reading order.
spec fn Block.quarter_of(self, cell: CellSide, at: Point) -> Int {
  2 * Int(at.y >= @y + 2 * cell) + Int(at.x >= @x + 8 * cell)
}

inline fn Block.quarter(self, column: Size, row: Size, cell: CellSide, area: Rect) -> Block {
  require cell >= 2, column < 2, row < 2
  proved require @is_aligned(area, cell)
  claim result.is_aligned(area, cell / 2)
  claim result.lanes == 0 or result.is_within(area, cell / 2)
  claim every at: Point {
    if area.holds(at.x, at.y)
        and @holds(cell, at.x, at.y)
        and @quarter_of(cell, at) == 2 * row + column {
      result.lanes != 0 and result.holds(cell / 2, at.x, at.y)
    }
  }

  half = cell / 2
  (x, y) = (@x + column * block_width * half, @y + row * block_height * half)
  kept = (@lanes >> (32 * row + 8 * column)) & 0x00ff_00ff
  part = Block { x, y, lanes: doubled(kept) }
  prove every lane in 0..64 {
    has_bit(part.lanes, lane)
      == has_bit(@lanes, 32 * row + 8 * column + lane / 32 * 16 + lane % 16 / 2)
  }

  prove every at: Point {
    if @holds(cell, at.x, at.y) and @quarter_of(cell, at) == 2 * row + column {
      part.holds(half, at.x, at.y)
    }
  } by {
    lanes_correspond(self, part, cell, column, row, at)
  }

  is_inside = area.x <= @x
    and area.y <= @y
    and @x + block_width * cell <= area.x + area.width
    and @y + block_height * cell <= area.y + area.height
  if is_inside or kept == 0 { part } else { part.clipped(area, half) }
}

// Keeps the lanes whose cells start inside an area.
internal inline fn Block.clipped(self, area: Rect, cell: CellSide) -> Block {
  proved require @is_aligned(area, cell)
  claim result.x == @x, result.y == @y, result.lanes == 0 or result.is_within(area, cell)
  claim every at: Point {
    if area.holds(at.x, at.y) and @holds(cell, at.x, at.y) { result.holds(cell, at.x, at.y) }
  } by {
    cases cell
  }

  @only(lanes_within(area, @x, @y, cell))
}

// Makes two rows of eight lanes twice as wide and twice as tall.
inline fn doubled(kept: u64) -> u64 {
  proved require kept & 0x00ff_00ff == kept
  claim every lane in 0..64 {
    has_bit(result, lane) == has_bit(kept, lane / 32 * 16 + lane % 16 / 2)
  }

  two_rows = u64(doubled_bits[kept & 0xff]) | (u64(doubled_bits[kept >> 16]) << 32)
  two_rows | (two_rows << block_width)
}

// Each byte, with each of its bits written twice.
const doubled_bits: List<u16> = List.filled_by(256, byte => {
  var bits = 0
  for k in 0..8 { bits |= ((byte >> k) & 1) * (3 << (2 * k)) }
  u16(bits)
})

// The number of blocks that these would be refined into, for cells `ratio` times smaller.
internal fn count_refined(blocks: [Block], ratio: Size) -> Int {
  blocks.sum(block => {
    // Each finer block's lanes are folded onto one bit.
    twos = block.lanes | (block.lanes >> 1)
    fours = twos | (twos >> 2)
    eights = fours | (fours >> 4)
    match ratio {
      1 => 1
      2 => Int(((eights | (eights >> block_width)) & 0x0000_0101_0000_0101).count_ones())
      4 => Int((fours & 0x1111_1111_1111_1111).count_ones())
      else => 2 * Int((twos & 0x5555_5555_5555_5555).count_ones())
    }
  })
}

internal spec fn is_bounds(box: Rect, blocks: [Block], cell: CellSide) -> Bool {
  (right, bottom) =
    (box.x + box.width - block_width * cell, box.y + box.height - block_height * cell)
  (every block in blocks { box.x <= block.x <= right and box.y <= block.y <= bottom })
    and (any block in blocks { block.x == box.x })
    and (any block in blocks { block.y == box.y })
    and (any block in blocks { block.x == right })
    and (any block in blocks { block.y == bottom })
}

// The smallest box around some blocks' positions, of which there's at least one.
internal fn bounds_of(blocks: [Block], cell: CellSide) -> Rect {
  claim is_bounds(result, blocks, cell)

  var (left, top) = (blocks[0].x, blocks[0].y), right = 0, bottom = 0
  for done, block in blocks {
    invariant done == 0 or any other in blocks { other.x == right }
    invariant done == 0 or any other in blocks { other.y == bottom }
    invariant done > 0 or (right, bottom) == (0, 0)

    (left, top) = (min(left, block.x), min(top, block.y))
    (right, bottom) = (max(right, block.x), max(bottom, block.y))
  }

  (width, height) = (right - left + block_width * cell, bottom - top + block_height * cell)
  Rect { x: left, y: top, width, height }
}

// Where a position's lane in a quarter comes from in the whole block.
proof fn lanes_correspond(
  whole: Block,
  part: Block,
  cell: CellSide,
  column: Int,
  row: Int,
  at: Point,
) {
  require cell >= 2, 0 <= column < 2, 0 <= row < 2
  require part.x == whole.x + column * block_width * (cell / 2)
  require part.y == whole.y + row * block_height * (cell / 2)

  spec lane = part.lane_of(cell / 2, at.x, at.y)
  claim if whole.lane_of(cell, at.x, at.y) >= 0 and whole.quarter_of(cell, at) == 2 * row + column {
    lane >= 0
      and whole.lane_of(cell, at.x, at.y) == 32 * row + 8 * column + lane / 32 * 16 + lane % 16 / 2
  }
}
