// Summed-area tables, which give the totals of a window's grays in a few reads.

import ./block { block_height, block_width, lane_count }
import ./picture { Point, Rect, are_apart, boxes_hold }
import ./score { Moments }

// Grays are counted from here, which makes their squares four times smaller.
internal const middle_gray = 128

// The most pixels whose squares are sure to fit in an i32.
const max_pixels = (1 << 31) / (middle_gray * middle_gray) - 1

internal type Vector = [i32; block_width]

// The two are the same in 32 bits.
internal spec fn wraps_to(exact: Int, total: Int) -> Bool {
  (exact - total).floor_mod(1 << 32) == 0
}

// Each row has `width` sums and then `width` sums of squares. An item totals what's above it and to
// its left. The items wrap, but any difference of them that fits in 32 bits is still exact.
// A coarser table has an item for each square cell of pixels.
internal type Sums { cell: Size = 1, width: Size = 0, items: List<i32> = [] }

internal fn Sums.new() -> Sums { Sums {} }

// Makes room for the tables, and keeps the memory of the last ones.
internal fn Sums.start(edit self, width: Size, height: Size, cell: Size) {
  @cell = cell

  // An odd number of vectors keeps the rows from competing for one place in the cache.
  @width = ((width.ceil_div(block_width) + 1) | 1) * block_width
  @items.grow_to(2 * @width * (height + 1), 0)
  @items[..2 * @width].fill(0)
}

// Adds a row, after those above it. `read` gives a numbered vector of its grays and their squares.
internal inline fn Sums.add_row(
  edit self,
  y: Size,
  count: Size,
  read: fn(Size) -> (Vector, Vector),
) {
  (width, start) = (@width, 2 * @width * (y + 1))
  accumulate(@items[start - 2 * width..start], edit @items[start..start + 2 * width], count, read)
}

inline fn accumulate(
  above: [i32],
  edit row: [i32],
  count: Size,
  read: fn(Size) -> (Vector, Vector),
) {
  require row.size == above.size, (count + 1) * block_width <= row.size / 2

  var so_far = [[i32(0); block_width]; 2]
  for number in 0..count {
    (sums, squares) = read(number)
    for which, values in [sums, squares] {
      at = which * (row.size / 2) + number * block_width
      add_vector(
        values,
        above[at..][..block_width],
        edit row[at..][..block_width],
        edit so_far[which],
      )
    }
  }

  for which in 0..2 {
    at = which * (row.size / 2) + count * block_width
    for k in 0..block_width { row[at + k] = above[at + k] +% so_far[which][k] }
  }
}

// Works out one vector of a row's items. Each lane of `so_far` has the total of the row's values.
inline fn add_vector(values: Vector, above: [i32], edit items: [i32], edit so_far: Vector) {
  require above.size == block_width, items.size == block_width
  claim every k in 0..block_width {
    wraps_to(above[k] + (old so_far)[k] + sum_of(values, 0, k), items[k])
  }

  claim every k in 0..block_width {
    wraps_to((old so_far)[block_width - 1] + sum_of(values, 0, block_width), so_far[k])
  }

  running = running_totals(values)
  for k in 0..block_width { so_far[k] = so_far[k] +% running[k] }
  for k in 0..block_width { items[k] = above[k] +% so_far[k] -% values[k] }
  so_far = [so_far[block_width - 1]; block_width]
}

spec fn sum_of(values: Vector, from: Int, to: Int) -> Int {
  require 0 <= to <= block_width

  values[..to].sum() - values[..from.clamp(0, to)].sum()
}

// Each lane totals `reach` values, up to its own.
spec fn totals_back(totals: Vector, values: Vector, reach: Int) -> Bool {
  every k in 0..block_width { wraps_to(sum_of(values, k + 1 - reach, k + 1), totals[k]) }
}

inline fn running_totals(values: Vector) -> Vector {
  claim totals_back(result, values, block_width)

  twos = spread(values, 1)
  prove totals_back(twos, values, 2)
  fours = spread(twos, 2)
  prove totals_back(fours, values, 4)
  eights = spread(fours, 4)
  prove totals_back(eights, values, 8)
  spread(eights, 8)
}

// Adds each lane to the one that's `distance` after it.
inline fn spread(values: Vector, distance: Size) -> Vector {
  claim every k in 0..block_width {
    wraps_to(values[k] + if k >= distance { values[k - distance] } else { 0 }, result[k])
  }

  var moved = [i32(0); block_width]
  for k in 0..block_width {
    moved[k] = if k >= distance { values[k - distance] } else { 0 }
  }

  for k in 0..block_width { moved[k] = moved[k] +% values[k] }
  moved
}

// Says whether every window of `count` pixels inside a box is sure to be flat. No window's squared
// deviations add up to more than the box's, and it's flat if they add up to less than its count.
internal inline fn Sums.is_flat_within(self, box: Rect, count: Int) -> Bool {
  pixels = box.width * box.height * @cell * @cell
  if pixels > max_pixels {
    return @moments_within(box).variation() < i128(pixels) * count
  }

  (sum, squares) = (Int(@box_total(box, 0)), Int(@box_total(box, @width)))
  pixels * squares - sum * sum < pixels * count
}

inline fn Sums.box_total(self, box: Rect, which: Size) -> i32 {
  top = box.y * 2 * @width + which + box.x
  bottom = top + box.height * 2 * @width
  @items[bottom + box.width] -% @items[bottom] -% @items[top + box.width] +% @items[top]
}

// The totals of a box of any size.
fn Sums.moments_within(self, box: Rect) -> Moments {
  var all = Moments { count: box.width * box.height * @cell * @cell }
  for piece in cut_into_pieces(box.width, box.height, @cell) {
    placed = Rect { ..piece, x: box.x + piece.x, y: box.y + piece.y }
    all.sum += @box_total(placed, 0)
    all.squares += @box_total(placed, @width)
  }

  all
}

// Returns about the mean gray of the top left corner of the tables, and the Euclidean length of the
// deviations from that gray.
internal fn Sums.spread_of(self, width: Size, height: Size) -> (u8, F64) {
  all = @moments_within(Rect { x: 0, y: 0, width, height })
  mean = all.sum / all.count
  (u8(middle_gray + mean), F64(all.squares - mean * (2 * all.sum - mean * all.count)).sqrt())
}

// Cuts a box into pieces that are small enough for 32-bit totals.
fn cut_into_pieces(width: Size, height: Size, cell: Size) -> List<Rect> {
  claim every piece in result {
    piece.width * piece.height * cell * cell * middle_gray * middle_gray <= i32.max_value()
  }

  claim are_apart(result),
    every piece in result {
      piece.x + piece.width <= width and piece.y + piece.height <= height
    }

  claim every at: Point {
    if 0 <= at.x < width and 0 <= at.y < height { boxes_hold(result, at.x, at.y) }
  }

  max_cells = max_pixels / (cell * cell)
  piece_width = width.clamp(1, max_cells)
  Rect { x: 0, y: 0, width, height }.cut(piece_width, max_cells / piece_width)
}

internal data Corner { x: Size, y: Size }

// Two corners of a shape, whose items in a table are added and subtracted.
internal data Corners { plus: Corner, minus: Corner }

// The shape of a window, in pieces that are small enough for 32-bit totals.
internal data Outline { pieces: List<List<Corners>> }

// Outlines the cells of a box for which `is_inside` is true.
internal fn Outline.new(
  width: Size,
  height: Size,
  cell: Size,
  is_inside: fn(Size, Size) -> Bool,
) -> Outline {
  Outline { pieces: cut_into_pieces(width, height, cell).map(box => list_corners(box, is_inside)) }
}

internal fn Outline.corner_count(self) -> Size { 2 * @pieces.sum(piece => piece.size) }

// Each pixel is a box with two corners to add and two to subtract. Neighbors' corners cancel, which
// leaves only those on the outline: four for a solid shape of any size.
fn list_corners(box: Rect, is_inside: fn(Size, Size) -> Bool) -> List<Corners> {
  var plus = List<Corner>(), minus = List<Corner>(), edges_above = List.filled(box.width + 1, 0)
  for y in box.y..=box.y + box.height {
    var left = 0
    for x in box.x..=box.x + box.width {
      here = Int(x < box.x + box.width and y < box.y + box.height and is_inside(x, y))
      count = here - left - replace(edit edges_above[x - box.x], here - left)
      for _ in 0..count { plus.push(Corner { x, y }) }
      for _ in 0..-count { minus.push(Corner { x, y }) }
      left = here
    }
  }

  List.filled_by(plus.size, at => Corners { plus: plus[at], minus: minus[at] })
}

// A number for each lane of a block. An F64 holds a total exactly for any reference of under 2^37
// pixels, and vectors can multiply F64s where they can't multiply Ints.
internal type LaneTotals = [F64; lane_count]

internal data Windows {
  sums: LaneTotals = [0.0; lane_count],
  squares: LaneTotals = [0.0; lane_count],
}

// The variance of a lane's window, times the square of its count.
internal inline fn Windows.variation(self, lane: Size, count: F64) -> F64 {
  count * @squares[lane] - @sums[lane] * @sums[lane]
}

// Totals the windows of the block whose first lane is at (x, y) in the tables.
internal inline fn Sums.measure(self, outline: Outline, x: Size, y: Size, edit windows: Windows) {
  windows = Windows {}
  for corners in outline.pieces {
    totals = @totals_within(corners, x, y)
    for row in 0..block_height {
      for k in 0..block_width {
        windows.sums[row * block_width + k] += F64(totals[2 * row][k])
      }

      for k in 0..block_width {
        windows.squares[row * block_width + k] += F64(totals[2 * row + 1][k])
      }
    }
  }
}

internal type Rough = [[F32; block_width]; block_height]

// The most that a rough total of squared deviations is off by, for each pixel of its window, before
// its own last rounding. Each piece adds three roundings of at most the largest square.
internal fn Outline.roughness(self) -> F64 {
  F64(3 * @pieces.size) * F64(F32.epsilon()) / 2.0 * F64(middle_gray * middle_gray)
}

// Like `measure`, in half the time. Returns the sums, and the totals of the squared deviations.
internal inline fn Sums.measure_roughly(
  self,
  outline: Outline,
  count: Int,
  x: Size,
  y: Size,
) -> (Rough, Rough) {
  var sums = [[F32(0); block_width]; block_height], squares = [[F32(0); block_width]; block_height]
  for corners in outline.pieces {
    totals = @totals_within(corners, x, y)
    for row in 0..block_height {
      for k in 0..block_width { sums[row][k] += F32(totals[2 * row][k]) }
      for k in 0..block_width { squares[row][k] += F32(totals[2 * row + 1][k]) }
    }
  }

  share = F32(-1.0 / F64(count))
  for row in 0..block_height {
    for k in 0..block_width {
      squares[row][k] = (share * sums[row][k]).mul_add(sums[row][k], squares[row][k])
    }
  }

  (sums, squares)
}

// Returns the sums and then the squares for each row of a block.
inline fn Sums.totals_within(self, corners: [Corners], x: Size, y: Size) -> [Vector; 8] {
  claim every line in 0..8 {
    every k in 0..block_width {
      wraps_to(@corner_total(corners, x + k, y, line), result[line][k])
    }
  }

  var totals = [[i32(0); block_width]; 8]
  width = @width
  reach = 7 * width + block_width
  for done, pair in corners {
    invariant every line in 0..8 {
      every k in 0..block_width {
        wraps_to(@corner_total(corners[..done], x + k, y, line), totals[line][k])
      }
    }

    plus = @items[(y + pair.plus.y) * 2 * width + x + pair.plus.x..][..reach]
    minus = @items[(y + pair.minus.y) * 2 * width + x + pair.minus.x..][..reach]
    add_difference(plus, minus, width, edit totals)
  }

  totals
}

spec fn Sums.corner_total(self, corners: [Corners], x: Int, y: Int, line: Int) -> Int {
  corners.sum(pair => @item(pair.plus, x, y, line) - @item(pair.minus, x, y, line))
}

// A line is half a row: its sums or its squares.
spec fn Sums.item(self, corner: Corner, x: Int, y: Int, line: Int) -> Int {
  Int(@items.get((2 * (y + corner.y) + line) * @width + x + corner.x) else 0)
}

inline fn add_difference(plus: [i32], minus: [i32], width: Size, edit totals: [Vector; 8]) {
  require plus.size == 7 * width + block_width, minus.size == plus.size
  claim every line in 0..8 {
    every k in 0..block_width {
      wraps_to(
        (old totals)[line][k] + plus[line * width + k] - minus[line * width + k],
        totals[line][k],
      )
    }
  }

  for line in 0..8 {
    for k in 0..block_width {
      totals[line][k] = totals[line][k] +% plus[line * width + k] -% minus[line * width + k]
    }
  }
}
