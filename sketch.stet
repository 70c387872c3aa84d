// A sketch is a coarse likeness of the reference, which rules out a square of positions at a time.
//
// Cut the screen into square cells, and describe each by the mean and the deviation of its grays.
// That keeps a window's length, and can only bring two windows closer, since the most that two
// cells' details can agree is the product of their deviations. So a window's angle with the
// reference is at least the angle between their descriptions.
//
// The positions in one cell are its phases. They all see the same cells of the screen, but each
// cuts the reference differently. The sketch is the average of those cuts, so a description that's
// near one of them is fairly near the sketch. Cells that only some phases cover are left out.

import ./block { CellSide }
import ./score { Moments }
import ./sums { Outline, middle_gray }

// A description is in 64ths of a gray level, so the mean of a cell of up to 8 by 8 is exact.
internal const fineness = 64

// A sketch with fewer cells than this matches anything, and one with more costs too much to use.
const min_cells = 9
const max_cells = 1 << 14

// A tap is a column of cells, with a weight for each one's mean and one for its deviation. A tall
// one needs fewer loads for each cell, and a short one wastes less at the end of a column.
internal data Tap<height> { x: Size, y: Size, weights: [[i16; 2]; height] }
internal const tall = 8
internal const short = 3

internal data Phase {
  // How much of the reference's variation is in the sketch's cells.
  share: F64,
  // Of the angle between the sketch and this phase's description.
  cosine: F64,
}

internal data Sketch {
  // The side of a cell, in pixels.
  cell: CellSide,
  // The number of cells that the reference touches, in any phase.
  width: Size,
  height: Size,
  // The number of cells that are used, and their shape.
  count: Size,
  outline: Outline,
  tall_taps: List<Tap<tall>>,
  short_taps: List<Tap<short>>,
  // The total of the means' weights, and the length of all the weights once it's taken off.
  weight_sum: F64,
  length: F64,
  // The most that F32s can lose of a product with a description, in gray levels.
  product_error: F64,
  phases: List<Phase>,
}

// How near the sketch a cell's window is. It's 0 if all its windows are flat, and otherwise grows
// with the square of the cosine of their angle, from 1 for a right angle or more.
internal type Rating = u8

internal inline fn rating_for(cosine_squared: F32) -> Rating {
  u8((1.0 + 254.0 * cosine_squared).to_int_clamped(1, 255))
}

// The sketch's tests lean this far toward keeping a cell, which covers the error in their floats.
const slack = 1e-4

// A rating adds this to each pixel's squared deviation, which keeps their rough total above 0.
internal fn Sketch.padding(self) -> F64 { 1.25 * @outline.roughness() }

// The widest angle with the sketch that a window can have, if its score reaches this ratio. It's
// returned as a cosine, which is 0 if nothing can be ruled out.
internal fn Sketch.least_cosine(self, ratio: F64) -> F64 {
  var least = if ratio > 0.0 { 1.0 } else { 0.0 }

  // A rating's squared deviations may be too large, by their roughness and their padding. That's
  // like one more cell that's wrong, and in a window that isn't flat, it's at most this share.
  wrong = 1.0 - ratio * ratio + @outline.roughness() + @padding() + slack
  for phase in @phases {
    // At worst, all that the window gets wrong is in the sketch's cells.
    if wrong >= phase.share { return 0.0 }
    (sine, cosine) = ((wrong / phase.share).sqrt(), (1.0 - wrong / phase.share).sqrt())

    // The two angles add up.
    least = min(least, cosine * phase.cosine - sine * (1.0 - phase.cosine * phase.cosine).sqrt())
  }

  max(least - slack, 0.0)
}

// No cell that's rated under this has a window whose score reaches the ratio.
internal fn Sketch.least_rating(self, ratio: F64) -> Rating {
  claim result >= 1

  rating_for(F32(@least_cosine(ratio).powi(2)))
}

// The totals of the square that starts at each pixel of the reference.
type Squares { side: Size, stride: Size, sums: List<i32>, squares: List<i32>, holes: List<i32> }

fn Squares.doubled(self) -> Squares {
  Squares {
    side: 2 * @side,
    stride: @stride,
    sums: add_fours(@sums, @side, @side * @stride),
    squares: add_fours(@squares, @side, @side * @stride),
    holes: add_fours(@holes, @side, @side * @stride),
  }
}

simd fn add_fours(totals: [i32], right: Size, down: Size) -> List<i32> {
  List.filled_by(max(totals.size - right - down, 0), at => {
    totals[at] + totals[at + right] + totals[at + down] + totals[at + right + down]
  })
}

// Calls `visit` with each phase's row and column, and the mean and deviation of its cut of a cell.
inline fn Squares.each_phase(self, x: Size, y: Size, visit: fn(Size, Size, F64, F64)) {
  // With a constant side, the loop along a row of phases is one vector.
  match @side {
    2 => @each_phase_of(2, x, y, visit)
    4 => @each_phase_of(4, x, y, visit)
    else => @each_phase_of(8, x, y, visit)
  }
}

inline fn Squares.each_phase_of(
  self,
  side: Size,
  x: Size,
  y: Size,
  visit: fn(Size, Size, F64, F64),
) {
  (pixels, factor) = (F64(side * side), 1.0 / F64(side * side))
  for row in 0..side {
    start = ((y - 1) * side + 1 + row) * @stride + (x - 1) * side + 1
    (sums, squares) = (@sums[start..][..side], @squares[start..][..side])
    for k in 0..side {
      variation = pixels * F64(squares[k]) - F64(sums[k]) * F64(sums[k])
      visit(row, k, factor * F64(sums[k]), factor * variation.sqrt())
    }
  }
}

// Says whether a cell of the screen is behind visible pixels in every phase.
fn Squares.is_covered(self, x: Size, y: Size) -> Bool {
  if x == 0 or y == 0 { return false }
  (last, back) = (y * @side * @stride + x * @side, @side - 1)
  [0, back, back * @stride, back * @stride + back].all(offset => @holes[last - offset] == 0)
}

// Returns the sketches that can rule something out, coarsest first. Grays are counted from
// `ground`, so that cells of only that gray need no taps.
internal fn list_sketches(
  width: Size,
  height: Size,
  grays: [u8?],
  moments: Moments,
  ground: u8,
) -> List<Sketch> {
  var sketches = List<Sketch>()
  if grays.size > 8 * 8 * max_cells { return sketches }

  sums = grays.map(pixel => i32(pixel else ground) - i32(ground))
  var squares = Squares {
    side: 1,
    stride: width,
    squares: sums.map(gray => gray * gray),
    sums,
    holes: grays.map(pixel => i32(Int(pixel is none))),
  }

  for _ in 0..3 {
    squares = squares.doubled()
    sketch = Sketch.new(squares, width, height, moments) else continue
    if sketch.least_cosine(0.99) > 0.0 { sketches.insert(0, sketch) }
  }

  sketches
}

fn Sketch.new(squares: Squares, width: Size, height: Size, moments: Moments) -> Sketch? {
  cell = squares.side
  (columns, rows) = (width / cell, height / cell)
  if columns * rows > max_cells { return none }
  var cells = List<(Size, Size)>()
  for y in 0..rows {
    for x in 0..columns {
      if squares.is_covered(x, y) { cells.push((x, y)) }
    }
  }

  if cells.size < min_cells { return none }
  weights = choose_weights(squares, cells)
  weight_sum = F64(weights.sum(pair => Int(pair[0])))
  weight_squares = F64(weights.sum(pair => Int(pair[0]) * pair[0] + Int(pair[1]) * pair[1]))
  length = (weight_squares - weight_sum * weight_sum / F64(cells.size)).sqrt()
  if not (length >= 1.0) { return none }

  (tall_taps, short_taps) = list_taps(cells, weights, columns, rows)
  outline = Outline.new(columns, rows, cell, (x, y) => squares.is_covered(x, y))

  // Both terms of a product are at most this, and each is rounded about once for each piece.
  largest_term = (weight_squares * F64(cells.size)).sqrt() * F64(middle_gray + 1)
  Sketch {
    cell,
    width: (width + cell - 1).ceil_div(cell),
    height: (height + cell - 1).ceil_div(cell),
    count: cells.size,
    outline,
    tall_taps,
    short_taps,
    weight_sum,
    length,
    product_error: F64(outline.pieces.size + 3) * F64(F32.epsilon()) * largest_term,
    phases: list_phases(squares, cells, weights, weight_sum, length, moments),
  }
}

// Averages the phases, and scales them as far as an i16 weight and an i32 total allow. Rounding
// can't make a sketch wrong, since the phases are measured against the rounded weights.
simd fn choose_weights(squares: Squares, cells: [(Size, Size)]) -> List<[i16; 2]> {
  var totals = List<(F64, F64)>(), length_squared = 1.0
  for (x, y) in cells {
    var by_column = [[0.0; 8]; 2]
    squares.each_phase(x, y, (_, k, mean, deviation) => {
      by_column[0][k] += mean
      by_column[1][k] += deviation
    })

    (means, deviations) = (by_column[0].sum(), by_column[1].sum())
    totals.push((means, deviations))
    length_squared += means * means + deviations * deviations
  }

  // A total is at most the length of the weights times that of a description.
  root = F64(cells.size).sqrt()
  max_length = F64(i32.max_value()) / (F64(fineness * middle_gray + 1) * root) - root
  factor = min(max_length / length_squared.sqrt(), 128.0 / F64(squares.side * squares.side))
  totals.map(((mean, deviation)) => [rounded(factor * mean), rounded(factor * deviation)])
}

fn rounded(weight: F64) -> i16 {
  i16(weight.round().to_int() else panic("a weight is finite"))
}

fn list_taps(
  cells: [(Size, Size)],
  weights: [[i16; 2]],
  columns: Size,
  rows: Size,
) -> (List<Tap<tall>>, List<Tap<short>>) {
  var by_column = List.filled(columns * (rows + tall), [i16(0); 2])
  for at, (x, y) in cells { by_column[x * (rows + tall) + y] = weights[at] }

  var tall_taps = List<Tap<tall>>(), short_taps = List<Tap<short>>()
  for x in 0..columns {
    column = by_column.chunk(x, rows + tall)
    var end = 0
    for y in 0..rows {
      if y < end or column[y] == [0, 0] { continue }
      if column[y + short..y + tall].count(pair => pair != [0, 0]) >= 2 {
        var tap = Tap { x, y, weights: [[i16(0); 2]; tall] }
        tap.weights[..].copy_from(column[y..y + tall])
        tall_taps.push(tap)
        end = y + tall
      } else {
        short_taps.push(Tap { x, y, weights: [column[y], column[y + 1], column[y + 2]] })
        end = y + short
      }
    }
  }

  (tall_taps, short_taps)
}

simd fn list_phases(
  squares: Squares,
  cells: [(Size, Size)],
  weights: [[i16; 2]],
  weight_sum: F64,
  length: F64,
  moments: Moments,
) -> List<Phase> {
  var sums = [0.0; 64], energies = [0.0; 64], products = [0.0; 64]
  for at, (x, y) in cells {
    (mean_weight, deviation_weight) = (F64(weights[at][0]), F64(weights[at][1]))
    squares.each_phase(x, y, (row, k, mean, deviation) => {
      phase = 8 * row + k
      sums[phase] += mean
      energies[phase] += mean * mean + deviation * deviation
      products[phase] += mean * mean_weight + deviation * deviation_weight
    })
  }

  pixels = squares.side * squares.side
  List.filled_by(pixels, number => {
    phase = 8 * (number / squares.side) + number % squares.side
    mean = sums[phase] / F64(cells.size)
    energy = max(energies[phase] - mean * sums[phase], slack * slack)
    Phase {
      share: energy * F64(pixels) * F64(moments.count) / F64(moments.variation()),
      cosine: ((products[phase] - mean * weight_sum) / (length * energy.sqrt())).clamp(0.0, 1.0),
    }
  })
}
