// Multiplies the reference by the windows of a block, exactly.

import ./block { block_height, block_width, lane_count }
import ./core { Core }
import ./picture { dot }
import ./score { Moments }
import ./sums { Outline, LaneTotals, Vector, middle_gray, wraps_to }

// A dot product instruction takes four pixels of a row, and a tap has four such rows.
const tap_side = 4

// This many taps' products are sure to fit in an i32.
const max_taps = (1 << 31) / (tap_side * tap_side * 255 * 128)

internal type Weights = [[i8; tap_side]; tap_side]
internal data Tap { x: Size, y: Size, weights: Weights }

// A weight is a gray minus a baseline, which no score depends on. It's 0 for a transparent pixel.
internal data Kernel {
  taps: List<Tap>,
  // Of the visible pixels' weights.
  moments: Moments,
  outline: Outline,
  core: Core?,
}

internal fn Kernel.new(width: Size, height: Size, grays: [u8?], commonest: u8) -> Kernel {
  // Around the middle gray, every weight fits in one tap. Around the commonest, a button's plain
  // background needs no taps at all, but a far-off gray needs two or three.
  sparse = list_taps(width, height, grays, commonest)
  is_sparse = sparse.size <= width.ceil_div(tap_side) * height.ceil_div(tap_side)
  baseline = if is_sparse { commonest } else { middle_gray }

  var moments = Moments {}
  for pixel in grays { moments.add(Int(pixel else continue) - baseline) }
  outline = Outline.new(width, height, 1, (x, y) => grays[y * width + x] is not none)
  Kernel {
    taps: if is_sparse { sparse } else { list_taps(width, height, grays, baseline) },
    moments,
    core: Core.new(width, grays, outline, moments.count),
    outline,
  }
}

fn list_taps(width: Size, height: Size, grays: [u8?], baseline: u8) -> List<Tap> {
  var taps = List<Tap>()
  for y in 0..height by tap_side {
    for x in 0..width by tap_side {
      var left = [[0; tap_side]; tap_side]
      for row in 0..min(tap_side, height - y) {
        for k in 0..min(tap_side, width - x) {
          left[row][k] = Int(grays[(y + row) * width + x + k] else baseline) - baseline
        }
      }

      // What doesn't fit in an i8 is left for another tap at the same place.
      while left != [[0; tap_side]; tap_side] {
        var weights = [[i8(0); tap_side]; tap_side]
        for row in 0..tap_side {
          for k in 0..tap_side {
            weights[row][k] = i8(left[row][k].clamp(-128, 127))
            left[row][k] -= weights[row][k]
          }
        }

        taps.push(Tap { x, y, weights })
      }
    }
  }

  taps
}

// Totals each weight times its gray, counted from the middle one. The block's first window starts
// at the start of `grays`.
internal inline fn Kernel.multiply(self, grays: [u8], stride: Size, edit products: LaneTotals) {
  products = [F64(-middle_gray * @moments.sum); lane_count]
  for taps in @taps.chunks(max_taps) {
    totals = multiply_taps(taps, grays, stride)
    for row in 0..block_height {
      for k in 0..block_width { products[row * block_width + k] += F64(totals[row][k]) }
    }
  }
}

// The dot product instruction wraps, but with this few taps, no total loses anything.
inline fn multiply_taps(taps: [Tap], grays: [u8], stride: Size) -> [Vector; block_height] {
  proved require taps.size <= max_taps
  claim every row in 0..block_height {
    every k in 0..block_width { result[row][k] == exact_total(taps, grays, stride, row, k) }
  }

  // With two sets of totals, an instruction needn't wait for the one before it.
  var totals = [[i32(0); block_width]; 2 * block_height]
  for done, tap in taps {
    invariant every row in 0..block_height {
      every k in 0..block_width {
        wraps_to(
          exact_total(taps[..done], grays, stride, row, k),
          totals[2 * row][k] + totals[2 * row + 1][k],
        )
      }
    }

    add_tap(tap, grays, stride, edit totals)
  }

  var sums = [[i32(0); block_width]; block_height]
  for row in 0..block_height {
    for k in 0..block_width { sums[row][k] = totals[2 * row][k] +% totals[2 * row + 1][k] }
  }

  sums
}

// For the window that's `row` down and `k` across.
spec fn exact_total(taps: [Tap], grays: [u8], stride: Int, row: Int, k: Int) -> Int {
  claim result.abs() <= taps.size * tap_side * tap_side * 255 * 128

  tap = taps.last() else return 0
  exact_total(taps[..taps.size - 1], grays, stride, row, k)
    + tap.total(tap_side, grays, stride, row, k)
}

// Of the tap's first rows.
spec fn Tap.total(self, rows: Int, grays: [u8], stride: Int, row: Int, k: Int) -> Int {
  claim result.abs() <= rows.clamp(0, tap_side) * tap_side * 255 * 128

  if rows <= 0 { return 0 }
  if rows > tap_side { return @total(rows - 1, grays, stride, row, k) }
  at = (@y + row + rows - 1) * stride + @x + k
  weights = @weights[rows - 1]
  @total(rows - 1, grays, stride, row, k)
    + Int(weights[0]) * (grays.get(at) else 0)
    + Int(weights[1]) * (grays.get(at + 1) else 0)
    + Int(weights[2]) * (grays.get(at + 2) else 0)
    + Int(weights[3]) * (grays.get(at + 3) else 0)
}

inline fn add_tap(tap: Tap, grays: [u8], stride: Size, edit totals: [Vector; 2 * block_height]) {
  claim every row in 0..block_height {
    every k in 0..block_width {
      wraps_to(tap.total(tap_side, grays, stride, row, k), growth(old totals, totals, row, k))
    }
  }

  seen = grays[tap.y * stride + tap.x..][..6 * stride + 2 * block_width]
  for line in 0..block_height + tap_side - 1 {
    invariant every r in 0..block_height {
      every k in 0..block_width {
        wraps_to(tap.total(line - r, grays, stride, r, k), growth(old totals, totals, r, k))
      }
    }

    quads = spread_quads(seen[line * stride..])
    for row in 0..block_height {
      invariant every r in 0..block_height {
        every k in 0..block_width {
          wraps_to(
            tap.total(line - r + Int(r < row), grays, stride, r, k),
            growth(old totals, totals, r, k),
          )
        }
      }

      if 0 <= line - row < tap_side {
        prove every k in 0..block_width {
          tap.total(line - row + 1, grays, stride, row, k)
            == tap.total(line - row, grays, stride, row, k)
              + exact_dot(quads, k, tap.weights[line - row])
        }

        add_dots(quads, tap.weights[line - row], edit totals[2 * row + line % 2])
      }
    }
  }
}

spec fn growth(
  before: [Vector; 2 * block_height],
  after: [Vector; 2 * block_height],
  row: Int,
  k: Int,
) -> Int {
  require 0 <= row < block_height, 0 <= k < block_width

  after[2 * row][k] + after[2 * row + 1][k] - before[2 * row][k] - before[2 * row + 1][k]
}

spec fn exact_dot(quads: [u8; 4 * block_width], k: Int, weights: [i8; tap_side]) -> Int {
  require 0 <= k < block_width

  Int(weights[0]) * quads[4 * k]
    + Int(weights[1]) * quads[4 * k + 1]
    + Int(weights[2]) * quads[4 * k + 2]
    + Int(weights[3]) * quads[4 * k + 3]
}

inline fn add_dots(quads: [u8; 4 * block_width], weights: [i8; tap_side], edit totals: Vector) {
  claim every k in 0..block_width {
    wraps_to(exact_dot(quads, k, weights), totals[k] - (old totals)[k])
  }

  for k in 0..block_width { totals[k] = totals[k] +% dot(quads, 4 * k, weights) }
}

// Gives each lane the four grays that start at its position. Copying more of them than it needs
// lets the compiler use one load and one shuffle.
inline fn spread_quads(grays: [u8]) -> [u8; 4 * block_width] {
  require grays.size >= 2 * block_width
  claim every k in 0..4 * block_width { result[k] == grays[k / 4 + k % 4] }

  var loaded = [u8(0); 2 * block_width], quads = [u8(0); 4 * block_width]
  for k in 0..2 * block_width { loaded[k] = grays[k] }
  for k in 0..4 * block_width { quads[k] = loaded[k / 4 + k % 4] }
  quads
}
