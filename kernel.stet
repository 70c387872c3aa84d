// The vector code. It works out a score's three sums for a block of neighboring positions at once,
// with one position in each lane.

import ./band { Band, lanes, overhang }
import ./picture { Rect }
import ./reference { Reference }

// The reference is cut into tiles, since 256 * 128 * 255 * 255 just fits in a lane's 31 bits.
const tile_width = 256
const tile_height = 128

// Four pixels in a row of the reference, which is what one lane of a dot product instruction takes.
data Tap { offset: Size, weights: [i8; 4] }

// Two corners of the visible shape, whose entries in a summed-area table are added and subtracted.
data Corners { plus: Size, minus: Size }

// A weight is a gray minus the baseline, and is 0 for a transparent pixel.
data Tile { baseline: u8, taps: List<Tap>, corners: List<Corners> }

// A reference, as offsets into bands that have one stride.
internal type Kernel { tiles: List<Tile> }

internal fn Kernel.new(reference: Reference, stride: Size) -> Kernel {
  var tiles = List<Tile>()
  for y in 0..reference.height by tile_height {
    for x in 0..reference.width by tile_width {
      width = min(tile_width, reference.width - x)
      height = min(tile_height, reference.height - y)
      tiles.push(Tile.new(reference, Rect { x, y, width, height }, stride))
    }
  }

  Kernel { tiles }
}

fn Tile.new(reference: Reference, box: Rect, stride: Size) -> Tile {
  // Around the middle gray, every weight fits in one tap. Around the commonest, a button's plain
  // background needs no taps at all, but a far-off gray needs two or three.
  commonest = commonest_gray(reference, box)
  sparse = list_taps(reference, box, stride, commonest)
  dense = list_taps(reference, box, stride, 128)
  (baseline, taps) = if sparse.size < dense.size { (commonest, sparse) } else { (u8(128), dense) }
  Tile { baseline, taps, corners: list_corners(reference, box, stride) }
}

fn commonest_gray(reference: Reference, box: Rect) -> u8 {
  var counts = [0; 256], commonest: u8 = 0
  for y in box.y..box.y + box.height {
    for x in box.x..box.x + box.width {
      gray = reference.gray(x, y) else continue
      counts[gray] += 1
      if counts[gray] > counts[commonest] { commonest = gray }
    }
  }

  commonest
}

// The gray of a pixel, unless it's transparent or outside the box.
fn gray_within(reference: Reference, box: Rect, x: Int, y: Int) -> u8? {
  if not (box.x <= x < box.x + box.width and box.y <= y < box.y + box.height) { return none }
  reference.gray(x, y)
}

fn list_taps(reference: Reference, box: Rect, stride: Size, baseline: u8) -> List<Tap> {
  var taps = List<Tap>()
  for y in box.y..box.y + box.height {
    for x in box.x..box.x + box.width by 4 {
      var left = [0; 4]
      for k in 0..4 {
        gray = gray_within(reference, box, x + k, y) else continue
        left[k] = Int(gray) - baseline
      }

      // What doesn't fit in an i8 is left for another tap at the same offset.
      while left != [0; 4] {
        var weights = [i8(0); 4]
        for k in 0..4 {
          weights[k] = i8(left[k].clamp(-128, 127))
          left[k] -= weights[k]
        }

        taps.push(Tap { offset: y * stride + x, weights })
      }
    }
  }

  taps
}

// Each visible pixel is a box with two corners to add and two to subtract. Neighbors' corners
// cancel, which leaves only those on the outline: four for a solid reference of any size.
fn list_corners(reference: Reference, box: Rect, stride: Size) -> List<Corners> {
  var plus = List<Size>(), minus = List<Size>()
  for y in box.y..=box.y + box.height {
    for x in box.x..=box.x + box.width {
      var count = 0
      for (left, up, sign) in [(0, 0, 1), (1, 0, -1), (0, 1, -1), (1, 1, 1)] {
        if gray_within(reference, box, x - left, y - up) is not none { count += sign }
      }

      for _ in 0..count { plus.push(y * stride + x) }
      for _ in 0..-count { minus.push(y * stride + x) }
    }
  }

  List.filled_by(plus.size, at => Corners { plus: plus[at], minus: minus[at] })
}

// The totals for each lane's window. They're whole numbers, which an F64 holds exactly for any
// reference of under 2^37 pixels, and vectors can multiply F64s where they can't multiply Ints.
internal data Block {
  sums: [F64; lanes] = [0.0; lanes],
  squares: [F64; lanes] = [0.0; lanes],
  products: [F64; lanes] = [0.0; lanes],
}

// Fills in the sums and squares for the positions from the band's offset `at`, and starts the
// products with the baselines' share.
internal inline fn Kernel.measure_windows(self, band: Band, at: Size, edit block: Block) {
  block = Block {}
  for tile in @tiles {
    sums = shape_totals(band.sums[at..], tile.corners)
    squares = shape_totals(band.squares[at..], tile.corners)
    baseline = F64(tile.baseline)
    for k in 0..lanes {
      block.sums[k] += F64(i32.wrap(sums[k]))
      block.squares[k] += F64(i32.wrap(squares[k]))
      block.products[k] += baseline * F64(i32.wrap(sums[k]))
    }
  }
}

inline fn shape_totals(summed_area: [u32], corners: [Corners]) -> [u32; lanes] {
  var totals = [u32(0); lanes]
  for pair in corners {
    plus = summed_area[pair.plus..pair.plus + lanes]
    minus = summed_area[pair.minus..pair.minus + lanes]
    for k in 0..lanes { totals[k] = totals[k] +% plus[k] -% minus[k] }
  }

  totals
}

// Completes the products that `measure_windows` started. A lane reads four bytes, so one vector
// holds every fourth position, and four vectors that start a byte apart hold them all.
internal inline fn Kernel.add_products(self, band: Band, at: Size, edit block: Block) {
  grays = band.grays[at..]
  for tile in @tiles {
    var totals = [[i32(0); lanes / 4]; 4]
    for tap in tile.taps {
      seen = grays[tap.offset..tap.offset + overhang]
      for phase in 0..4 {
        for k in 0..lanes / 4 {
          totals[phase][k] = totals[phase][k] +% dot(seen, 4 * k + phase, tap.weights)
        }
      }
    }

    for k in 0..lanes / 4 {
      for phase in 0..4 { block.products[4 * k + phase] += F64(totals[phase][k]) }
    }
  }
}

// Written out like this, it compiles to one instruction on a processor with VNNI.
inline fn dot(grays: [u8], at: Size, weights: [i8; 4]) -> i32 {
  i32(grays[at]) * i32(weights[0])
    + i32(grays[at + 1]) * i32(weights[1])
    + i32(grays[at + 2]) * i32(weights[2])
    + i32(grays[at + 3]) * i32(weights[3])
}
