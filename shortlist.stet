// Works out the totals of a block's windows with vector code, and rules out most of its lanes. The
// rest get their scores from the same function as `Reference.score_at`.

import masks
import ./block { Block, block_height, block_width, lane_count }
import ./hits { Hit }
import ./patch { Patch }
import ./picture { Picture, Rect }
import ./reference { Reference }
import ./score { Moments, Score, correlation }
import ./sums { LaneTotals, Windows }

// The vector tests lean this far toward keeping a position. That covers a score's rounding to
// millionths, and the error in floats, which is under 1e-10 for a window that isn't flat.
internal const slack = 1e-6

// The ratio that a window's correlation has to reach, with some slack.
internal fn least_ratio(bar: Score) -> F64 { F64(bar.units) / 1e6 - slack }

// The lanes of a block that may reach the bar.
internal data Shortlist { lanes: u64, windows: Windows, products: LaneTotals }

// The block's windows have to be in the patch. Returns none if they're all flat.
internal inline fn Shortlist.new(
  block: Block,
  patch: Patch,
  reference: Reference,
  bar: Score,
) -> Shortlist? {
  claim if result is some(list) { list.lanes & block.lanes == list.lanes }

  if patch.is_flat_at(block, reference) { return none }

  kernel = reference.kernel
  expected = kernel.moments
  (x, y) = (block.x - patch.box.x, block.y - patch.box.y)
  var windows = Windows {}
  patch.sums.measure(kernel.outline, x, y, edit windows)
  textured = block.lanes & textured_lanes(windows, expected)
  if textured == 0 { return none }

  var products = [0.0; lane_count]
  kernel.multiply(patch.grays[y * patch.box.width + x..], patch.box.width, edit products)
  lanes = textured & promising_lanes(windows, products, expected, least_ratio(bar))
  Shortlist { lanes, windows, products }
}

// Has a bit for each window that may not be flat.
inline fn textured_lanes(windows: Windows, expected: Moments) -> u64 {
  count = F64(expected.count)
  least = count * count * (1.0 - slack)
  masks.bitmask_x64(lane => windows.variation(lane, count) >= least)
}

// Has a bit for each window that may reach the ratio. Both sides are squared, keeping their signs,
// so there's no root or division.
inline fn promising_lanes(
  windows: Windows,
  products: LaneTotals,
  expected: Moments,
  ratio: F64,
) -> u64 {
  (count, sum) = (F64(expected.count), F64(expected.sum))
  factor = ratio * ratio.abs() * F64(expected.variation())
  masks.bitmask_x64(lane => {
    covariation = count * products[lane] - sum * windows.sums[lane]
    covariation * covariation.abs() >= factor * windows.variation(lane, count)
  })
}

internal fn Shortlist.score(self, lane: Size, reference: Reference) -> Score? {
  expected = reference.kernel.moments
  window = Moments {
    count: expected.count,
    sum: whole(@windows.sums[lane]),
    squares: whole(@windows.squares[lane]),
  }

  correlation(expected, window, whole(@products[lane]))
}

fn whole(total: F64) -> Int {
  total.to_int() else panic("a block's totals are whole numbers")
}

// The scan's proof takes this for granted: in any patch that's been loaded, the shortlists are
// right.
internal spec fn shortlists_are_right(screen: Picture, reference: Reference) -> Bool {
  opaque
  every patch: Patch {
    every area: Rect {
      every block: Block {
        if patch.is_loaded(screen, area, reference)
            and block.fits_in(area, 1)
            and is_on_screen(block, screen, reference) {
          is_right_at(patch, block, screen, reference)
        }
      }
    }
  }
}

internal spec fn is_right_at(
  patch: Patch,
  block: Block,
  screen: Picture,
  reference: Reference,
) -> Bool {
  opaque
  every bar: Score {
    is_right(Shortlist.new(block, patch, reference, bar), block, bar, screen, reference)
  }
}

// The reference's bounds are on the screen at each of the block's lanes.
internal spec fn is_on_screen(block: Block, screen: Picture, reference: Reference) -> Bool {
  opaque
  every lane in 0..lane_count {
    if has_bit(block.lanes, lane) {
      reference.fits(screen, block.x + lane % block_width, block.y + lane / block_width)
    }
  }
}

// It has each hit of the block that reaches the bar, and it has only real ones.
internal spec fn is_right(
  list: Shortlist?,
  block: Block,
  bar: Score,
  screen: Picture,
  reference: Reference,
) -> Bool {
  (every hit: Hit {
    if hit.is_real(screen, reference) and block.holds(1, hit.x, hit.y) and hit.score >= bar {
      list is some(kept) and kept.has(block, hit, reference)
    }
  })
    and every hit: Hit {
      if list is some(kept) and kept.has(block, hit, reference) { hit.is_real(screen, reference) }
    }
}

internal spec fn Shortlist.has(self, block: Block, hit: Hit, reference: Reference) -> Bool {
  lane = block.lane_of(1, hit.x, hit.y)
  has_bit(@lanes, lane) and @score(lane, reference) == hit.score
}
