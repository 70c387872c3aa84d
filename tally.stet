// Scores blocks exactly, and keeps the positions that can matter. Vector code rules out most lanes,
// and the rest get their scores from the same function as `Reference.score_at`.

import masks
import ./block { Block, block_height, block_width, lane_count }
import ./patch { Patch }
import ./picture { Rect }
import ./places { Hit }
import ./reference { Reference }
import ./score { Margin, Moments, Score, correlation }
import ./sums { Totals, Windows }

// The vector tests lean this far toward keeping a position. That covers a score's rounding to
// millionths, and the error in floats, which is under 1e-10 for a window that isn't flat.
internal const slack = 1e-6

// A search wants the best position, and each that reaches `floor` and is within `margin` of it.
internal data Goal { floor: Score, margin: Margin }

internal data Tally {
  goal: Goal,
  // A position that scores under this isn't wanted, given those that have been seen.
  bar: Score = -1,
  // In no particular order. Some may have fallen under the bar since.
  hits: List<Hit> = [],
  // The position that ranks first, whether or not it reached the floor.
  best: Hit? = none,
}

fn Tally.offer(edit self, hit: Hit) {
  if hit.score >= max(@goal.floor, @bar) { @hits.push(hit) }
  if @best is some(best) and best.rank() < hit.rank() { return }
  @best = hit
  @bar = max(@bar, max(min(@goal.floor, hit.score), hit.score - @goal.margin))
}

// Adds what was found at other positions.
internal fn Tally.join(edit self, take other: Tally) {
  @bar = max(@bar, other.bar)
  @hits.append(other.hits)
  if other.best is some(hit) and not (@best is some(best) and best.rank() < hit.rank()) {
    @best = hit
  }
}

// The ratio that a window's correlation has to reach, with some slack.
internal fn Tally.least_ratio(self) -> F64 { F64(@bar.units) / 1e6 - slack }

// Scores blocks whose windows are all in the patch.
internal simd fn Tally.score(edit self, blocks: [Block], patch: Patch, reference: Reference) {
  kernel = reference.kernel
  expected = kernel.moments
  (width, height) = (reference.width + block_width - 1, reference.height + block_height - 1)
  var windows = Windows {}, products = [0.0; lane_count]
  for block in blocks {
    (x, y) = (block.x - patch.box.x, block.y - patch.box.y)
    if patch.sums.is_flat_within(Rect { x, y, width, height }, expected.count) { continue }

    patch.sums.measure(kernel.outline, x, y, edit windows)
    textured = block.lanes & textured_lanes(windows, expected)
    if textured == 0 { continue }

    kernel.multiply(patch.grays[y * patch.box.width + x..], patch.box.width, edit products)
    var left = textured & promising_lanes(windows, products, expected, @least_ratio())
    while left != 0 {
      lane = masks.first_set_bit(left)
      left = masks.clear_first_set_bit(left)
      score = exact_score(windows, products, lane, expected) else continue
      @offer(Hit { x: block.x + lane % block_width, y: block.y + lane / block_width, score })
    }
  }
}

// Has a bit for each window that may not be flat.
inline fn textured_lanes(windows: Windows, expected: Moments) -> u64 {
  count = F64(expected.count)
  least = count * count * (1.0 - slack)
  masks.bitmask_x64(lane => windows.variation(lane, count) >= least)
}

// Has a bit for each window that may reach the ratio. Both sides are squared, keeping their signs,
// so there's no root or division.
inline fn promising_lanes(
  windows: Windows,
  products: Totals,
  expected: Moments,
  ratio: F64,
) -> u64 {
  (count, sum) = (F64(expected.count), F64(expected.sum))
  scale = ratio * ratio.abs() * F64(expected.variation())
  masks.bitmask_x64(lane => {
    covariation = count * products[lane] - sum * windows.sums[lane]
    covariation * covariation.abs() >= scale * windows.variation(lane, count)
  })
}

fn exact_score(windows: Windows, products: Totals, lane: Size, expected: Moments) -> Score? {
  window = Moments {
    count: expected.count,
    sum: whole(windows.sums[lane]),
    squares: whole(windows.squares[lane]),
  }

  correlation(expected, window, whole(products[lane]))
}

fn whole(total: F64) -> Int {
  total.to_int() else panic("a block's totals are whole numbers")
}
