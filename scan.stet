// Slides the reference over the screen. Vector code rules out the positions that can't matter, and
// the few that are left get their scores from the same function as `Reference.score_at`.

import masks
import parallel
import ./band { Band, lanes, stride_for }
import ./kernel { Block, Kernel }
import ./picture { Picture, Rect }
import ./places { Hit }
import ./reference { Reference }
import ./score { Moments, Score, correlation }

// The vector tests lean this far toward keeping a position. That covers a score's rounding to
// millionths, and the error in floats, which is under 1e-10 for a window that isn't flat.
const slack = 1e-6

// The rows of positions in one core's job. At 1080p its tables then fit in the core's own cache.
const min_band_rows = 64

internal data Scan {
  // Each position that reached the floor, in no particular order.
  hits: List<Hit> = [],
  // The position that ranks first, whether or not it reached the floor.
  best: Hit? = none,
}

fn Scan.offer(edit self, hit: Hit, floor: Score) {
  if hit.score >= floor { @hits.push(hit) }
  if @best is some(best) and best.rank() < hit.rank() { return }
  @best = hit
}

// A position that scores under this can be neither a hit nor the best.
fn Scan.bar(self, floor: Score) -> Score { min(floor, @best?.score else -1) }

internal fn scan(screen: Picture, reference: Reference, floor: Score) -> Scan {
  if not reference.fits(screen, 0, 0) { return Scan {} }
  kernel = Kernel.new(reference, stride_for(screen))
  columns = screen.width - reference.width + 1
  rows = screen.height - reference.height + 1

  // A band reads as many extra rows as the reference has, so a tall reference gets taller bands.
  band_rows = max(min_band_rows, reference.height)
  parts = parallel.filled_by(rows.ceil_div(band_rows), index => {
    top = index * band_rows
    area = Rect { x: 0, y: top, width: columns, height: min(band_rows, rows - top) }
    band = Band.new(screen, top, area.height + reference.height - 1)
    scan_band(band, kernel, reference, area, floor)
  })

  Scan {
    hits: parts.flat_map(part => part.hits),
    best: parts.filter_map(part => part.best).min_by(hit => hit.rank()),
  }
}

// Scans a box of positions, whose top left corner is at the start of the band.
simd fn scan_band(
  band: Band,
  kernel: Kernel,
  reference: Reference,
  area: Rect,
  floor: Score,
) -> Scan {
  expected = reference.moments
  var found = Scan {}, block = Block {}

  // Going down the columns reuses the rows that are already in the cache.
  for x in 0..area.width by lanes {
    on_screen = u64.max_value() >> max(x + lanes - area.width, 0)
    for y in 0..area.height {
      if is_flat_block(band, reference, x, y) { continue }

      at = y * band.stride + x
      kernel.measure_windows(band, at, edit block)
      textured = on_screen & textured_lanes(block, expected)
      if textured == 0 { continue }

      kernel.add_products(band, at, edit block)
      var left = textured & promising_lanes(block, expected, found.bar(floor))
      while left != 0 {
        lane = masks.first_set_bit(left)
        left = masks.clear_first_set_bit(left)
        score = exact_score(block, lane, expected) else continue
        found.offer(Hit { x: area.x + x + lane, y: area.y + y, score }, floor)
      }
    }
  }

  found
}

// Rules out a whole block in eight reads, whatever the reference's shape. No window's squared
// deviations add up to more than those of a box around all of them, and a window is flat if they
// add up to less than its count.
inline fn is_flat_block(band: Band, reference: Reference, x: Size, y: Size) -> Bool {
  box = Rect { x, y, width: reference.width + lanes - 1, height: reference.height }
  around = band.moments(box) else return false
  around.variation() < i128(around.count) * reference.moments.count
}

inline fn variation(block: Block, lane: masks.Lane64, count: F64) -> F64 {
  count * block.squares[lane] - block.sums[lane] * block.sums[lane]
}

// Has a bit for each window that may not be flat.
inline fn textured_lanes(block: Block, expected: Moments) -> u64 {
  count = F64(expected.count)
  least = count * count * (1.0 - slack)
  masks.bitmask_x64(lane => variation(block, lane, count) >= least)
}

// Has a bit for each window that may reach the bar. Both sides are squared, keeping their signs, so
// there's no root or division.
inline fn promising_lanes(block: Block, expected: Moments, bar: Score) -> u64 {
  (count, sum) = (F64(expected.count), F64(expected.sum))
  ratio = F64(bar.units) / 1e6 - slack
  scale = ratio * ratio.abs() * F64(expected.variation())
  masks.bitmask_x64(lane => {
    covariation = count * block.products[lane] - sum * block.sums[lane]
    covariation * covariation.abs() >= scale * variation(block, lane, count)
  })
}

fn exact_score(block: Block, lane: Size, expected: Moments) -> Score? {
  window = Moments {
    count: expected.count,
    sum: whole(block.sums[lane]),
    squares: whole(block.squares[lane]),
  }

  correlation(expected, window, whole(block.products[lane]))
}

fn whole(total: F64) -> Int {
  total.to_int() else panic("a block's totals are whole numbers")
}
