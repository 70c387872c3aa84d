// Estimates each score in a patch by Fourier transforms, and then scores exactly only the blocks
// whose estimates come within their error of mattering.

import masks
import ./block { Block, block_height, block_width, lane_count }
import ./fourier { Grid, Shape, Spectrum, lanes }
import ./patch { Patch }
import ./picture { Picture }
import ./reference { Reference }
import ./shortlist { least_ratio, slack }
import ./sums { Outline, Rough, Sums, Windows }
import ./tally { Tally }

// Transforms the reference, with its mean taken off and scaled to a length of 1. A correlation with
// that is a score times the length of the window's deviations.
internal fn spectrum_of(reference: Reference, shape: Shape) -> Spectrum {
  count = F64(reference.moments.count)
  mean = F64(reference.moments.sum) / count
  scale = (count / F64(reference.moments.variation())).sqrt()
  values = List.filled_by(256, gray => F32((F64(gray) - mean) * scale))
  pattern = reference.grays.map(pixel => if pixel is some(gray) { values[gray] } else { 0.0 })
  Spectrum.new(shape, pattern, reference.width)
}

// Has the same effect as `Tally.score`. The patch has to fit in the spectrum's shape.
internal fn score_by_estimates(
  edit tally: Tally,
  blocks: [Block],
  patch: Patch,
  screen: Picture,
  reference: Reference,
  spectrum: Spectrum,
  edit grid: Grid,
) {
  error = correlate(patch, reference, spectrum, edit grid)
  var prospects = list_prospects(blocks, patch, reference, grid, error, least_ratio(tally.bar))

  // The best go first, so that they raise the bar for the rest.
  prospects.sort_by(prospect => -prospect.ceiling)
  for prospect in prospects {
    if prospect.ceiling < signed_square(least_ratio(tally.bar)) { break }
    tally.score([prospect.block], patch, screen, reference)
  }
}

// Returns how far off a result may be. That's less with the patch's mean taken off its grays.
simd fn correlate(patch: Patch, reference: Reference, spectrum: Spectrum, edit grid: Grid) -> F64 {
  (width, height) = (patch.box.width, patch.box.height)
  (mean, length) = patch.sums.spread_of(width, height)
  grid.correlate(spectrum, width, width - reference.width + 1, (x, y) => {
    if y >= height { return [F32(0); block_width] }
    grays = patch.grays[y * width + x..][..block_width]
    lanes(k => F32(i32(grays[k]) - i32(mean)))
  })

  spectrum.shape.error() * length
}

// No lane's score has a signed square of more than `ceiling`.
data Prospect { block: Block, ceiling: F64 }

inline fn signed_square(ratio: F64) -> F64 { ratio * ratio.abs() }

simd fn list_prospects(
  blocks: [Block],
  patch: Patch,
  reference: Reference,
  grid: Grid,
  error: F64,
  ratio: F64,
) -> List<Prospect> {
  count = F64(reference.moments.count)
  (bar, least_variation) = (signed_square(ratio), count * count * (1.0 - slack))
  var prospects = List<Prospect>(), windows = Windows {}, squares = [0.0; lane_count]
  for block in blocks {
    (x, y) = (block.x - patch.box.x, block.y - patch.box.y)
    var left = block.lanes
    if bar > 0.0 {
      left &= rough_prospects(x, y, patch, reference, grid, F32(error), F32(bar))
    }

    if left == 0 { continue }

    for row in 0..block_height {
      results = grid.results(x, y + row)
      for k in 0..block_width {
        squares[row * block_width + k] = count * signed_square(F64(results[k]) + error)
      }
    }

    patch.sums.measure(reference.kernel.outline, x, y, edit windows)
    left &= masks.bitmask_x64(lane => squares[lane] >= bar * windows.variation(lane, count))
    if left == 0 { continue }
    left &= masks.bitmask_x64(lane => windows.variation(lane, count) >= least_variation)

    var ceiling = -1.0
    for lane in 0..lane_count {
      square = squares[lane] / windows.variation(lane, count)
      if (left >> lane) & 1 == 1 and square > ceiling { ceiling = square }
    }

    if left != 0 {
      prospects.push(Prospect { block: Block { ..block, lanes: left }, ceiling })
    }
  }

  prospects
}

// A quicker test that keeps a few more lanes, for a bar that's above 0.
inline fn rough_prospects(
  x: Size,
  y: Size,
  patch: Patch,
  reference: Reference,
  grid: Grid,
  error: F32,
  bar: F32,
) -> u64 {
  count = reference.moments.count
  var squares = [[F32(0); block_width]; block_height], highest = [F32(0); block_width]
  for row in 0..block_height {
    results = grid.results(x, y + row)
    squares[row] = lanes(k => {
      most = results[k] + error
      most * most.abs() * (1.0 + 8.0 * F32.epsilon())
    })

    highest = lanes(k => if squares[row][k] > highest[k] { squares[row][k] } else { highest[k] })
  }

  // A window that isn't flat has at least `count` of squared deviations. So this passes over the
  // plain parts of the screen without measuring them.
  if masks.bitmask_x16(k => highest[k] >= bar * F32(count)) == 0 { return 0 }

  if reference.kernel.core is some(core) {
    if lanes_over(squares, bar, patch.sums, core.outline, core.count, x, y) == 0 { return 0 }
  }

  lanes_over(squares, bar, patch.sums, reference.kernel.outline, count, x, y)
}

// Has a bit for each square that may reach the bar times the squared deviations within an outline.
inline fn lanes_over(
  squares: Rough,
  bar: F32,
  sums: Sums,
  outline: Outline,
  count: Int,
  x: Size,
  y: Size,
) -> u64 {
  (_, deviations) = sums.measure_roughly(outline, count, x, y)
  excess = F32(outline.roughness() * F64(count))
  var kept: u64 = 0
  for row in 0..block_height {
    reaching = masks.bitmask_x16(k => squares[row][k] >= bar * (deviations[row][k] - excess))
    kept |= u64(reaching) << (row * block_width)
  }

  kept
}
