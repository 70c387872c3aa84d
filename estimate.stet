// Estimates each score in a patch by Fourier transforms, and then scores exactly only the blocks
// whose estimates come within their error of mattering.

import masks
import ./block { Block, block_height, block_width, blocks_hold, lane_count }
import ./fourier { Grid, Shape, Spectrum, lanes }
import ./hits { Hit }
import ./patch { Patch }
import ./picture { Picture, Rect }
import ./reference { Reference }
import ./score { Score }
import ./shortlist { is_on_screen, is_right_at, least_ratio, slack }
import ./sums { Outline, Rough, Sums, Windows }
import ./tally { Tally }

// Transforms the reference, with its mean taken off and scaled to a length of 1. A correlation with
// that is a score times the length of the window's deviations.
internal fn spectrum_of(reference: Reference, shape: Shape) -> Spectrum {
  count = F64(reference.moments.count)
  mean = F64(reference.moments.sum) / count
  factor = (count / F64(reference.moments.variation())).sqrt()
  values = List.filled_by(256, gray => F32((F64(gray) - mean) * factor))
  pattern = reference.grays.map(pixel => if pixel is some(gray) { values[gray] } else { 0.0 })
  Spectrum.new(shape, pattern, reference.bounds.width)
}

// Has the same effect as `Tally.score`. The patch has to fit in the spectrum's shape.
internal fn score_by_estimates(
  edit tally: Tally,
  blocks: [Block],
  patch: Patch,
  screen: Picture,
  reference: Reference,
  spectrum: Spectrum,
  edit grid: Grid,
) {
  spec is_ready = (old tally).is_sound(screen, reference)
    and can_estimate(blocks, patch, spectrum, screen, reference)
    and every block in blocks { (old tally).goal.covers(block, reference) }
  claim tally.continues(old tally)
  claim if is_ready {
    tally.is_sound(screen, reference) and tally.has_settled_all(blocks, screen, reference)
  }

  spec used = grid
  var prospects = list_prospects(blocks, patch, reference, spectrum, tally.bar, edit grid)
  prove identical(prospects_of(blocks, patch, reference, spectrum, tally.bar, used), prospects)
  prove if is_ready {
    are_complete(prospects, blocks, tally.bar, screen, reference)
  }

  // The best go first, so that they raise the bar for the rest.
  prospects.sort_by(prospect => -prospect.ceiling)
  prove if is_ready {
    are_complete(prospects, blocks, tally.bar, screen, reference)
  }

  prove if is_ready {
    every prospect in prospects { is_right_at(patch, prospect.block, screen, reference) }
  }

  prove if is_ready {
    every prospect in prospects { tally.goal.covers(prospect.block, reference) }
  }

  for done, prospect in prospects {
    invariant if is_ready { tally.is_sound(screen, reference) }
    invariant if is_ready {
      every hit: Hit {
        if hit.is_real(screen, reference)
            and (any earlier in prospects[..done] { earlier.has(hit) }) {
          tally.has_settled(hit)
        }
      }
    }

    if prospect.may_reach(tally.bar) { tally.score([prospect.block], patch, screen, reference) }
  }
}

// The scan's proof takes this for granted: estimates rule out no hit that reaches the bar.
internal spec fn estimates_are_right(screen: Picture, reference: Reference) -> Bool {
  opaque
  every shape: Shape {
    if spectrum_of(reference, shape) returns spectrum {
      is_right_spectrum(spectrum, shape, screen, reference)
    }
  }
}

internal spec fn is_right_spectrum(
  spectrum: Spectrum,
  shape: Shape,
  screen: Picture,
  reference: Reference,
) -> Bool {
  opaque
  every patch: Patch {
    every area: Rect {
      every blocks: List<Block> {
        if patch.is_loaded(screen, area, reference)
            and area.width.round_up(block_width) + reference.bounds.width - 1 <= shape.width
            and area.height.round_up(block_height) + reference.bounds.height - 1 <= shape.height
            and (every block in blocks {
              block.fits_in(area, 1)
                and (block.x - area.x) % block_width == 0
                and is_on_screen(block, screen, reference)
            }) {
          lists_all(blocks, patch, spectrum, screen, reference)
        }
      }
    }
  }
}

internal spec fn lists_all(
  blocks: [Block],
  patch: Patch,
  spectrum: Spectrum,
  screen: Picture,
  reference: Reference,
) -> Bool {
  opaque
  every bar: Score {
    every used: Grid {
      if prospects_of(blocks, patch, reference, spectrum, bar, used) returns prospects {
        are_complete(prospects, blocks, bar, screen, reference)
      }
    }
  }
}

// Each hit of the blocks that reaches the bar is in a prospect.
spec fn are_complete(
  prospects: [Prospect],
  blocks: [Block],
  bar: Score,
  screen: Picture,
  reference: Reference,
) -> Bool {
  every hit: Hit {
    if hit.is_real(screen, reference)
        and blocks_hold(blocks, 1, hit.x, hit.y)
        and hit.score >= bar {
      any prospect in prospects { prospect.has(hit) }
    }
  }
}

// Estimates lose none of the blocks' hits, and what's left of each block will be scored rightly.
internal spec fn can_estimate(
  blocks: [Block],
  patch: Patch,
  spectrum: Spectrum,
  screen: Picture,
  reference: Reference,
) -> Bool {
  lists_all(blocks, patch, spectrum, screen, reference) and every block in blocks {
    every part: Block {
      if part.is_part_of(block) { is_right_at(patch, part, screen, reference) }
    }
  }
}

// For claims, which can't edit a grid.
fn prospects_of(
  blocks: [Block],
  patch: Patch,
  reference: Reference,
  spectrum: Spectrum,
  bar: Score,
  take grid: Grid,
) -> List<Prospect> {
  list_prospects(blocks, patch, reference, spectrum, bar, edit grid)
}

// Returns how far off a result may be. That's less with the patch's mean taken off its grays.
simd fn correlate(patch: Patch, reference: Reference, spectrum: Spectrum, edit grid: Grid) -> F64 {
  (width, height) = (patch.box.width, patch.box.height)
  (mean, length) = patch.sums.spread_of(width, height)
  grid.correlate(spectrum, width, width - reference.bounds.width + 1, (x, y) => {
    if y >= height { return [F32(0); block_width] }
    grays = patch.grays[y * width + x..][..block_width]
    lanes(k => F32(i32(grays[k]) - i32(mean)))
  })

  spectrum.shape.error() * length
}

// No lane's score has a signed square of more than `ceiling`.
data Prospect { block: Block, ceiling: F64 }

fn Prospect.may_reach(self, bar: Score) -> Bool { @ceiling >= signed_square(least_ratio(bar)) }

// The hit is in one of its lanes, and its ceiling isn't too low for that.
spec fn Prospect.has(self, hit: Hit) -> Bool {
  opaque
  @block.holds(1, hit.x, hit.y) and every bar: Score {
    if bar <= hit.score { @may_reach(bar) }
  }
}

inline fn signed_square(ratio: F64) -> F64 { ratio * ratio.abs() }

simd fn list_prospects(
  blocks: [Block],
  patch: Patch,
  reference: Reference,
  spectrum: Spectrum,
  bar: Score,
  edit grid: Grid,
) -> List<Prospect> {
  claim every prospect in result {
    any block in blocks { prospect.block.is_part_of(block) }
  }

  error = correlate(patch, reference, spectrum, edit grid)
  count = F64(reference.moments.count)
  (squared_bar, least_variation) = (signed_square(least_ratio(bar)), count * count * (1.0 - slack))
  var prospects = List<Prospect>(), windows = Windows {}, squares = [0.0; lane_count]
  for block in blocks {
    invariant every prospect in prospects {
      any whole in blocks { prospect.block.is_part_of(whole) }
    }

    (x, y) = (block.x - patch.box.x, block.y - patch.box.y)
    var left = block.lanes
    if squared_bar > 0.0 {
      left &= rough_prospects(x, y, patch, reference, grid, F32(error), F32(squared_bar))
    }

    if left == 0 or patch.is_flat_at(block, reference) { continue }

    for row in 0..block_height {
      results = grid.results(x, y + row)
      for k in 0..block_width {
        squares[row * block_width + k] = count * signed_square(F64(results[k]) + error)
      }
    }

    patch.sums.measure(reference.kernel.outline, x, y, edit windows)
    left &= masks.bitmask_x64(lane => squares[lane] >= squared_bar * windows.variation(lane, count))
    if left == 0 { continue }
    left &= masks.bitmask_x64(lane => windows.variation(lane, count) >= least_variation)

    var ceiling = -1.0
    for lane in 0..lane_count {
      square = squares[lane] / windows.variation(lane, count)
      if (left >> lane) & 1 == 1 and square > ceiling { ceiling = square }
    }

    if left != 0 {
      prospects.push(Prospect { block: Block { ..block, lanes: left }, ceiling })
    }
  }

  prospects
}

// A quicker test that keeps a few more lanes, for a bar that's above 0.
inline fn rough_prospects(
  x: Size,
  y: Size,
  patch: Patch,
  reference: Reference,
  grid: Grid,
  error: F32,
  squared_bar: F32,
) -> u64 {
  count = reference.moments.count
  var squares = [[F32(0); block_width]; block_height], highest = [F32(0); block_width]
  for row in 0..block_height {
    results = grid.results(x, y + row)
    squares[row] = lanes(k => {
      most = results[k] + error
      most * most.abs() * (1.0 + 8.0 * F32.epsilon())
    })

    highest = lanes(k => if squares[row][k] > highest[k] { squares[row][k] } else { highest[k] })
  }

  // A window that isn't flat has at least `count` of squared deviations. So this passes over the
  // plain parts of the screen without measuring them.
  if masks.bitmask_x16(k => highest[k] >= squared_bar * F32(count)) == 0 { return 0 }

  if reference.kernel.core is some(core) {
    if lanes_over(squares, squared_bar, patch.sums, core.outline, core.count, x, y) == 0 {
      return 0
    }
  }

  lanes_over(squares, squared_bar, patch.sums, reference.kernel.outline, count, x, y)
}

// Has a bit for each square that may reach `squared_bar` times the squared deviations within an
// outline.
inline fn lanes_over(
  squares: Rough,
  squared_bar: F32,
  sums: Sums,
  outline: Outline,
  count: Int,
  x: Size,
  y: Size,
) -> u64 {
  (_, deviations) = sums.measure_roughly(outline, count, x, y)
  excess = F32(outline.roughness() * F64(count))
  var kept: u64 = 0
  for row in 0..block_height {
    reaching =
      masks.bitmask_x16(k => squares[row][k] >= squared_bar * (deviations[row][k] - excess))
    kept |= u64(reaching) << (row * block_width)
  }

  kept
}
