// Tests `estimates_are_right`, which the scan's proof takes for granted.
import random
import ./block { cover }
import ./tests/scenes { Scene, bar_under, noise }

fn shape_for(patch: Patch) -> Shape {
  Shape {
    width: 1 << (patch.box.width - 1).bit_width(),
    height: max(1 << (patch.box.height - 1).bit_width(), 32),
  }
}

fn has_position(prospect: Prospect, x: Size, y: Size) -> Bool {
  (across, down) = (x - prospect.block.x, y - prospect.block.y)
  0 <= across < 16 and 0 <= down < 4 and (prospect.block.lanes >> (16 * down + across)) & 1 == 1
}

test "each position that reaches the bar is in a prospect whose ceiling allows its score" (
  seed: u64,
) {
  set_time_limit(120s)
  var rng = random.new(seed)
  scene = Scene.new(edit rng, (2, 24), (40, 12))
  Scene { screen, reference, area, .. } = scene
  var patch = Patch.new(), grid = Grid.new()
  patch.load(noise(edit rng), Rect { ..area, x: 0, y: 0 }, reference)
  shape = shape_for(patch)
  spectrum = spectrum_of(reference, Shape { ..shape, height: shape.height << rng.below(2) })
  _ = correlate(patch, reference, spectrum, edit grid)

  patch.load(screen, area, reference)
  for (x, y, score) in scene.sample(edit rng, 3) {
    bar = bar_under(edit rng, score)
    prospects = list_prospects(cover(area), patch, reference, spectrum, bar, edit grid)
    expect prospects.any(prospect => has_position(prospect, x, y) and prospect.may_reach(score))
  }
}

// The bar is put exactly at a lane's highest estimate, where any rounding against it would tell.
test "the quick test keeps each lane that the precise one would" (seed: u64, is_stark: Bool) {
  set_time_limit(120s)
  var rng = random.new(seed)
  Scene { screen: drawn, reference, area, .. } = Scene.new(edit rng, (2, 24), (16, 4))
  specks = List.filled_by(drawn.width * drawn.height, _ => 255 * u8(rng.below(2)))
  screen = if is_stark { Picture.new(drawn.width, drawn.height, specks, :gray) } else { drawn }

  var patch = Patch.new(), grid = Grid.new(), windows = Windows {}
  patch.load(screen, area, reference)
  error = correlate(patch, reference, spectrum_of(reference, shape_for(patch)), edit grid)
  patch.sums.measure(reference.kernel.outline, 0, 0, edit windows)
  count = F64(reference.moments.count)
  for lane in 0..lane_count {
    variation = windows.variation(lane, count)
    highest = F64(grid.results(0, lane / 16)[lane % 16]) + error
    if variation < count * count or highest <= 0.0 { continue }
    bar = count * highest * highest / variation
    expect (rough_prospects(0, 0, patch, reference, grid, F32(error), F32(bar)) >> lane) & 1 == 1
  }
}
