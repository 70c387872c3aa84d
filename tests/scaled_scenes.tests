// Compares searches at several scales with the plain search, on generated screens.
import iconfind { Rect, Reference }
import random { Rng }
import ./agreement { Case, any_settings }
import ./drawing { Canvas }
import ./plain
import ./scenes {
  add_boxes, add_pinholes, any_border, any_region, round_off, speckled, speckled_icon, usable_icon,
}

// Puts some copies of the icon on the screen, at any of the scales, and searches all of it, and
// then a region. If the list is refused, it goes on without the scales that are at fault.
fn try_scene(edit rng: Rng, take screen: Canvas, bare: Canvas, listed: [Int]) {
  icon = bare.bordered(any_border(edit rng))
  unscaled = Reference.new(icon.picture()) catch _ { return }
  refused = listed.filter(scale => plain.is_featureless_at(icon, scale))
  if refused.min() is some(least) {
    expect unscaled.with_scales(listed) fails :featureless(scale) and scale == least
  }

  scales = listed.filter(scale => not refused.has(scale))
  if scales.is_empty() { return }
  for _ in 0..rng.below(4) {
    var worn = plain.resized(bare, scales[rng.below(scales.size)])
    if rng.chance(0.5) { worn.pixels[rng.below(worn.pixels.size)].0 ^= 64 }
    (across, down) = (screen.width - worn.width, screen.height - worn.height)
    if across >= 0 and down >= 0 {
      screen.stamp(worn, rng.between(0, across), rng.between(0, down))
    }
  }

  for is_whole in [true, false] {
    region: Rect? = if is_whole { none } else { any_region(edit rng, screen) }
    case = Case.new(screen, icon, region, scales)
    for (min_score, margin) in [any_settings(edit rng)] + case.borderline_settings(edit rng) {
      case.expect_agreement(min_score, margin)
    }
  }
}

test "small screens give a plain scan's answers at any scales" (seed: u64) {
  set_time_limit(120s)
  var rng = random.new(seed)
  icon = speckled_icon(edit rng, rng.between(1, 6), rng.between(1, 5), hole_chance: 0.5)
  scales = List.filled_by(rng.between(1, 5), _ => {
    [rng.between(25, 400), rng.between(90, 130), 50 * rng.between(2, 4)][rng.below(3)]
  })

  var screen = speckled(edit rng, rng.between(1, 22), rng.between(1, 16))
  if rng.chance(0.5) { add_boxes(edit rng, edit screen) }
  try_scene(edit rng, screen, icon, scales)
}

test "references that are shrunk give a plain scan's answers" (seed: u64) {
  set_time_limit(120s)
  var rng = random.new(seed)

  // At the least scale it has about 80 to 140 pixels, in a box of any shape.
  least = [rng.between(25, 99), rng.between(90, 99), 25 * rng.between(1, 3)][rng.below(3)]
  height = rng.between(1, 14)
  width = rng.between(80, 140).ceil_div(height)
  (cut_width, cut_height) = ((100 * width).ceil_div(least), (100 * height).ceil_div(least))
  var icon = speckled_icon(edit rng, cut_width, cut_height, hole_chance: 0.0)
  if rng.chance(0.2) { round_off(edit icon) }
  add_pinholes(edit rng, edit icon, most: 3)
  others = List.filled_by(rng.below(4), _ => least + rng.below([10, 80][rng.below(2)]))

  var screen = speckled(edit rng, width + rng.between(-1, 20), height + rng.between(0, 10))
  if rng.chance(0.5) { add_boxes(edit rng, edit screen) }
  try_scene(edit rng, screen, icon, others + [least])
}

test "references that have sketches give a plain scan's answers at several scales" {
  set_time_limit(120s)
  var rng = random.new(each(0..10))
  var icon = usable_icon(edit rng, (9, 14))
  if rng.chance(0.4) { round_off(edit icon) }
  var screen = speckled(edit rng, rng.between(70, 110), rng.between(30, 45))
  add_boxes(edit rng, edit screen)
  try_scene(edit rng, screen, icon, [175, 100, 200, 125, 150])
}
