// Compares the difference picture with a known change, and with one that's drawn a pixel at a time.
import random { Rng }
import ./tests/drawing { Canvas }
import ./tests/scenes { boxy_icon, punch_holes, speckled }

// Shows shades from 0 to 63 at some brightness and contrast, without rounding or clipping them.
type Lighting { black: u8, step: u8 }

fn Lighting.new(edit rng: Rng) -> Lighting {
  step = rng.between(1, 4)
  Lighting { black: u8(rng.between(0, 255 - 63 * step)), step: u8(step) }
}

fn Lighting.show(self, take shades: Canvas) -> Canvas {
  for edit pixel in shades.pixels { pixel.0 = @black + @step * pixel.0 }
  shades
}

fn Lighting.shade_of(self, gray: u8) -> F64 { (F64(gray) - F64(@black)) / F64(@step) }

// Draws something over a box of the screen, but leaves most of each visible shade showing.
fn cover_a_part(edit rng: Rng, edit screen: Canvas, shades: Canvas) {
  var showing = [0; 64], hidden = [0; 64]
  for (shade, alpha) in shades.pixels { showing[shade] += Int(alpha == 255) }

  cover = speckled(edit rng, rng.between(1, screen.width / 2), rng.between(1, screen.height / 2))
  (x, y) =
    (rng.between(0, screen.width - cover.width), rng.between(0, screen.height - cover.height))
  for number, pixel in cover.pixels {
    at = (y + number / cover.width) * screen.width + x + number % cover.width
    shade = shades.pixels[at].0
    hidden[shade] += 1
    if 4 * hidden[shade] <= showing[shade] { screen.pixels[at] = pixel }
  }
}

// The seeds are fixed, since the lighting can only be guessed: where an icon's whole pattern is a
// pixel or two, those could as well be what changed.
test "a pixel is as red as it was changed, whatever the lighting and whatever covers it" {
  var rng = random.new(each(0..300))
  var shades = boxy_icon(edit rng, (6, 24))
  punch_holes(edit rng, edit shades)
  for edit pixel in shades.pixels { pixel.0 /= 4 }
  reference = Reference.new(Lighting.new(edit rng).show(shades).picture()) catch _ { return }

  lighting = Lighting.new(edit rng)
  var screen = lighting.show(shades)
  cover_a_part(edit rng, edit screen, shades)
  if reference.score_at(screen.picture(), 0, 0) is none { return }

  visible = shades.pixels.filter(pixel => pixel.1 == 255).map(pixel => pixel.0).sorted()
  half_range = F64(visible[visible.size - 1] - visible[0]) / 2.0
  bytes = difference(screen.picture(), reference, reference.bounds.x, reference.bounds.y).bytes
  for at, (shade, alpha) in shades.pixels {
    if alpha < 255 { continue }
    change = (lighting.shade_of(screen.pixels[at].0) - F64(shade)).abs()
    redness = F64(bytes[4 * at]) - F64(bytes[4 * at + 1])

    // Red and green are each rounded.
    expect (redness - 255.0 * min(change / half_range, 1.0)).abs() <= 1.0
  }
}

test "the picture is the plain one" (seed: u64) {
  var rng = random.new(seed)
  (width, height) = (rng.between(1, 40), rng.between(1, 5))
  (step, holes) = ([u8(1), 85][rng.below(2)], [0.0, 0.3][rng.below(2)])
  var bytes = rng.bytes(4 * width * height).map(byte => byte / step * step)
  for at in 0..width * height {
    bytes[4 * at + 3] = if rng.chance(holes) { 0 } else { 255 }
  }

  icon = Picture.new(width, height, bytes)
  reference = Reference.new(icon) catch _ { return }

  // The screen is either a changed copy of the reference, or unrelated.
  (divisor, changes) = ([u8(1), 3][rng.below(2)], [0.02, 1.0][rng.below(2)])
  var seen = rng.bytes(4 * (width + 1))
  for row in bytes.chunks(4 * width) {
    seen.extend(rng.bytes(4))
    for byte in row {
      seen.push(if rng.chance(changes) { u8(rng.below(256)) } else { byte / divisor })
    }
  }

  screen = Picture.new(width + 1, height + 1, seen)
  if reference.score_at(screen, 1, 1) is none { return }
  expect difference(screen, reference, 1 + reference.bounds.x, 1 + reference.bounds.y)
    == plain_difference(screen, icon, 1, 1)
}

fn plain_difference(screen: Picture, icon: Picture, x: Size, y: Size) -> Picture {
  grays = List.filled_by(icon.width * icon.height, at => {
    (column, row) = (at % icon.width, at / icon.width)
    if icon.alpha(column, row) == 255 { some(icon.gray(column, row)) } else { none }
  })

  var expected = List<u8>(), seen = List<u8>()
  for at, pixel in grays {
    expected.push(pixel else continue)
    seen.push(screen.gray(x + at % icon.width, y + at / icon.width))
  }

  levels = plain_levels(seen, expected)
  red_at = 0.5 * PlainExposure.by_range(expected).spread
  var bytes = List<u8>(), next = 0
  for pixel in grays {
    if pixel is some(gray) {
      bytes.extend(tinted(128 + gray / 2, min(levels.error(seen[next], gray) / red_at, 1.0)))
      next += 1
    } else {
      bytes.extend([0, 0, 0, 0])
    }
  }

  Picture.new(icon.width, icon.height, bytes) catch _ { panic("each pixel was given four bytes") }
}

// Takes the screen's grays to the reference's.
type PlainLevels { gain: F64, offset: F64 }

fn PlainLevels.between(from: PlainExposure, to: PlainExposure) -> PlainLevels {
  gain = to.spread / from.spread
  PlainLevels { gain, offset: to.origin - gain * from.origin }
}

fn PlainLevels.error(self, seen: u8, expected: u8) -> F64 {
  (@gain * F64(seen) + @offset - F64(expected)).abs()
}

// Tries some explanations, and keeps the first that leaves the least error.
fn plain_levels(seen: [u8], expected: [u8]) -> PlainLevels {
  range = PlainExposure.by_range(expected)
  var choices: List<PlainLevels> = [
    PlainLevels { gain: 1.0, offset: 0.0 },
    PlainLevels.between(PlainExposure.by_range(seen), range),
    PlainLevels.between(PlainExposure.by_moments(seen), PlainExposure.by_moments(expected)),
  ]

  anchors = List.filled_by(8, band => plain_anchor(seen, expected, band)).filter_map(one => one)
  for (light_seen, light) in anchors {
    for (dark_seen, dark) in anchors {
      if dark < light and dark_seen < light_seen {
        from = PlainExposure.by_range([dark_seen, light_seen])
        choices.push(PlainLevels.between(from, PlainExposure.by_range([dark, light])))
      }
    }
  }

  // Equal pixels are added up together and in order, so that the floats break a tie the same way.
  pixels = List.filled_by(seen.size, at => (expected[at], seen[at])).sorted()
  runs = pixels.chunks_by(pixel => pixel)
  choices.min_by(levels => {
    runs.sum(run => F64(run.size) * min(levels.error(run[0].1, run[0].0), 0.1 * range.spread))
  }) else panic("there are at least three choices")
}

// The screen's median for the commonest gray in an eighth of the reference's range, and that gray.
fn plain_anchor(seen: [u8], expected: [u8], band: Size) -> (u8, u8)? {
  range = PlainExposure.by_range(expected)
  grays = expected.filter(gray => {
    (8.0 * (F64(gray) - range.origin) / (range.spread + 1.0)).floor() == F64(band)
  })

  commonest = try grays.sorted().max_by(gray => grays.count(other => other == gray))
  var shown = List<u8>()
  for at, gray in expected {
    if gray == commonest { shown.push(seen[at]) }
  }

  (shown.sorted()[(shown.size - 1) / 2], commonest)
}

// How bright some grays are, and how much contrast they have.
type PlainExposure { origin: F64, spread: F64 }

fn PlainExposure.by_range(grays: [u8]) -> PlainExposure {
  var darkest: u8 = 255, lightest: u8 = 0
  for gray in grays {
    (darkest, lightest) = (min(darkest, gray), max(lightest, gray))
  }

  PlainExposure { origin: F64(darkest), spread: F64(lightest - darkest) }
}

fn PlainExposure.by_moments(grays: [u8]) -> PlainExposure {
  var moments = Moments {}
  for gray in grays { moments.add(gray) }
  count = F64(moments.count)
  PlainExposure {
    origin: F64(moments.sum) / count,
    spread: F64(moments.variation()).sqrt() / count,
  }
}

// Blends a gray with red, by a share from 0 to 1.
fn tinted(gray: u8, redness: F64) -> [u8; 4] {
  rest = F64(gray) * (1.0 - redness)
  red = u8((rest + 255.0 * redness).round().to_int_clamped(0, 255))
  others = u8(rest.round().to_int_clamped(0, 255))
  [red, others, others, 255]
}
