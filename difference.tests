// Compares the difference picture with one that's drawn a pixel at a time.
import random

test "the picture is the plain one" (seed: u64) {
  var rng = random.new(seed)
  (width, height) = (rng.between(1, 40), rng.between(1, 5))
  (step, holes) = ([u8(1), 85][rng.below(2)], [0.0, 0.3][rng.below(2)])
  var bytes = rng.bytes(4 * width * height).map(byte => byte / step * step)
  for at in 0..width * height {
    bytes[4 * at + 3] = if rng.chance(holes) { 0 } else { 255 }
  }

  reference = Reference.new(Picture.new(width, height, bytes)) catch _ { return }

  // The screen is either a changed copy of the reference, or unrelated.
  (divisor, changes) = ([u8(1), 3][rng.below(2)], [0.02, 1.0][rng.below(2)])
  var seen = rng.bytes(4 * (width + 1))
  for row in bytes.chunks(4 * width) {
    seen.extend(rng.bytes(4))
    for byte in row {
      seen.push(if rng.chance(changes) { u8(rng.below(256)) } else { byte / divisor })
    }
  }

  screen = Picture.new(width + 1, height + 1, seen)
  if reference.score_at(screen, 1, 1) is none { return }
  expect difference(screen, reference, 1, 1) == plain_difference(screen, reference, 1, 1)
}

fn plain_difference(screen: Picture, reference: Reference, x: Size, y: Size) -> Picture {
  var expected = List<u8>(), seen = List<u8>()
  for at, pixel in reference.grays {
    expected.push(pixel else continue)
    seen.push(screen.gray(x + at % reference.width, y + at / reference.width))
  }

  levels = plain_levels(seen, expected)
  red_at = 0.5 * PlainScale.by_range(expected).spread
  var bytes = List<u8>(), next = 0
  for pixel in reference.grays {
    if pixel is some(gray) {
      bytes.extend(tinted(128 + gray / 2, min(levels.error(seen[next], gray) / red_at, 1.0)))
      next += 1
    } else {
      bytes.extend([0, 0, 0, 0])
    }
  }

  Picture.new(reference.width, reference.height, bytes) catch _ {
    panic("each pixel was given four bytes")
  }
}

// Takes the screen's grays to the reference's.
type PlainLevels { gain: F64, offset: F64 }

fn PlainLevels.between(from: PlainScale, to: PlainScale) -> PlainLevels {
  gain = to.spread / from.spread
  PlainLevels { gain, offset: to.origin - gain * from.origin }
}

fn PlainLevels.error(self, seen: u8, expected: u8) -> F64 {
  (@gain * F64(seen) + @offset - F64(expected)).abs()
}

// Tries three explanations, and keeps the one that leaves the least error. Matching the mean and
// the deviation isn't enough, since an extra stroke shifts both, and the right strokes then turn
// red too.
fn plain_levels(seen: [u8], expected: [u8]) -> PlainLevels {
  choices = [
    PlainLevels { gain: 1.0, offset: 0.0 },
    PlainLevels.between(PlainScale.by_range(seen), PlainScale.by_range(expected)),
    PlainLevels.between(PlainScale.by_moments(seen), PlainScale.by_moments(expected)),
  ]

  choices.min_by(levels => {
    var total = 0.0
    for at, gray in seen { total += levels.error(gray, expected[at]) }
    total
  }) else panic("there are three choices")
}

// How bright some grays are, and how much contrast they have.
type PlainScale { origin: F64, spread: F64 }

fn PlainScale.by_range(grays: [u8]) -> PlainScale {
  var darkest: u8 = 255, lightest: u8 = 0
  for gray in grays {
    (darkest, lightest) = (min(darkest, gray), max(lightest, gray))
  }

  PlainScale { origin: F64(darkest), spread: F64(lightest - darkest) }
}

fn PlainScale.by_moments(grays: [u8]) -> PlainScale {
  var moments = Moments {}
  for gray in grays { moments.add(gray) }
  count = F64(moments.count)
  PlainScale { origin: F64(moments.sum) / count, spread: F64(moments.variation()).sqrt() / count }
}

// Blends a gray with red, by a share from 0 to 1.
fn tinted(gray: u8, redness: F64) -> [u8; 4] {
  rest = F64(gray) * (1.0 - redness)
  red = u8((rest + 255.0 * redness).round().to_int_clamped(0, 255))
  others = u8(rest.round().to_int_clamped(0, 255))
  [red, others, others, 255]
}
