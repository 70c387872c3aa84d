// Draws where a window of the screen departs from the reference.

import ./picture { Picture }
import ./reference { Reference }
import ./score { Moments }

// A pixel is pure red if it's off by this share of the reference's range of grays.
const full_error = 0.5

// Returns a faded copy of the reference, in RGBA, that turns red where the screen differs by more
// than a change of brightness explains. The window mustn't be flat.
internal fn difference(screen: Picture, reference: Reference, x: Size, y: Size) -> Picture {
  var expected = List<u8>(), seen = List<u8>()
  for at, pixel in reference.grays {
    expected.push(pixel else continue)
    seen.push(screen.gray(x + at % reference.width, y + at / reference.width))
  }

  levels = best_levels(seen, expected)
  red_at = full_error * Scale.by_range(expected).spread
  var bytes = List<u8>(), next = 0
  for pixel in reference.grays {
    if pixel is some(gray) {
      bytes.extend(tinted(128 + gray / 2, min(levels.error(seen[next], gray) / red_at, 1.0)))
      next += 1
    } else {
      bytes.extend([0, 0, 0, 0])
    }
  }

  Picture.new(reference.width, reference.height, bytes) catch _ {
    panic("each pixel was given four bytes")
  }
}

// Takes the screen's grays to the reference's.
type Levels { gain: F64, offset: F64 }

fn Levels.between(from: Scale, to: Scale) -> Levels {
  gain = to.spread / from.spread
  Levels { gain, offset: to.origin - gain * from.origin }
}

fn Levels.error(self, seen: u8, expected: u8) -> F64 {
  (@gain * F64(seen) + @offset - F64(expected)).abs()
}

// Tries three explanations, and keeps the one that leaves the least error. Matching the mean and
// the deviation isn't enough, since an extra stroke shifts both, and the right strokes then turn
// red too.
fn best_levels(seen: [u8], expected: [u8]) -> Levels {
  choices = [
    Levels { gain: 1.0, offset: 0.0 },
    Levels.between(Scale.by_range(seen), Scale.by_range(expected)),
    Levels.between(Scale.by_moments(seen), Scale.by_moments(expected)),
  ]

  choices.min_by(levels => {
    var total = 0.0
    for at, gray in seen { total += levels.error(gray, expected[at]) }
    total
  }) else panic("there are three choices")
}

// How bright some grays are, and how much contrast they have.
type Scale { origin: F64, spread: F64 }

fn Scale.by_range(grays: [u8]) -> Scale {
  var darkest: u8 = 255, lightest: u8 = 0
  for gray in grays {
    (darkest, lightest) = (min(darkest, gray), max(lightest, gray))
  }

  Scale { origin: F64(darkest), spread: F64(lightest - darkest) }
}

fn Scale.by_moments(grays: [u8]) -> Scale {
  var moments = Moments {}
  for gray in grays { moments.add(gray) }
  count = F64(moments.count)
  Scale { origin: F64(moments.sum) / count, spread: F64(moments.variation()).sqrt() / count }
}

// Blends a gray with red, by a share from 0 to 1.
fn tinted(gray: u8, redness: F64) -> [u8; 4] {
  rest = F64(gray) * (1.0 - redness)
  red = u8((rest + 255.0 * redness).round().to_int_clamped(0, 255))
  others = u8(rest.round().to_int_clamped(0, 255))
  [red, others, others, 255]
}
