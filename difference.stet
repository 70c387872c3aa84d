// Draws where a window of the screen departs from the reference.

import ./picture { Picture }
import ./reference { Reference }
import ./score { Moments }

// A pixel is pure red if it's off by this share of the reference's range of grays.
const full_error = 0.5

// Returns a faded copy of the reference, in RGBA, that turns red where the screen differs by more
// than a change of brightness explains. The window mustn't be flat.
internal fn difference(screen: Picture, reference: Reference, x: Size, y: Size) -> Picture {
  (seen, expected) = visible_grays(screen, reference, x, y)
  reference_range = Scale.by_range(expected)
  levels = best_levels(seen, expected, reference_range)
  var bytes = paint(seen, expected, levels, full_error * reference_range.spread)

  // The colors are spread out to their places, from the end, so that none is overwritten.
  var next = expected.size
  bytes.grow_to(4 * reference.grays.size, 0)
  for at, pixel in reverse reference.grays {
    if next == at + 1 { break }
    next -= Int(pixel is not none)
    bytes.store_le32(4 * at, if pixel is none { 0 } else { bytes.load_le32(4 * next) })
  }

  Picture.new(reference.width, reference.height, bytes) catch _ {
    panic("each pixel was given four bytes")
  }
}

// The screen's grays and the reference's, at each of the reference's visible pixels.
simd fn visible_grays(
  screen: Picture,
  reference: Reference,
  x: Size,
  y: Size,
) -> (List<u8>, List<u8>) {
  var seen = List.filled(reference.grays.size, u8(0))
  for row in 0..reference.height {
    screen.gray_row(x, y + row, edit seen.chunk(row, reference.width))
  }

  var expected = reference.grays.map(pixel => pixel else 0)
  if reference.moments.count < reference.grays.size {
    var count = 0
    for at, pixel in reference.grays {
      (seen[count], expected[count]) = (seen[at], expected[at])
      count += Int(pixel is not none)
    }

    seen.truncate(count)
    expected.truncate(count)
  }

  (seen, expected)
}

// Takes the screen's grays to the reference's.
type Levels { gain: F64, offset: F64 }

fn Levels.between(from: Scale, to: Scale) -> Levels {
  gain = to.spread / from.spread
  Levels { gain, offset: to.origin - gain * from.origin }
}

inline fn Levels.error(self, seen: u8, expected: u8) -> F64 {
  (@gain * F64(seen) + @offset - F64(expected)).abs()
}

// Tries three explanations, and keeps the one that leaves the least error. Matching the mean and
// the deviation isn't enough, since an extra stroke shifts both, and the right strokes then turn
// red too.
simd fn best_levels(seen: [u8], expected: [u8], reference_range: Scale) -> Levels {
  require seen.size == expected.size

  choices = [
    Levels { gain: 1.0, offset: 0.0 },
    Levels.between(Scale.by_range(seen), reference_range),
    Levels.between(Scale.by_moments(seen), Scale.by_moments(expected)),
  ]

  // Each choice has a lane, so each total still adds its errors in order.
  gains = [choices[0].gain, choices[1].gain, choices[2].gain, 0.0]
  offsets = [choices[0].offset, choices[1].offset, choices[2].offset, 0.0]
  var totals = [0.0; 4]
  for at, gray in seen {
    for k in 0..4 {
      totals[k] += Levels { gain: gains[k], offset: offsets[k] }.error(gray, expected[at])
    }
  }

  choices[totals[..3].find_min_by(total => total) else panic("there are three choices")]
}

// How bright some grays are, and how much contrast they have.
type Scale { origin: F64, spread: F64 }

simd fn Scale.by_range(grays: [u8]) -> Scale {
  var darkest: u8 = 255, lightest: u8 = 0
  for gray in grays {
    (darkest, lightest) = (min(darkest, gray), max(lightest, gray))
  }

  Scale { origin: F64(darkest), spread: F64(lightest - darkest) }
}

simd fn Scale.by_moments(grays: [u8]) -> Scale {
  var moments = Moments { count: grays.size }

  // The totals of this many grays fit in 32 bits.
  for chunk in grays.chunks(1 << 16) {
    var sum: u32 = 0, squares: u32 = 0
    for gray in chunk {
      (sum, squares) = (sum + u32(gray), squares + u32(gray) * u32(gray))
    }

    moments.sum += sum
    moments.squares += squares
  }

  count = F64(moments.count)
  Scale { origin: F64(moments.sum) / count, spread: F64(moments.variation()).sqrt() / count }
}

// Fades each expected gray, and blends it with red by its error's share of `red_at`. Returns RGBA.
simd fn paint(seen: [u8], expected: [u8], levels: Levels, red_at: F64) -> List<u8> {
  require seen.size == expected.size

  var bytes = List.filled(4 * seen.size, u8(0))
  for at in 0..seen.size {
    redness = min(levels.error(seen[at], expected[at]) / red_at, 1.0)
    rest = F64(128 + expected[at] / 2) * (1.0 - redness)
    red = u32((rest + 255.0 * redness).round().to_int_clamped(0, 255))
    others = u32(rest.round().to_int_clamped(0, 255))
    bytes.store_le32(4 * at, red | (others << 8) | (others << 16) | 0xff00_0000)
  }

  bytes
}
