// Draws where a window of the screen departs from the reference.

import ./picture { Picture }
import ./reference { Reference }
import ./score { Moments }

// A pixel is pure red if it's off by this share of the reference's range of grays.
const full_error = 0.5

// In guessing the screen's brightness, a pixel counts as off by at most this share, so that a few
// that are far off can't outvote the rest. Much less, and a little noise would count in full.
const max_counted_error = 0.1

// The guesses go through two of the reference's grays, from this many bands of its range.
const band_count = 8

// Returns a faded copy of the reference, in RGBA, that turns red where the screen differs by more
// than a change of brightness explains. The bounds are at (x, y), and the window mustn't be flat.
internal fn difference(screen: Picture, reference: Reference, x: Size, y: Size) -> Picture {
  (seen, expected) = seen_and_expected(screen, reference, x, y)
  reference_range = Exposure.by_range(expected)
  levels = best_levels(seen, expected, reference_range)
  var bytes = paint(seen, expected, levels, full_error * reference_range.spread)

  // The colors are spread out to their places, from the end, so that none is overwritten.
  var next = expected.size
  bytes.grow_to(4 * reference.grays.size, 0)
  for at, pixel in reverse reference.grays {
    if next == at + 1 { break }
    next -= Int(pixel is not none)
    bytes.store_le32(4 * at, if pixel is none { 0 } else { bytes.load_le32(4 * next) })
  }

  with_border(bytes, reference)
}

// Puts the RGBA pixels of the bounds in a clear picture of the whole reference's size.
fn with_border(inside: [u8], reference: Reference) -> Picture {
  box = reference.bounds
  var bytes = List.filled(4 * reference.width * reference.height, u8(0))
  for row in 0..box.height {
    start = 4 * ((box.y + row) * reference.width + box.x)
    bytes[start..][..4 * box.width].copy_from(inside.chunk(row, 4 * box.width))
  }

  Picture.new(reference.width, reference.height, bytes) catch _ {
    panic("each pixel was given four bytes")
  }
}

// The screen's grays and the reference's, at each of the reference's visible pixels.
simd fn seen_and_expected(
  screen: Picture,
  reference: Reference,
  x: Size,
  y: Size,
) -> (List<u8>, List<u8>) {
  var seen = List.filled(reference.grays.size, u8(0))
  for row in 0..reference.bounds.height {
    screen.gray_row(x, y + row, edit seen.chunk(row, reference.bounds.width))
  }

  var expected = reference.grays.map(pixel => pixel else 0)
  if reference.moments.count < reference.grays.size {
    var count = 0
    for at, pixel in reference.grays {
      (seen[count], expected[count]) = (seen[at], expected[at])
      count += Int(pixel is not none)
    }

    seen.truncate(count)
    expected.truncate(count)
  }

  (seen, expected)
}

// Takes the screen's grays to the reference's.
type Levels { gain: F64, offset: F64 }

fn Levels.between(from: Exposure, to: Exposure) -> Levels {
  gain = to.spread / from.spread
  Levels { gain, offset: to.origin - gain * from.origin }
}

fn Levels.through(dark: Pair, light: Pair) -> Levels {
  Levels.between(
    Exposure { origin: F64(dark.seen), spread: F64(light.seen - dark.seen) },
    Exposure { origin: F64(dark.expected), spread: F64(light.expected - dark.expected) },
  )
}

inline fn Levels.error(self, seen: u8, expected: u8) -> F64 {
  (@gain * F64(seen) + @offset - F64(expected)).abs()
}

// Tries some explanations, and keeps the first that leaves the least error.
fn best_levels(seen: [u8], expected: [u8], reference_range: Exposure) -> Levels {
  // These can be right even if most of a stroke is missing.
  var choices: List<Levels> = [
    Levels { gain: 1.0, offset: 0.0 },
    Levels.between(Exposure.by_range(seen), reference_range),
    Levels.between(Exposure.by_moments(seen), Exposure.by_moments(expected)),
  ]

  // And these even if something covers a part of the window, and changes its range and deviation.
  pairs = count_pairs(seen, expected)
  anchors = list_anchors(pairs)
  for at, light in anchors {
    for dark in anchors[..at] {
      if dark.seen < light.seen { choices.push(Levels.through(dark, light)) }
    }
  }

  most = max_counted_error * reference_range.spread
  choices.min_by(levels => {
    pairs.sum(pair => F64(pair.count) * min(levels.error(pair.seen, pair.expected), most))
  }) else panic("there are at least three choices")
}

// A gray on the screen, a gray in the reference, and the number of pixels that they stand for.
type Pair { seen: u8, expected: u8, count: Int }

// The pairs are in order of the reference's gray, and then the screen's.
fn count_pairs(seen: [u8], expected: [u8]) -> List<Pair> {
  require seen.size == expected.size

  var counts = List.filled(256 * 256, 0), pairs = List<Pair>()
  for at, gray in seen { counts[256 * Int(expected[at]) + gray] += 1 }
  for at, count in counts {
    if count > 0 {
      pairs.push(Pair { seen: u8(at % 256), expected: u8(at / 256), count })
    }
  }

  pairs
}

// Cuts the reference's range into bands, darkest first. A band's anchor is its commonest gray,
// with the median of what the screen shows for that gray.
fn list_anchors(pairs: [Pair]) -> List<Pair> {
  (darkest, lightest) = (Int(pairs[0].expected), Int(pairs[pairs.size - 1].expected))
  medians = pairs.chunks_by(pair => pair.expected).map(median)
  bands =
    medians.chunks_by(pair => band_count * (pair.expected - darkest) / (lightest - darkest + 1))
  bands.map(band => band.max_by(pair => pair.count) else panic("a band has a pair"))
}

// Returns the pair that has the middle pixel, to stand for them all.
fn median(pairs: [Pair]) -> Pair {
  count = pairs.sum(pair => pair.count)
  var passed = 0
  for pair in pairs {
    passed += pair.count
    if 2 * passed >= count { return Pair { ..pair, count } }
  }

  panic("the last pair passes every pixel")
}

// How bright some grays are, and how much contrast they have.
type Exposure { origin: F64, spread: F64 }

simd fn Exposure.by_range(grays: [u8]) -> Exposure {
  var darkest: u8 = 255, lightest: u8 = 0
  for gray in grays {
    (darkest, lightest) = (min(darkest, gray), max(lightest, gray))
  }

  Exposure { origin: F64(darkest), spread: F64(lightest - darkest) }
}

simd fn Exposure.by_moments(grays: [u8]) -> Exposure {
  var moments = Moments { count: grays.size }

  // The totals of this many grays fit in 32 bits.
  for chunk in grays.chunks(1 << 16) {
    var sum: u32 = 0, squares: u32 = 0
    for gray in chunk {
      (sum, squares) = (sum + u32(gray), squares + u32(gray) * u32(gray))
    }

    moments.sum += sum
    moments.squares += squares
  }

  count = F64(moments.count)
  Exposure { origin: F64(moments.sum) / count, spread: F64(moments.variation()).sqrt() / count }
}

// Fades each expected gray, and blends it with red by its error's share of `red_at`. Returns RGBA.
simd fn paint(seen: [u8], expected: [u8], levels: Levels, red_at: F64) -> List<u8> {
  require seen.size == expected.size

  var bytes = List.filled(4 * seen.size, u8(0))
  for at in 0..seen.size {
    redness = min(levels.error(seen[at], expected[at]) / red_at, 1.0)
    rest = F64(128 + expected[at] / 2) * (1.0 - redness)
    red = u32((rest + 255.0 * redness).round().to_int_clamped(0, 255))
    others = u32(rest.round().to_int_clamped(0, 255))
    bytes.store_le32(4 * at, red | (others << 8) | (others << 16) | 0xff00_0000)
  }

  bytes
}
