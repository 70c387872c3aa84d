// Draws where a window of the screen departs from the reference.

import ./picture { Picture }
import ./reference { Reference }
import ./score { Moments }

// A pixel that's off by this many standard deviations is pure red.
const full_error = 2.0

// Returns a faded copy of the reference, in RGBA, that turns red where the screen differs. Both
// sides are brought to the same brightness and contrast first, as they are for a score.
internal fn difference(screen: Picture, reference: Reference, x: Size, y: Size) -> Picture {
  (window, _) = reference.window_at(screen, x, y)
  expected_scale = Scale.of(reference.moments)
  seen_scale = Scale.of(window)

  var bytes = List<u8>()
  for row in 0..reference.height {
    for column in 0..reference.width {
      if reference.gray(column, row) is some(expected) {
        seen = screen.gray(x + column, y + row)
        error = (seen_scale.deviations(seen) - expected_scale.deviations(expected)).abs()
        bytes.extend(tinted(128 + expected / 2, min(error / full_error, 1.0)))
      } else {
        bytes.extend([0, 0, 0, 0])
      }
    }
  }

  Picture.new(reference.width, reference.height, bytes) catch _ {
    panic("each pixel was given four bytes")
  }
}

type Scale { mean: F64, deviation: F64 }

fn Scale.of(moments: Moments) -> Scale {
  require not moments.is_flat()

  count = F64(moments.count)
  Scale { mean: F64(moments.sum) / count, deviation: F64(moments.variation()).sqrt() / count }
}

// How many standard deviations a gray is above the mean.
fn Scale.deviations(self, gray: u8) -> F64 { (F64(gray) - @mean) / @deviation }

// Blends a gray with red, by a share from 0 to 1.
fn tinted(gray: u8, redness: F64) -> [u8; 4] {
  rest = F64(gray) * (1.0 - redness)
  red = u8((rest + 255.0 * redness).round().to_int_clamped(0, 255))
  others = u8(rest.round().to_int_clamped(0, 255))
  [red, others, others, 255]
}
