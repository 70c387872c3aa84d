import iconfind { Miss, NearMiss, Reference, find_all }
import ./drawing { Canvas, badge, drawn, worn_badge }

// Looks for the badge on a screen that only has a worn one.
fn near_miss(divisor: u8) -> NearMiss {
  var screen = Canvas.new(20, 12, 140)
  screen.stamp(worn_badge(), 9, 4)
  for edit pixel in screen.pixels { pixel.0 /= divisor }
  :missing(:closest(near)) = find_all(screen.picture(), Reference.new(badge().picture()), 0.999)
    else panic("expected a near miss")
  near
}

test "the closest miss is reported" {
  place = near_miss(1).place
  expect place.x == 9 and place.y == 4 and 0.99 < place.score < 0.999
}

test "the difference is red at the pixel that changed, and clear where the reference is" {
  difference = near_miss(1).difference
  expect difference.width == 5 and difference.height == 5 and difference.format == :rgba
  for at, (_, alpha) in badge().pixels {
    pixel = difference.bytes[4 * at..4 * at + 4]
    redness = Int(pixel[0]) - pixel[1]
    expect pixel[3] == alpha
    expect if at == 12 { redness > 50 } else { redness == 0 }
  }
}

test "dimming the screen doesn't show as a difference" {
  expect near_miss(5).difference.bytes == near_miss(1).difference.bytes
}

// The pixels that aren't gray in the difference from a dimmed screen.
fn red_pixels(take screen: Canvas, icon: Canvas) -> List<Int> {
  for edit pixel in screen.pixels { pixel.0 = pixel.0 / 5 + 40 }
  :missing(:closest(near)) =
    find_all(screen.picture(), Reference.new(icon.picture())) else panic("expected a near miss")
  bytes = near.difference.bytes
  List.filled_by(icon.pixels.size, at => Int(at)).filter(at => bytes[4 * at] != bytes[4 * at + 1])
}

test "an extra or a missing stroke is red, and the strokes that match aren't" {
  minus = drawn(["999", "000", "999"])
  plus = drawn(["909", "000", "909"])
  expect red_pixels(plus, minus) == [1, 7]
  expect red_pixels(minus, plus) == [1, 7]
}

test "on a dimmed screen, a pointer over the icon is red, and the rest isn't" {
  icon = drawn(["888888", "811118", "818888", "811188", "818888", "888888"])
  var screen = copy icon
  for edit pixel in screen.pixels { pixel.0 /= 2 }
  screen.stamp(drawn(["00", "09"]), 4, 4)

  :missing(:closest(near)) =
    find_all(screen.picture(), Reference.new(icon.picture())) else panic("expected a near miss")
  bytes = near.difference.bytes
  expect List.filled_by(36, at => Int(at)).filter(at => bytes[4 * at] != bytes[4 * at + 1])
    == [28, 29, 34, 35]
}

test "a miss explains itself" {
  near = near_miss(1)
  expect "{Miss.closest(near)}"
    == "no match: the closest miss is (9, 4) with score {near.place.score}"
  expect "{Miss.blank_screen}" == "no match: the searched area is blank"
  expect "{Miss.screen_too_small}" == "no match: the searched area is smaller than the reference"
}
