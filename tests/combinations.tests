// Scales together with the other settings: the minimum, the margin, a region and alpha.
import iconfind { Match, Point, Rect, Reference, Score, find_all, find_one }
import ./drawing { Canvas, button, worn_button }

const worn_score: Score = 0.961591

fn button_at_scales(scales: [Int]) -> Reference {
  Reference.new(button().picture()).with_scales(scales)
}

// It has one icon at (2, 2), if that's given, and another at (14, 6) at twice its size.
fn screen_with(small: Canvas?, large: Canvas) -> Canvas {
  var screen = Canvas.new(30, 20, 255)
  if small is some(icon) { screen.stamp(icon, 2, 2) }
  screen.stamp(large.magnified(2), 14, 6)
  screen
}

fn small_match(x: Size, y: Size, score: Score) -> Match {
  Match { x, y, bounds: Rect { x, y, width: 6, height: 5 }, score }
}

fn large_match(x: Size, y: Size, score: Score) -> Match {
  Match { x, y, bounds: Rect { x, y, width: 12, height: 10 }, score, scale: 200 }
}

test "of equal misses at two scales, the larger is the closest" {
  screen = screen_with(worn_button(), worn_button()).picture()
  (reference, closest) = each(
    (button_at_scales([100, 200]), large_match(14, 6, worn_score)),
    (button_at_scales([100]), small_match(2, 2, worn_score)),
  )

  expect find_one(screen, reference, 0.99) is :missing(:closest(near)) and near.place == closest
  expect find_all(screen, reference, 0.99) is :missing(:closest(same)) and same.place == closest
}

test "a rival at another scale counts up to exactly the margin, and up to the region's edge" {
  (screen, reference) =
    (screen_with(button(), worn_button()).picture(), button_at_scales([100, 200]))
  (best, rival) = (small_match(2, 2, 1), large_match(14, 6, worn_score))
  region = Rect { x: 2, y: 2, width: 24, height: 14 }
  expect find_one(screen, reference, 0.99, 0.038409, region) == :ambiguous([best, rival])
  expect find_one(screen, reference, 0.99, 0.038408, region) == :found(best)
  expect find_one(screen, reference, 0.99, 0.038409, Rect { ..region, width: 23 }) == :found(best)
}

test "min_alpha decides whether a half transparent edge is in the bounds at another scale" {
  var icon = button()
  for edit pixel in icon.pixels {
    if pixel.0 == 0 { pixel.1 = 128 }
  }

  (min_alpha, bounds) = each(
    (u8(128), Rect { x: 14, y: 6, width: 12, height: 10 }),
    (u8(129), Rect { x: 16, y: 8, width: 8, height: 6 }),
  )

  reference = Reference.new(icon.picture(), min_alpha).with_scales([200])
  expect find_one(screen_with(none, button()).picture(), reference) is :found(only)
    and only == Match { x: 14, y: 6, bounds, score: 1, scale: 200 }
    and only.center() == Point { x: 20, y: 11 }
}

test "a screen is searched even if its alpha is 0 all over" {
  var screen = screen_with(none, button())
  for edit pixel in screen.pixels { pixel.1 = 0 }
  expect find_one(screen.picture(), button_at_scales([100, 200])) == :found(large_match(14, 6, 1))
}

test "a negative is found only at the lowest minimum" {
  var negative = button()
  for edit pixel in negative.pixels { pixel.0 = 255 - pixel.0 }
  (screen, reference) = (negative.picture(), button_at_scales([100, 200]))
  expect find_one(screen, reference, -1) == :found(small_match(0, 0, -1))
  expect find_one(screen, reference, -0.999999) is :missing(:closest(near))
    and near.place == small_match(0, 0, -1)
}

test "the reference at a scale takes new scales, which count from its own size" {
  reference = button_at_scales([200])
  doubled = try reference.at_scale(200)
  expect find_one(button().magnified(3).picture(), doubled.with_scales([150])).text()
    == "found at (0, 0) at scale 150 with score 1.000000"
  expect doubled.with_scales([90]) succeeds
  expect doubled.with_scales([89]) fails :featureless(89)
}
