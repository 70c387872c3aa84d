// Searches in one part of the screen.
import iconfind { Match, Outcome, Picture, Point, Rect, Reference, Score, find_all, find_one }
import random
import ./drawing { Canvas, button, drawn, worn_button }
import ./plain
import ./scenes { any_border, any_region, speckled, speckled_icon }

const too_small = "no match: the searched area is smaller than the reference"

fn box(x: Size, y: Size, width: Size, height: Size) -> Rect { Rect { x, y, width, height } }

// The button is on each of three rows.
fn three_rows() -> Picture {
  var screen = Canvas.new(30, 20, 255)
  for y in [1, 7, 13] { screen.stamp(button(), 20, y) }
  screen.picture()
}

fn button_at(x: Size, y: Size) -> Match { Match { x, y, bounds: box(x, y, 6, 5), score: 1 } }

// Both searches have to agree on a lone match, on a list of ties or on a miss.
fn search_rows(region: Rect?) -> Outcome {
  reference = Reference.new(button().picture())
  outcome = find_one(three_rows(), reference, region: region)
  expect find_all(three_rows(), reference, region: region) == match outcome {
    :found(only) => :found([only])
    :ambiguous(all) => :found(all)
    :missing(why) => :missing(why)
  }

  outcome
}

test "a region picks one row of a table, and the answer is in the screen's pixels" {
  expect search_rows(none) == :ambiguous([button_at(20, 1), button_at(20, 7), button_at(20, 13)])
  expect search_rows(box(0, 6, 30, 7)) is :found(only)
    and only == button_at(20, 7)
    and only.center() == Point { x: 23, y: 9 }
  expect search_rows(box(0, 6, 30, 14)) == :ambiguous([button_at(20, 7), button_at(20, 13)])
}

test "the README's example" {
  icon = Reference.new(Picture.new(2, 2, [0, 255, 255, 0], :gray))
  row = [u8(60), 60, 20, 90, 60, 60, 90, 20]
  screen = Picture.new(4, 4, concat([row, row]), :gray)
  expect find_one(screen, icon).text()
    == "ambiguous: (2, 0) with score 1.000000, or (2, 2) with score 1.000000"
  expect find_one(screen, icon, region: box(0, 2, 4, 2)) is :found(only)
    and only.center() == Point { x: 3, y: 3 }
}

test "the reference may touch the region's edges, but not cross them" {
  expect search_rows(box(20, 7, 6, 5)) == :found(button_at(20, 7))
  expect search_rows(box(21, 7, 6, 5)).text()
    == "no match: the closest miss is (21, 7) with score 0.114531"
  expect search_rows(each(box(20, 7, 5, 5), box(20, 7, 6, 4), box(20, 7, 0, 0))).text() == too_small
}

test "only the part of a region that's on the screen counts" {
  expect search_rows(box(18, 12, 1000, 1000)) == :found(button_at(20, 13))
  expect search_rows(each(box(25, 0, 10, 10), box(30, 0, 10, 10), box(0, 16, 10, 10))).text()
    == too_small
}

test "a region may be as large or as far away as a box can be" {
  most = Size.largest()
  expect search_rows(box(0, 0, most, most)) == search_rows(none)
  expect search_rows(box(18, 12, most, most)) == :found(button_at(20, 13))
  expect search_rows(box(most, most, most, most)).text() == too_small
}

test "a flat region is blank, whatever is around it" {
  expect search_rows(box(0, 0, 10, 10)).text() == "no match: the searched area is blank"
}

test "a better copy outside the region is neither the match nor the closest miss" {
  var canvas = Canvas.new(30, 20, 255)
  canvas.stamp(button(), 2, 2)
  canvas.stamp(worn_button(), 14, 6)
  (screen, reference) = (canvas.picture(), Reference.new(button().picture()))
  expect find_one(screen, reference) == :found(button_at(2, 2))

  (region, place) = (box(10, 4, 15, 10), Match { ..button_at(14, 6), score: 0.961591 })
  expect find_one(screen, reference, region: region) == :found(place)
  expect find_one(screen, reference, 0.99, region: region) is :missing(:closest(near))
    and near.place == place
    and find_one(worn_button().picture(), reference, 0.99) is :missing(:closest(alone))
    and near.difference == alone.difference
}

test "no hit is merged into a position outside the region" {
  ramp = Reference.new(drawn(["0246"]).picture())
  screen = Picture.new(6, 1, [0, 50, 100, 150, 200, 250], :gray)
  expect find_all(screen, ramp) is :found(all)
    and all.map(found => (Int(found.x), Int(found.y))) == [(0, 0), (2, 0)]
  expect find_all(screen, ramp, region: box(1, 0, 5, 1))
    == :found([Match { x: 1, y: 0, bounds: box(1, 0, 4, 1), score: 1 }])
}

test "each scale is tried where it fits in the region" {
  var canvas = Canvas.new(30, 20, 255)
  canvas.stamp(button(), 2, 2)
  canvas.stamp(plain.resized(button(), 200), 14, 6)
  (screen, reference) =
    (canvas.picture(), Reference.new(button().picture()).with_scales([100, 200]))
  expect find_one(screen, reference) is :ambiguous(_)
  expect find_one(screen, reference, region: box(10, 3, 20, 17)) is :found(large)
    and large == Match { x: 14, y: 6, bounds: box(14, 6, 12, 10), score: 1, scale: 200 }
    and large.center() == Point { x: 20, y: 11 }
  expect find_one(screen, reference, region: box(1, 1, 9, 8)) == :found(button_at(2, 2))
}

test "a transparent border may hang out of the region, so a match is found again in its bounds" {
  padded = Reference.new(button().bordered([4; 4]).picture())
  :found(all) = find_all(three_rows(), padded) else panic("the button is there")
  expect all.size == 3
  for one in all {
    expect find_one(three_rows(), padded, region: one.bounds) == :found(one)
  }
}

test "a dialog is found without its message, but the message isn't found in its bounds" {
  var message = Canvas.new(8, 4, 250), bare = Canvas.new(60, 30, 250)
  for x in 0..8 by 2 { message.stamp(Canvas.new(1, 4, 0), x, 0) }
  bare.stamp(Canvas.new(60, 8, 0), 0, 0)
  var dialog = copy bare
  dialog.stamp(message, 4, 14)

  has_message = each(false, true)
  var canvas = Canvas.new(80, 50, 128)
  canvas.stamp(if has_message { dialog } else { bare }, 10, 10)
  screen = canvas.picture()
  :found(place) = find_one(screen, Reference.new(dialog.picture())) else panic("it's there")
  inside = find_one(screen, Reference.new(message.picture()), region: place.bounds)
  if has_message {
    expect inside.text() == "found at (14, 24) with score 1.000000"
  } else {
    expect place.text() == "(10, 10) with score 0.977759" and inside is :missing(_)
  }
}

test "repainting the screen outside the region changes no answer" (seed: u64) {
  var rng = random.new(seed)
  icon = speckled_icon(edit rng, rng.between(2, 14), rng.between(2, 14), hole_chance: 0.5)
  cut = icon.bordered(any_border(edit rng)).picture()
  reference = Reference.new(cut).with_scales([100, 150]) catch _ { return }

  var screen = speckled(edit rng, rng.between(20, 70), rng.between(20, 40))
  var repainted = speckled(edit rng, screen.width, screen.height)
  for _ in 0..rng.below(5) {
    (x, y) = (rng.below(screen.width - icon.width), rng.below(screen.height - icon.height))
    if rng.chance(0.5) { screen.stamp(icon, x, y) } else { repainted.stamp(icon, x, y) }
  }

  region = any_region(edit rng, screen)
  for at, pixel in screen.pixels {
    if plain.is_in(region, at % screen.width, at / screen.width) { repainted.pixels[at] = pixel }
  }

  min_scores: [Score; 3] = [0, 0.9, 1]
  (a, b, min_score) = (screen.picture(), repainted.picture(), min_scores[rng.below(3)])
  expect find_all(a, reference, min_score, region) == find_all(b, reference, min_score, region)
  expect find_one(a, reference, min_score, region: region)
    == find_one(b, reference, min_score, region: region)
}
