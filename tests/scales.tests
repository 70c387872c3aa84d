// References that are looked for at several scales.
import iconfind { BadScales, Match, Picture, Point, Rect, Reference, find_all, find_one }
import ./drawing { Canvas, button, worn_button }
import ./plain

fn at_scales(icon: Canvas, scales: [Int]) -> Reference {
  Reference.new(icon.picture()).with_scales(scales)
}

fn checkers() -> Canvas {
  Canvas { width: 2, height: 2, pixels: [(0, 255), (255, 255), (255, 255), (0, 255)] }
}

// A square outline of 8 by 8, in the middle of 16 by 16.
fn box() -> Canvas {
  var canvas = Canvas.new(16, 16, 255)
  canvas.stamp(Canvas.new(8, 8, 0), 4, 4)
  canvas.stamp(Canvas.new(6, 6, 255), 5, 5)
  canvas
}

// Black on the left, and white on the right.
fn halves(width: Size, height: Size) -> Canvas {
  var canvas = Canvas.new(width, height, 255)
  canvas.stamp(Canvas.new(width / 2, height, 0), 0, 0)
  canvas
}

test "a button is found at twice its size, and neighboring scales aren't its rivals" {
  var canvas = Canvas.new(30, 20, 255)
  canvas.stamp(button().magnified(2), 4, 3)
  screen = canvas.picture()
  expect find_one(screen, Reference.new(button().picture())).text()
    == "no match: the closest miss is (9, 4) with score 0.636070"

  bounds = Rect { x: 4, y: 3, width: 12, height: 10 }
  large = Match { x: 4, y: 3, bounds, score: 1, scale: 200 }
  expect find_one(screen, at_scales(button(), [100, 125, 150, 200])) == :found(large)
  expect large.center() == Point { x: 10, y: 8 }

  neighbors = at_scales(button(), [195, 200, 205])
  expect find_one(screen, neighbors) == :found(large)
  expect find_all(screen, neighbors) == :found([large])
}

test "a transparent border is resized too, and only shifts the corner" {
  screen = plain.resized(button(), 150).picture()
  (border, corner, size) = each((3, -4, (17, 15)), (0, 0, (9, 7)))
  reference = at_scales(button().bordered([border; 4]), [100, 150, 200])
  bounds = Rect { x: 0, y: 0, width: 9, height: 7 }
  expect (screen.width, screen.height) == (9, 7)
  expect find_one(screen, reference)
    == :found(Match { x: corner, y: corner, bounds, score: 1, scale: 150 })

  sized = try reference.at_scale(150)
  expect (Int(sized.width), Int(sized.height)) == size
  expect sized.score_at(screen, corner, corner) == 1
}

test "a small copy and a large one are rivals, in whatever order the scales are listed" {
  var canvas = Canvas.new(30, 20, 255)
  canvas.stamp(button(), 2, 2)
  canvas.stamp(button().magnified(2), 14, 6)
  screen = canvas.picture()
  expect find_one(screen, at_scales(button(), [100])).text()
    == "found at (2, 2) with score 1.000000"

  scales: List<Int> = each([100, 200], [200, 100, 100])
  expect find_one(screen, at_scales(button(), scales)).text()
    == "ambiguous: (14, 6) at scale 200 with score 1.000000, or (2, 2) with score 1.000000"
}

test "a tie in one place goes to the larger scale" {
  screen = checkers().magnified(2).picture()
  expect find_one(screen, at_scales(checkers(), [100])).text()
    == "found at (1, 1) with score 1.000000"
  expect find_one(screen, at_scales(checkers(), [100, 200])).text()
    == "found at (0, 0) at scale 200 with score 1.000000"
}

test "the hits of all scales are merged together" {
  edge = Picture.new(2, 3, [0, 255, 0, 255, 0, 255], :gray)
  reference = Reference.new(edge).with_scales([100, 200])
  screen = Picture.new(4, 6, List.filled_by(24, at => u8(at % 4 / 2 * 255)), :gray)
  :found(all) = find_all(screen, reference) else panic("expected matches")
  expect all.map(found => (found.x, found.y, Int(found.scale)))
    == [(0, 0, 200), (1, 0, 100), (1, 3, 100)]
  expect all.all(found => found.score == 1)
  expect find_one(screen, reference) == :ambiguous(all)
}

test "the closest miss is of any scale, with that scale's difference" {
  screen = worn_button().magnified(2).picture()
  expect find_one(screen, at_scales(button(), [100, 200, 300]), 0.99) is :missing(:closest(near))
    and find_one(screen, Reference.new(button().magnified(2).picture()), 0.99)
      is :missing(:closest(large))
    and near.place.text() == "(0, 0) at scale 200 with score 0.961591"
    and (near.difference.width, near.difference.height) == (12, 10)
    and near.difference.bytes == large.difference.bytes
}

test "a screen is only too small if no scale fits" {
  screen = worn_button().magnified(2).picture()
  expect find_one(screen, at_scales(button(), [300, 400]), 0.99) is :missing(:screen_too_small)

  blank = Canvas.new(12, 10, 255).picture()
  expect find_one(blank, at_scales(button(), [200, 300]), 0.99) is :missing(:blank_screen)
}

test "a list is refused for its smallest scale that's at fault" {
  small = Reference.new(checkers().picture())
  expect small.with_scales([]) fails :empty
  expect small.with_scales([24]) fails :out_of_range(24)
  expect small.with_scales([401]) fails :out_of_range(401)
  expect small.with_scales([401, 50, -7, 24]) fails :out_of_range(-7)
  expect small.with_scales([100, 50]) fails :featureless(50)
  expect small.with_scales([100, 50, 25]) fails :featureless(25)
  expect small.with_scales([400]) succeeds
  expect at_scales(button(), [50]) fails :featureless(50)
}

test "a box isn't found at a full stop" {
  var screen = Canvas.new(40, 30, 255)
  screen.stamp(Canvas.new(2, 2, 0), 20, 10)
  expect at_scales(box(), [25, 100]) fails :featureless(25)
  expect find_one(screen.picture(), at_scales(box(), [100])).text()
    == "no match: the closest miss is (10, 0) with score 0.258599"
}

test "a square can be shrunk to 9 by 9, and no further" {
  expect (try at_scales(box(), [57]).at_scale(57)).bounds
    == Rect { x: 0, y: 0, width: 9, height: 9 }
  expect at_scales(box(), [56]) fails :featureless(56)
  expect at_scales(box(), [100, 50, 40]) fails :featureless(40)
  expect at_scales(box(), [50, 401]) fails :out_of_range(401)
}

test "only visible pixels count toward the 81 that shrinking has to leave" {
  border: [Size; 4] = each([0; 4], [10; 4])
  var icon = halves(18, 18)
  expect at_scales(icon.bordered(border), [50]) succeeds

  icon.pixels[4 * 18 + 4].1 = 0
  expect at_scales(icon.bordered(border), [50]) fails :featureless(50)
}

test "the 81 pixels may be in one row" {
  expect at_scales(halves(162, 2), [50]) succeeds
  expect at_scales(halves(160, 2), [50]) fails :featureless(50)
}

test "a reference that isn't shrunk may have any number of pixels" {
  expect at_scales(halves(6, 5), [99]) fails :featureless(99)
  expect at_scales(halves(6, 5), [100, 101]) succeeds
}

test "a refusal of scales says why" {
  expect "{BadScales.empty}" == "the list of scales is empty"
  expect "{BadScales.out_of_range(24)}" == "the scale 24 isn't from 25 to 400"
  expect "{BadScales.featureless(50)}" == "the reference is featureless at scale 50"
}

test "a reference only has the scales that it was last given" {
  bare = Reference.new(button().picture())
  expect (try bare.at_scale(100)).width == 6 and bare.at_scale(200) is none

  large = bare.with_scales([150]).with_scales([200])
  expect large.width == 6 and (try large.at_scale(200)).width == 12
  expect large.at_scale(each(100, 150, 0, Int.max_value())) is none
  expect find_one(button().picture(), large) is :missing(:screen_too_small)
}

test "the reference at a scale is searched for like any other" {
  reference = at_scales(button(), [100, 200])
  screen = button().magnified(2).picture()
  expect find_one(screen, try reference.at_scale(200)).text()
    == "found at (0, 0) with score 1.000000"
  expect find_one(screen, try reference.at_scale(100)) is :missing(_)
}

test "a dim copy that fills the screen is found at the largest of five scales" {
  icon = at_scales(checkers(), [100, 125, 150, 175, 200])
  (upper, lower) = ([u8(20), 20, 90, 90], [u8(90), 90, 20, 20])
  screen = Picture.new(4, 4, concat([upper, upper, lower, lower]), :gray)
  expect find_one(screen, icon).text() == "found at (0, 0) at scale 200 with score 1.000000"
}
