import iconfind { Margin, Picture, Point, Reference, Score, find_one }
import ./drawing { Canvas, badge, drawn, worn_badge }

const worn_score: Score = 0.994935  // From statistics.correlation in Python.

// Looks for the badge on a screen that has these icons side by side.
fn search(icons: [Canvas], min_score: Score = 0.9, margin: Margin = 0.02) -> Text {
  var screen = Canvas.new(20, 9, 140)
  for at, icon in icons { screen.stamp(icon, 1 + 5 * at, 2) }
  "{find_one(screen.picture(), Reference.new(badge().picture()), min_score, margin)}"
}

test "an icon that's there once is found" {
  expect search([badge()]) == "found at (1, 2) with score 1.000000"
}

test "twins are ambiguous, even if they touch and there's no margin" {
  expect search([badge(), badge()], margin: 0)
    == "ambiguous: (1, 2) with score 1.000000, or (6, 2) with score 1.000000"
}

test "a rival counts up to exactly the margin" {
  icons = [worn_badge(), badge()]
  expect search(icons, margin: 1 - worn_score)
    == "ambiguous: (6, 2) with score 1.000000, or (1, 2) with score {worn_score}"
  expect search(icons, margin: 0.999999 - worn_score) == "found at (6, 2) with score 1.000000"
}

test "a rival counts even if it's under the minimum score" {
  expect search([worn_badge(), badge()], min_score: 1).starts_with("ambiguous")
}

test "twins that are both under the minimum score are a miss" {
  expect search([worn_badge(), worn_badge()], min_score: 0.999)
    == "no match: the closest miss is (1, 2) with score {worn_score}"
}

test "a score that equals the minimum is enough" {
  expect search([worn_badge()], min_score: worn_score).starts_with("found")
}

test "a match isn't its own rival when it's shifted by a pixel" {
  edge = drawn(["0099", "0099", "0099"])
  screen = drawn(["0099", "0099", "0099", "0099"])
  expect find_one(screen.picture(), Reference.new(edge.picture())) is :found(place) and place.y == 0
}

test "a piece of a line is its own rival if the line goes on for half its length more" {
  edge = drawn(["0099", "0099", "0099"])
  screen = drawn(["0099", "0099", "0099", "0099", "0099"])
  expect find_one(screen.picture(), Reference.new(edge.picture())).text()
    == "ambiguous: (0, 0) with score 1.000000, or (0, 2) with score 1.000000"
}

test "an icon at the screen's edge is found, with its transparent border or without" {
  padded = drawn(["....", ".09.", ".95.", "...."]).picture()
  screen = drawn(["0955", "9555", "5555", "5555"]).picture()
  expect "{find_one(screen, Reference.new(padded))}" == "found at (-1, -1) with score 1.000000"

  cropped = padded.crop(Reference.new(padded).bounds) else panic("the bounds are inside")
  expect "{find_one(screen, Reference.new(cropped))}" == "found at (0, 0) with score 1.000000"
}

test "the widest margin and the lowest minimum are accepted" {
  expect search([badge(), badge()], -1, 2).starts_with("ambiguous")
  expect search([], -1, 2) == "no match: the searched area is blank"
}

test "the defaults are those in the README" {
  expect iconfind.default_min_score == 0.9 and iconfind.default_margin == 0.02
}

test "a red button finds a green one" {
  red = Picture.new(3, 1, [200, 0, 0, 0, 0, 0, 200, 0, 0], :rgb)
  green = Picture.new(3, 1, [0, 200, 0, 0, 0, 0, 0, 200, 0], :rgb)
  expect find_one(green, Reference.new(red)).text() == "found at (0, 0) with score 1.000000"
}

test "a faint stroke is flat on a dimmed screen" {
  grays = List.filled_by(16, at => if at == 5 { u8(245) } else { 255 })
  faint = Picture.new(4, 4, grays, :gray)
  dimmed = Picture.new(4, 4, grays.map(gray => u8(Int(gray) * 3 / 10)), :gray)
  expect find_one(faint, Reference.new(faint)) is :found(_)
  expect find_one(dimmed, Reference.new(faint)) is :missing(:blank_screen)
}

test "a ring's center is in its hole" {
  ring = drawn(["090", "9.9", "090"]).picture()
  expect find_one(ring, Reference.new(ring)) is :found(place)
    and place.center() == Point { x: 1, y: 1 }
}
