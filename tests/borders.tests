// References with a transparent border, which may hang off the screen.
import iconfind {
  Margin, Match, Matches, Miss, NearMiss, Outcome, Picture, Point, Rect, Reference, Score, find_all,
  find_one,
}
import random
import ./drawing { Canvas, button, worn_button }
import ./scenes { any_border, speckled, speckled_icon }

fn padded_button() -> Reference { Reference.new(button().bordered([4; 4]).picture()) }

test "twins in the screen's corners are rivals" {
  var screen = Canvas.new(20, 16, 255)
  for (x, y) in [(0, 0), (8, 6), (14, 11)] { screen.stamp(button(), x, y) }
  expect find_one(screen.picture(), padded_button()) is :ambiguous(all)
    and all.map(found => (Int(found.x), Int(found.y))) == [(-4, -4), (4, 2), (10, 7)]
    and all.map(found => found.center())
      == [Point { x: 3, y: 2 }, Point { x: 11, y: 8 }, Point { x: 17, y: 13 }]
}

test "a screen only has to hold the bounds" {
  (screen, padded) = (button().picture(), padded_button())
  expect find_one(screen, padded) is :found(only)
    and (Int(only.x), Int(only.y)) == (-4, -4)
    and only.bounds == Rect { x: 0, y: 0, width: 6, height: 5 }
  expect padded.score_at(screen, -4, -4) == 1
  expect padded.score_at(screen, -5, -4) is none and padded.score_at(screen, -4, -3) is none

  narrow = screen.crop(Rect { x: 0, y: 0, width: 5, height: 5 }) else panic("it's inside")
  expect find_one(narrow, padded) is :missing(:screen_too_small)
}

// The picture inside a border of clear pixels, which is this wide at the left, top, right and
// bottom.
fn with_clear_border(picture: Picture, border: [Size; 4]) -> Picture {
  width = border[0] + picture.width + border[2]
  var bytes = List.filled(4 * width * border[1], u8(0))
  for row in picture.bytes.chunks(4 * picture.width) {
    bytes.grow_by(4 * border[0], 0)
    bytes.extend(row)
    bytes.grow_by(4 * border[2], 0)
  }

  bytes.grow_by(4 * width * border[3], 0)
  Picture.new(width, border[1] + picture.height + border[3], bytes)
}

test "the closest miss may hang off the screen, and its difference has the whole border" {
  screen = worn_button().picture()
  expect find_one(screen, Reference.new(button().picture()), 0.99) is :missing(:closest(bare))
    and find_one(screen, padded_button(), 0.99) is :missing(:closest(near))
    and near.place.text() == "(-4, -4) with score 0.961591"
    and (near.difference.width, near.difference.height) == (14, 13)
    and near.difference.bytes == with_clear_border(bare.difference, [4; 4]).bytes
}

fn shifted(found: Match, border: [Size; 4]) -> Match {
  Match { ..found, x: found.x - border[0], y: found.y - border[1] }
}

fn shifted_miss(why: Miss, border: [Size; 4]) -> Miss {
  :closest(near) = why else return why
  :closest(NearMiss {
    place: shifted(near.place, border),
    difference: with_clear_border(near.difference, border),
  })
}

test "a transparent border only shifts x and y, and pads the difference" (seed: u64) {
  var rng = random.new(seed)
  icon = speckled_icon(edit rng, rng.between(1, 14), rng.between(1, 14), hole_chance: 1.0)
  border = any_border(edit rng)
  (inner, outer) = (icon.picture(), icon.bordered(border).picture())
  bare = Reference.new(inner) catch why {
    expect Reference.new(outer) fails other and other == why
    return
  }

  padded = Reference.new(outer)

  // Some screens are a pixel too small.
  room = (rng.between(-1, 20), rng.between(-1, 8))
  var canvas = speckled(edit rng, max(icon.width + room.0, 1), max(icon.height + room.1, 1))
  if room.0 >= 0 and room.1 >= 0 {
    for _ in 0..rng.below(3) {
      canvas.stamp(icon, rng.between(0, room.0), rng.between(0, room.1))
    }
  }

  screen = canvas.picture()
  for y in -icon.height..=screen.height {
    for x in -icon.width..=screen.width {
      expect padded.score_at(screen, x - border[0], y - border[1]) == bare.score_at(screen, x, y)
    }
  }

  min_scores: [Score; 3] = [0, 0.9, 1]
  margins: [Margin; 3] = [0, 0.02, 0.5]
  (min_score, margin) = (min_scores[rng.below(3)], margins[rng.below(3)])
  all: Matches = match find_all(screen, bare, min_score) {
    :found(matches) => :found(matches.map(found => shifted(found, border)))
    :missing(why) => :missing(shifted_miss(why, border))
  }

  one: Outcome = match find_one(screen, bare, min_score, margin) {
    :found(only) => :found(shifted(only, border))
    :ambiguous(rivals) => :ambiguous(rivals.map(found => shifted(found, border)))
    :missing(why) => :missing(shifted_miss(why, border))
  }

  expect find_all(screen, padded, min_score) == all
  expect find_one(screen, padded, min_score, margin) == one
}
