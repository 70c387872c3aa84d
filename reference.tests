import random
import ./tests/plain
import ./tests/scenes { any_border, speckled_icon }

fn row(grays: [u8]) -> Picture { Picture.new(grays.size, 1, grays, :gray) }

// Each pixel is a gray and an alpha.
fn with_alpha(width: Size, pixels: [(u8, u8)]) -> Picture {
  var bytes = List<u8>()
  for (gray, alpha) in pixels { bytes.extend([gray, gray, gray, alpha]) }
  Picture.new(width, pixels.size / width, bytes)
}

test "a reference of one gray is refused" (gray: u8, size: u8) {
  expect Reference.new(row(List.filled(Int(size) + 1, gray))) fails :flat
}

test "a reference needs a standard deviation of one gray level" {
  expect Reference.new(row([100, 101])) fails :flat
  expect Reference.new(row([100, 102])) succeeds
}

test "a lone speck is a feature until the ground outweighs it" {
  // A speck that's 10 levels off gives n pixels a variance of 100 (n - 1) / n^2.
  expect Reference.new(row(List.filled(97, u8(50)) + [60])) succeeds
  expect Reference.new(row(List.filled(98, u8(50)) + [60])) fails :flat
}

test "transparent pixels don't count as features" {
  expect Reference.new(with_alpha(3, [(9, 255), (200, 0), (9, 255)]), 1) fails :flat
  expect Reference.new(with_alpha(2, [(0, 0), (255, 0)]), 1) fails :transparent
}

test "a partly transparent pixel counts only if min_alpha allows it" {
  picture = with_alpha(2, [(0, 254), (255, 254)])
  expect Reference.new(picture) fails :transparent
  expect Reference.new(picture, min_alpha: 254) succeeds
}

test "the bounds leave out a transparent border" {
  clear = (u8(0), u8(0))
  picture = with_alpha(3, [clear, clear, clear, clear, (9, 255), clear, clear, clear, (90, 255)])
  expect Reference.new(picture).bounds == Rect { x: 1, y: 1, width: 2, height: 2 }
}

test "scores that were worked out by hand" {
  ramp = Reference.new(row([10, 20, 30]))
  expect ramp.score_at(row([10, 20, 30]), 0, 0) == 1
  expect ramp.score_at(row([0, 100, 170, 240]), 1, 0) == 1
  expect ramp.score_at(row([30, 20, 10]), 0, 0) == -1
  expect ramp.score_at(row([10, 50, 10]), 0, 0) == 0
  expect ramp.score_at(row([10, 30, 20]), 0, 0) == 0.5
  expect ramp.score_at(row([0, 0, 90]), 0, 0) == 0.866025  // Half the square root of 3.
}

test "a flat window, or one that's off the screen, has no score" {
  ramp = Reference.new(row([10, 20, 30]))
  expect ramp.score_at(row([7, 8, 9]), 0, 0) is none
  (x, y) = each((-1, 0), (1, 0), (0, -1), (0, 1), (Int.max_value(), Int.min_value()))
  expect ramp.score_at(row([10, 20, 30]), x, y) is none
}

test "a position that's far off the screen has no score, with a border too" {
  clear = (u8(0), u8(0))
  padded = Reference.new(with_alpha(3, [clear, clear, clear, clear, (9, 255), (90, 255)]))
  far = each(Int.max_value(), Int.min_value())
  expect padded.score_at(row([9, 90]), -1, -1) == 1
  expect padded.score_at(row([9, 90]), far, -1) is none
  expect padded.score_at(row([9, 90]), -1, far) is none
}

test "transparent pixels never affect a score" (hidden: u8, behind: u8, seen: [u8; 3]) {
  holed = Reference.new(with_alpha(4, [(10, 255), (hidden, 0), (90, 255), (30, 255)]), 1)
  solid = Reference.new(row([10, 90, 30]))
  score = holed.score_at(row([seen[0], behind, seen[1], seen[2]]), 0, 0)
  expect score == solid.score_at(row(seen), 0, 0)
}

test "brightness and contrast don't change a score" (seen: [u8; 4], lift: u8) {
  reference = Reference.new(row([10, 90, 30, 200]))
  dim = seen.map(gray => gray / 4)
  score = reference.score_at(row(dim), 0, 0) else return
  expect reference.score_at(row(dim.map(gray => gray * 2 + lift / 2)), 0, 0) == score
}

test "a refusal says why" {
  expect "{Featureless.transparent}".ends_with("no pixel's alpha reaches min_alpha")
  expect "{Featureless.flat}".ends_with("its visible pixels are all about equally bright")
}

// Two rows of these grays, where a T is transparent.
fn two_rows(grays: Str) -> Reference {
  pixels = grays.words()
    .map(word => if word.to_int() is some(gray) { (u8(gray), u8(255)) } else { (u8(0), u8(0)) })

  Reference.new(with_alpha(pixels.size, pixels + pixels))
}

// Each row of the whole reference, with its border.
fn rows_of(reference: Reference) -> List<Text> {
  box = reference.bounds
  var rows = List.filled(reference.height, List<Text>.filled(reference.width, "T"))
  for at, pixel in reference.grays {
    rows[box.y + at / box.width][box.x + at % box.width] = "{pixel else continue}"
  }

  rows.map(grays => grays.join(" "))
}

test "a resized pixel is the mean of the area that it covers" {
  (scale, count, grays) = each(
    (50, 1, "128 51"),
    (75, 1, "64 128 76"),
    (100, 2, "0 255 0 101"),
    (125, 2, "0 191 128 25 101"),
    (150, 3, "0 128 255 0 51 101"),
  )

  expect rows_of(try two_rows("0 255 0 101").resized(scale)) == List.filled(count, "{grays}")
}

test "a resized pixel is transparent if it covers any part of one that was" {
  expect rows_of(try two_rows("0 255 T 90").resized(150)) == List.filled(3, "0 128 255 T T 90")

  half = try two_rows("0 0 255 255 T 90").resized(50)
  expect rows_of(half) == ["0 255 T"] and half.bounds == Rect { x: 0, y: 0, width: 2, height: 1 }
}

test "a reference that can be resized is still refused if too few pixels are left" {
  (grays, scale) = each(("0 255 0 101", 50), ("0 255 0 101", 75), ("0 0 255 255 T 90", 50))
  expect two_rows(grays).with_scales([scale]) fails :featureless(named) and named == scale
}

test "resizing agrees with a plain version" (seed: u64, any_scale: Scale) {
  var rng = random.new(seed)
  scale = [any_scale, rng.between(25, 400), 25 * rng.between(1, 8)][rng.below(3)]
  var icon = speckled_icon(edit rng, rng.between(1, 12), rng.between(1, 12), hole_chance: 1.0)
  icon = icon.bordered(any_border(edit rng))
  reference = Reference.new(icon.picture()) catch _ { return }

  expected = plain.resized(icon, scale)
  if plain.is_featureless(expected) {
    expect reference.resized(scale) is none
    return
  }

  (actual, wanted) = (try reference.resized(scale), Reference.new(expected.picture()))
  expect rows_of(actual) == rows_of(wanted) and actual.bounds == wanted.bounds
  expect actual.moments == wanted.moments
}
