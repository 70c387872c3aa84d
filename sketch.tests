import random { Rng }
import ./block { block_height, block_width, cover }
import ./cells { Cells }
import ./picture { Picture, Rect }
import ./reference { Reference }

// Boxes of random grays, with some noise on top.
fn boxes(edit rng: Rng, width: Size, height: Size) -> List<u8> {
  var grays = List.filled(width * height, u8(rng.below(256)))
  for _ in 0..rng.between(1, 12) {
    (left, top, gray) = (rng.below(width), rng.below(height), u8(rng.below(256)))
    right = rng.between(left, width)
    for y in top..rng.between(top, height) { grays[y * width + left..y * width + right].fill(gray) }
  }

  add_noise(edit rng, edit grays)
  grays
}

fn add_noise(edit rng: Rng, edit grays: [u8]) {
  reach = [0, 2, 20, 100][rng.below(4)]
  for edit gray in grays { gray = u8((rng.between(-reach, reach) + gray).clamp(0, 255)) }
}

test "no position scores more than its cell's rating allows" (seed: u64) {
  var rng = random.new(seed)
  (width, height) = (rng.between(8, 44), rng.between(8, 44))
  area = Rect { x: 0, y: 0, width: 9, height: 9 }
  var grays = boxes(edit rng, width + 8, height + 8)

  // The reference is a part of the screen, perhaps with a hole, before the screen changes a little.
  (left, top, hole) = (rng.below(9), rng.below(9), rng.below(2 * width * height))
  pixels = List.filled_by(width * height, at => {
    gray = grays[(top + at / width) * (width + 8) + left + at % width]
    [gray, gray, gray, if at == hole { 0 } else { 255 }]
  })

  reference = Reference.new(
    Picture.new(width, height, pixels.flat_map(pixel => pixel[..].list()))
  ) catch _ {
    return
  }

  add_noise(edit rng, edit grays)
  divisor = [u8(1), 2, 30][rng.below(3)]
  screen = Picture.new(width + 8, height + 8, grays.map(gray => gray / divisor), :gray)

  var cells = Cells.new()
  for sketch in reference.sketches {
    cells.load(screen, area, sketch)
    ratings = cells.rate(cover(area, sketch.cell), sketch, reference.moments.count)
    for at in 0..81 {
      score = reference.score_at(screen, at % 9, at / 9) else continue
      (column, row) = (at % 9 / sketch.cell, at / 9 / sketch.cell)
      rating = ratings[row / block_height][row % block_height * block_width + column]
      expect rating >= sketch.least_rating(F64(score.units) / 1e6 - 1e-6)
    }
  }
}

// A dark square in the middle of a light one.
fn framed(side: Size) -> Picture {
  grays = List.filled_by(side * side, at => {
    is_inside = [at % side, at / side].all(k => side / 4 <= k < side * 3 / 4)
    if is_inside { u8(20) } else { 240 }
  })

  Picture.new(side, side, grays, :gray)
}

test "a larger reference has coarser sketches" {
  (side, sizes) = each((6, [0][..0]), (8, [2][..]), (24, [4, 2][..]), (64, [8, 4, 2][..]))
  expect Reference.new(framed(side)).sketches.map(sketch => Int(sketch.cell)) == sizes
}

test "a sketch rules out a ramp" {
  reference = Reference.new(framed(64))
  screen = Picture.new(64, 64, List.filled_by(64 * 64, at => u8(at % 64)), :gray)
  area = Rect { x: 0, y: 0, width: 1, height: 1 }
  var cells = Cells.new()
  for sketch in reference.sketches {
    cells.load(screen, area, sketch)
    expect cells.rate(cover(area, sketch.cell), sketch, 64 * 64)[0][0] < sketch.least_rating(0.9)
  }
}
