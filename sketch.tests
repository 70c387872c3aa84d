import math { pi }
import random { Rng }
import ./block { block_height, block_width, cover }
import ./cells { Cells }
import ./picture { Picture, Rect }
import ./reference { Reference }
import ./shortlist { least_ratio }
import ./sums { Corners }

// Boxes of random grays, with some noise on top.
fn boxes(edit rng: Rng, width: Size, height: Size) -> List<u8> {
  var grays = List.filled(width * height, u8(rng.below(256)))
  for _ in 0..rng.between(1, 12) {
    (left, top, gray) = (rng.below(width), rng.below(height), u8(rng.below(256)))
    right = rng.between(left, width)
    for y in top..rng.between(top, height) { grays[y * width + left..y * width + right].fill(gray) }
  }

  add_noise(edit rng, edit grays)
  grays
}

fn add_noise(edit rng: Rng, edit grays: [u8]) {
  reach = [0, 2, 20, 100][rng.below(4)]
  for edit gray in grays { gray = u8((rng.between(-reach, reach) + gray).clamp(0, 255)) }
}

test "no position scores more than its cell's rating allows" (seed: u64) {
  var rng = random.new(seed)
  (width, height) = (rng.between(8, 44), rng.between(8, 44))
  area = Rect { x: 0, y: 0, width: 9, height: 9 }
  var grays = boxes(edit rng, width + 8, height + 8)

  // The reference is a part of the screen, perhaps with a hole, before the screen changes a little.
  (left, top, hole) = (rng.below(9), rng.below(9), rng.below(2 * width * height))
  pixels = List.filled_by(width * height, at => {
    gray = grays[(top + at / width) * (width + 8) + left + at % width]
    [gray, gray, gray, if at == hole { 0 } else { 255 }]
  })

  reference = Reference.new(
    Picture.new(width, height, pixels.flat_map(pixel => pixel[..].list()))
  ) catch _ {
    return
  }

  add_noise(edit rng, edit grays)
  divisor = [u8(1), 2, 30][rng.below(3)]
  screen = Picture.new(width + 8, height + 8, grays.map(gray => gray / divisor), :gray)

  var cells = Cells.new()
  for sketch in reference.sketches {
    cells.load(screen, area, sketch)
    ratings = cells.rate(cover(area, sketch.cell), sketch, reference.moments.count)
    for at in 0..81 {
      score = reference.score_at(screen, at % 9, at / 9) else continue
      (column, row) = (at % 9 / sketch.cell, at / 9 / sketch.cell)
      rating = ratings[row / block_height][row % block_height * block_width + column]
      expect rating >= sketch.least_rating(F64(score.units) / 1e6 - 1e-6)
    }
  }
}

// A dark square in the middle of a light one.
fn framed(side: Size) -> Picture {
  grays = List.filled_by(side * side, at => {
    is_inside = [at % side, at / side].all(k => side / 4 <= k < side * 3 / 4)
    if is_inside { u8(20) } else { 240 }
  })

  Picture.new(side, side, grays, :gray)
}

test "a larger reference has coarser sketches" {
  (side, sizes) = each((6, [0][..0]), (8, [2][..]), (24, [4, 2][..]), (64, [8, 4, 2][..]))
  expect Reference.new(framed(side)).sketches.map(sketch => Int(sketch.cell)) == sizes
}

test "a sketch rules out a ramp" {
  reference = Reference.new(framed(64))
  screen = Picture.new(64, 64, List.filled_by(64 * 64, at => u8(at % 64)), :gray)
  area = Rect { x: 0, y: 0, width: 1, height: 1 }
  var cells = Cells.new()
  for sketch in reference.sketches {
    cells.load(screen, area, sketch)
    expect cells.rate(cover(area, sketch.cell), sketch, 64 * 64)[0][0] < sketch.least_rating(0.9)
  }
}

test "the widest angle leaves room for the worst that floats do to a faint window" {
  (pieces, ratio) = (each(0, 1, 8), each(0.5, 0.9, 0.999999))
  phase = Phase { share: each(0.8, 1.0), cosine: each(0.9, 1.0) }
  outline = Outline { pieces: List.filled(pieces, []) }
  sketch = Sketch { ..Reference.new(framed(8)).sketches[0], outline, phases: [phase] }

  // The faintest window has a squared deviation of 1 for each pixel, and this is counted with it.
  extra = outline.roughness() + sketch.padding()
  sine = ((1.0 - ratio * ratio / (1.0 + extra)) / phase.share).sqrt()
  widest = if sine < 1.0 { sine.asin() + phase.cosine.acos() } else { pi / 2.0 }

  // A rating's own steps round a few more times.
  expect sketch.least_cosine(ratio) <= max(widest.cos() * (1.0 - 16.0 * F64(F32.epsilon())), 0.0)
}

// Only a reference this large has more roughness than a step between two ratings.
test "a large, faint copy isn't ruled out" {
  set_time_limit(120s)
  side = 800
  gray_at = List.filled_by(side + 7, y => u8(if y < side / 6 { 252 } else { 255 }))
  grays = gray_at.flat_map(gray => List.filled(side, gray))
  screen = Picture.new(side, side + 7, grays, :gray)
  reference = Reference.new(
    screen.crop(Rect { x: 0, y: each(0, 7), width: side, height: side }) else panic("it's inside")
  )

  area = Rect { x: 0, y: 0, width: 1, height: 8 }
  sketch = reference.sketches[0]
  var cells = Cells.new()
  ratings = cells.rate_area(screen, area, cover(area, sketch.cell), reference, sketch)
  expect sketch.cell == 8 and ratings[0][0] >= sketch.least_rating(least_ratio(1))
}

// A cell's description is at most `fineness * middle_gray + 1` long, so this is the most that the
// total of a sketch's products can be.
fn largest_total(sketch: Sketch) -> F64 {
  weights = sketch.tall_taps.flat_map(tap => tap.weights[..].list())
    + sketch.short_taps.flat_map(tap => tap.weights[..].list())
  weights.sum(pair => F64(pair[0]).hypot(F64(pair[1]))) * F64(fineness * middle_gray + 1)
}

test "no screen can make a sketch's total wrap" {
  set_time_limit(120s)
  side = each(64, 128, 250)

  // Nearly every cell has the largest weight, if the commonest gray is black but has few pixels.
  grays =
    List.filled_by(side * side, at => if at < side * side / 20 { u8(0) } else { u8(255 - at % 31) })
  for picture in [framed(side), Picture.new(side, side, grays, :gray)] {
    sketches = Reference.new(picture).sketches
    expect not sketches.is_empty()
    for sketch in sketches { expect largest_total(sketch) <= F64(i32.max_value()) }
  }
}

fn first_rating(screen: Picture, reference: Reference, sketch: Sketch) -> F64 {
  area = Rect { x: 0, y: 0, width: 1, height: 1 }
  var cells = Cells.new()
  cells.load(screen, area, sketch)
  F64(cells.rate(cover(area, sketch.cell), sketch, reference.moments.count)[0][0])
}

// Empty pieces add nothing to a total, but give a small sketch the padding of a huge one.
test "padding lowers a faint window's rating by no more than the widest angle allows for" {
  faint = Picture.new(64, 64, List.filled_by(64 * 64, at => u8(at / 64 / 32 * 2)), :gray)
  reference = Reference.new(faint)
  finest = reference.sketches[reference.sketches.size - 1]
  pieces = finest.outline.pieces + List.filled(each(30, 300), List<Corners>())
  padded = Sketch { ..finest, outline: Outline { pieces } }

  // Each pixel's squared deviation is 1. A rating counts from 1, and is rounded down.
  least = (first_rating(faint, reference, finest) - 1.0) / (1.0 + padded.padding())
  expect least > 100.0 and first_rating(faint, reference, padded) >= least
}
