import random
import ./reference { Reference }

// A dark screen or a light one, with a random amount of noise.
fn noisy(seed: u64, side: Size) -> Picture {
  var rng = random.new(seed)
  (reach, is_light) = ([2, 4, 256][rng.below(3)], rng.chance(0.5))
  grays = List.filled_by(side * side, _ => u8(rng.below(reach)))
  Picture.new(side, side, grays.map(gray => if is_light { 255 - gray } else { gray }), :gray)
}

// A sketch for each size of cell.
fn sketches() -> List<Sketch> {
  Reference.new(Picture.new(40, 40, List.filled_by(1600, at => u8(at % 40 * 6)), :gray)).sketches
}

// The sum and the sum of squares of a square's grays, counted from the middle one.
fn plain_totals(screen: Picture, x: Size, y: Size, side: Size) -> (Int, Int) {
  grays = List.filled_by(side * side, at => Int(screen.gray(x + at % side, y + at / side)) - 128)
  (grays.sum(), grays.sum(gray => gray * gray))
}

test "a cell's mean is exact, and its deviation is rounded up" (seed: u64) {
  screen = noisy(seed, 40)
  var cells = Cells.new()
  expect sketches().size == 3
  for sketch in sketches() {
    cells.load(screen, Rect { x: 0, y: 0, width: 1, height: 1 }, sketch)
    pixels = sketch.cell * sketch.cell
    for x in 0..5 {
      (sum, squares) = plain_totals(screen, x * sketch.cell, sketch.cell, sketch.cell)
      description = cells.descriptions.chunk(cells.width + x, 2)
      expect Int(description[0]) * pixels == sum * fineness

      deviation = F64(pixels * squares - sum * sum).sqrt() * F64(fineness) / F64(pixels)
      expect -1e-6 * deviation <= F64(description[1]) - deviation < 1.0
    }
  }
}

test "rough totals are within their roughness" (seed: u64) {
  screen = noisy(seed, 40)
  var cells = Cells.new()
  for sketch in sketches() {
    cells.load(screen, Rect { x: 0, y: 0, width: 1, height: 1 }, sketch)
    side = 40 - sketch.cell
    (sum, squares) = plain_totals(screen, sketch.cell, sketch.cell, side)
    (sums, deviations) = cells.sums.measure_roughly(sketch.outline, side * side, 0, 0)
    exact = F64(squares) - F64(sum * sum) / F64(side * side)
    expect F64(sums[0][0]) == F64(sum)
    expect (F64(deviations[0][0]) - exact).abs()
      <= sketch.outline.roughness() * F64(side * side) + 1e-7 * exact
  }
}
