import random
import ./block { cover }
import ./tests/scenes { Scene, bar_under, noise }

// A dark screen or a light one, with a random amount of noise.
fn noisy(seed: u64, side: Size) -> Picture {
  var rng = random.new(seed)
  (reach, is_light) = ([2, 4, 256][rng.below(3)], rng.chance(0.5))
  grays = List.filled_by(side * side, _ => u8(rng.below(reach)))
  Picture.new(side, side, grays.map(gray => if is_light { 255 - gray } else { gray }), :gray)
}

// A sketch for each size of cell.
fn sketches() -> List<Sketch> {
  Reference.new(Picture.new(40, 40, List.filled_by(1600, at => u8(at % 40 * 6)), :gray)).sketches
}

// The sum and the sum of squares of a square's grays, counted from the middle one.
fn plain_totals(screen: Picture, x: Size, y: Size, side: Size) -> (Int, Int) {
  grays = List.filled_by(side * side, at => Int(screen.gray(x + at % side, y + at / side)) - 128)
  (grays.sum(), grays.sum(gray => gray * gray))
}

test "a cell's mean is exact, and its deviation is rounded up" (seed: u64) {
  screen = noisy(seed, 40)
  var cells = Cells.new()
  expect sketches().size == 3
  for sketch in sketches() {
    cells.load(screen, Rect { x: 0, y: 0, width: 1, height: 1 }, sketch)
    pixels = sketch.cell * sketch.cell
    for x in 0..5 {
      (sum, squares) = plain_totals(screen, x * sketch.cell, sketch.cell, sketch.cell)
      description = cells.descriptions.chunk(cells.width + x, 2)
      expect Int(description[0]) * pixels == sum * fineness

      deviation = F64(pixels * squares - sum * sum).sqrt() * F64(fineness) / F64(pixels)
      expect -1e-6 * deviation <= F64(description[1]) - deviation < 1.0
    }
  }
}

test "rough totals are within their roughness" (seed: u64) {
  screen = noisy(seed, 40)
  var cells = Cells.new()
  for sketch in sketches() {
    cells.load(screen, Rect { x: 0, y: 0, width: 1, height: 1 }, sketch)
    side = 40 - sketch.cell
    (sum, squares) = plain_totals(screen, sketch.cell, sketch.cell, side)
    (sums, deviations) = cells.sums.measure_roughly(sketch.outline, side * side, 0, 0)
    exact = F64(squares) - F64(sum * sum) / F64(side * side)
    expect F64(sums[0][0]) == F64(sum)
    expect (F64(deviations[0][0]) - exact).abs()
      <= sketch.outline.roughness() * F64(side * side) + 1e-7 * exact
  }
}

// This is `ratings_are_right`, which the scan's proof takes for granted.
test "a cell's rating allows each of its scores, wherever it is in an area" (seed: u64) {
  set_time_limit(120s)
  var rng = random.new(seed)
  scene = Scene.new(edit rng, (8, 44), (140, 36))
  Scene { screen, reference, area, .. } = scene
  sample = scene.sample(edit rng, 12)
  var cells = Cells.new()
  for sketch in reference.sketches {
    cells.load(noise(edit rng), Rect { ..area, x: 0, y: 0 }, sketch)
    side = sketch.cell

    // A block may start at any cell of the area, as long as it stays in what's loaded.
    blocks = sample.map(((x, y, _)) => {
      last_x = area.width.round_up(16 * side) - 16 * side
      last_y = area.height.round_up(4 * side) - 4 * side
      Block {
        x: area.x + (((x - area.x) / side - rng.below(16)) * side).clamp(0, last_x),
        y: area.y + (((y - area.y) / side - rng.below(4)) * side).clamp(0, last_y),
        lanes: u64.max_value(),
      }
    })

    ratings = cells.rate_area(screen, area, blocks, reference, sketch)
    for number, (x, y, score) in sample {
      lane = (y - blocks[number].y) / side * 16 + (x - blocks[number].x) / side
      expect ratings[number][lane] >= sketch.least_rating(least_ratio(bar_under(edit rng, score)))
    }
  }
}

test "a scaled product is never under the exact one" (seed: u64) {
  var rng = random.new(seed)
  Scene { screen, reference, area, .. } = Scene.new(edit rng, (8, 44), (1, 1))
  var cells = Cells.new()
  for sketch in reference.sketches {
    cells.load(screen, area, sketch)
    pixels = sketch.count * sketch.cell * sketch.cell
    (sums, _) = cells.sums.measure_roughly(sketch.outline, pixels, 0, 0)
    for k, product in cells.multiply(sketch, 0, 0)[0] {
      centered = F64(product) / F64(fineness) - sketch.weight_sum * F64(sums[0][k]) / F64(pixels)
      expect F64(Multipliers.new(sketch).highest(product, sums[0][k]))
        >= centered * F64(sketch.cell) / sketch.length
    }
  }
}

test "the padding is more than a rough total can lack" {
  for sketch in sketches() { expect sketch.padding() > sketch.outline.roughness() }
}
