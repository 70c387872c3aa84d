import random

// The tables of a block whose rows all have these 16 grays.
fn tables_of(grays: [u8]) -> Sums {
  var sums = Sums.new()
  sums.start(16, block_height, 1)
  for y in 0..block_height {
    sums.add_row(y, 1, _ => {
      var values = [i32(0); block_width], squares = [i32(0); block_width]
      for k, gray in grays {
        values[k] = i32(gray) - middle_gray
        squares[k] = values[k] * values[k]
      }

      (values, squares)
    })
  }

  sums
}

// Adding the same total again and again rounds the same way, which real screens seldom do.
test "roughness covers a window of many pieces" (seed: u64) {
  var rng = random.new(seed)
  grays = List.filled_by(16, _ => u8(rng.below(4)))
  piece = Outline.new(16, 1, 1, (_, _) => true).pieces[0]
  outline = Outline { pieces: List.filled(1000, piece) }
  (_, deviations) = tables_of(grays).measure_roughly(outline, 16_000, 0, 0)

  mean = F64(grays.sum(gray => Int(gray))) / 16.0
  exact = 1000.0 * grays.sum(gray => (F64(gray) - mean).powi(2))
  expect (F64(deviations[0][0]) - exact).abs() <= outline.roughness() * 16_000.0
}
