import random

// The tables of a block whose rows all have these 16 grays.
fn tables_of(grays: [u8]) -> Sums {
  var sums = Sums.new()
  sums.start(16, block_height, 1)
  for y in 0..block_height {
    sums.add_row(y, 1, _ => {
      var values = [i32(0); block_width], squares = [i32(0); block_width]
      for k, gray in grays {
        values[k] = i32(gray) - middle_gray
        squares[k] = values[k] * values[k]
      }

      (values, squares)
    })
  }

  sums
}

// Adding the same total again and again rounds the same way, which real screens seldom do.
test "roughness covers a window of many pieces" (seed: u64) {
  var rng = random.new(seed)
  grays = List.filled_by(16, _ => u8(rng.below(4)))
  piece = Outline.new(16, 1, 1, (_, _) => true).pieces[0]
  outline = Outline { pieces: List.filled(1000, piece) }
  (_, deviations) = tables_of(grays).measure_roughly(outline, 16_000, 0, 0)

  mean = F64(grays.sum(gray => Int(gray))) / 16.0
  exact = 1000.0 * grays.sum(gray => (F64(gray) - mean).powi(2))
  expect (F64(deviations[0][0]) - exact).abs() <= outline.roughness() * 16_000.0
}

// Tables of one gray, but for the last pixel.
fn tables_with_speck(width: Size, height: Size, ground: u8, speck: u8) -> Sums {
  var sums = Sums.new()
  sums.start(width, height, 1)
  for y in 0..height {
    sums.add_row(y, width / block_width, number => {
      var values = [i32(ground) - middle_gray; block_width]
      if y == height - 1 and number == width / block_width - 1 {
        values[block_width - 1] = i32(speck) - middle_gray
      }

      var squares = [i32(0); block_width]
      for k, value in values { squares[k] = value * value }
      (values, squares)
    })
  }

  sums
}

test "a box of any size is called flat exactly when it deviates too little for a window" {
  set_time_limit(120s)
  (width, height) = each((32, 8), (512, 256), (512, 259), (640, 450))
  (ground, speck) = each((u8(0), u8(10)), (u8(255), u8(245)))
  sums = tables_with_speck(width, height, ground, speck)

  // The speck's squared deviations add up to a little under 100.
  with_speck = Rect { x: 1, y: 1, width: width - 1, height: height - 1 }
  expect sums.is_flat_within(with_speck, 100) and not sums.is_flat_within(with_speck, 99)
  expect sums.is_flat_within(Rect { ..with_speck, x: 0 }, 1)
  expect sums.is_flat_within(Rect { ..with_speck, y: 0 }, 1)
}
