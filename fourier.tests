import random

test "the correlations are within the bound of their exact sums" (seed: u64) {
  var rng = random.new(seed)
  shape = Shape { width: 16 << rng.below(4), height: 32 << rng.below(4) }
  (width, height) = (rng.between(1, 16), rng.between(1, 20))
  pattern = List.filled_by(width * height, _ => rng.between(-255, 255))
  given = rng.between(width, shape.width).round_up(side)
  low = [-128, 120][rng.below(2)]
  numbers = List.filled_by(given * shape.height, _ => rng.between(low, 127))

  spectrum = Spectrum.new(shape, pattern.map(weight => F32(weight)), width)
  var grid = Grid.new()
  columns = given - width + 1
  grid.correlate(spectrum, given, columns, (x, y) => lanes(k => F32(numbers[y * given + x + k])))

  lengths = (F64(pattern.sum(n => n * n)) * F64(numbers.sum(n => n * n))).sqrt()
  for _ in 0..50 {
    (x, y) = (rng.below(columns), rng.between(0, shape.height - height))
    var exact = 0
    for at, weight in pattern {
      exact += weight * numbers[(y + at / width) * given + x + at % width]
    }

    // Real errors mostly cancel, so they stay far under the bound.
    result = grid.results(x / side * side, y)[x % side]
    expect (F64(result) - F64(exact)).abs() <= shape.error() * lengths / 20.0
  }
}
