// The score is the correlation between the reference's grays and the screen's, which is known as
// zero-mean normalized cross-correlation. It's made from sums of whole numbers, so the order in
// which a scan adds them up can't change it.

// Exact, so that a tie is a tie, and 0.98 is within 0.02 of 1.
pub type Millionths = Decimal(6)

// 1 is the same pattern, at any brightness and contrast. 0 is an unrelated one, and -1 is its
// negative.
pub type Score = Millionths where -1 <= it <= 1

// A distance between two scores.
pub type Margin = Millionths where 0 <= it <= 2

// Any two scores are within this of each other.
internal const widest_margin: Margin = 2

// Totals over a set of grays.
internal data Moments { count: Int = 0, sum: Int = 0, squares: Int = 0 }

internal fn Moments.add(edit self, gray: Int) {
  @count += 1
  @sum += gray
  @squares += gray * gray
}

// The variance times the square of the count, which is a whole number.
internal fn Moments.variation(self) -> i128 { i128(@count) * @squares - i128(@sum) * @sum }

// Says whether the standard deviation is under one gray level. A correlation ignores contrast, so
// without this it would find patterns in rounding noise.
internal fn Moments.is_flat(self) -> Bool { @count == 0 or @variation() < i128(@count) * @count }

// Scores a window of the screen against the reference, unless it's flat. `products` is the sum of
// each of the window's grays times the reference's.
internal fn correlation(reference: Moments, window: Moments, products: Int) -> Score? {
  require window.count == reference.count

  if window.is_flat() { return none }
  covariation = i128(window.count) * products - i128(reference.sum) * window.sum
  ratio = F64(covariation) / (F64(reference.variation()) * F64(window.variation())).sqrt()
  millionths = (ratio * 1e6).round().to_int(-1_000_000, 1_000_000)
    else panic("a correlation is between -1 and 1")
  Score.units(millionths)
}
