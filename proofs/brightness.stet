part of reference

// Behind each visible pixel, `b` is `lift` levels brighter than `a`. The bounds are at (x, y).
spec fn Reference.sees_lifted(self, a: Picture, b: Picture, x: Int, y: Int, lift: Int) -> Bool {
  require @fits(a, x, y), @fits(b, x, y)

  every row in 0..@bounds.height {
    every column in 0..@bounds.width {
      @gray(column, row) is none
        or b.gray(x + column, y + row) == a.gray(x + column, y + row) + lift
    }
  }
}

// Making a window evenly brighter or darker doesn't change its score.
pub proof fn brightness_is_ignored(
  reference: Reference,
  a: Picture,
  b: Picture,
  x: Int,
  y: Int,
  lift: Int,
) {
  require reference.fits(a, x, y), reference.fits(b, x, y)
  require reference.sees_lifted(a, b, x, y, lift)

  spec box = reference.bounds
  claim if reference.score_at(a, x - box.x, y - box.y) returns first
      and reference.score_at(b, x - box.x, y - box.y) returns second {
    first == second
  }

  lifted_totals(reference, a, b, x, y, lift, reference.grays.size)
}

proof fn lifted_totals(
  reference: Reference,
  a: Picture,
  b: Picture,
  x: Int,
  y: Int,
  lift: Int,
  pixels: Int,
) {
  require reference.fits(a, x, y), reference.fits(b, x, y), 0 <= pixels <= reference.grays.size
  require reference.sees_lifted(a, b, x, y, lift)

  spec low = reference.totals(a, x, y, pixels)
  spec high = reference.totals(b, x, y, pixels)
  claim high.count == low.count, high.sum == low.sum + lift * low.count
  claim high.squares == low.squares + 2 * lift * low.sum + lift * lift * low.count
  claim high.products == low.products + lift * gray_sum(reference.grays[..pixels])

  if pixels > 0 {
    lifted_totals(reference, a, b, x, y, lift, pixels - 1)
    (column, row) = ((pixels - 1) % reference.bounds.width, (pixels - 1) / reference.bounds.width)
    prove reference.gray(column, row) == reference.grays[pixels - 1]
  }
}
