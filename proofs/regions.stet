part of iconfind

// The screens are the same size, and have the same grays in the region.
spec fn are_alike_in(region: Rect, a: Picture, b: Picture) -> Bool {
  a.width == b.width and a.height == b.height and every y in 0..a.height {
    every x in 0..a.width {
      if region.holds(x, y) { a.gray(x, y) == b.gray(x, y) }
    }
  }
}

// What the screen shows outside the region doesn't change `find_all`'s answer.
pub proof fn find_all_ignores_outside(
  region: Rect,
  a: Picture,
  b: Picture,
  reference: Reference,
  min_score: Score,
) {
  require are_alike_in(region, a, b), has_plain_scan(a, reference), has_plain_scan(b, reference)
  require is_right_at_each_scale(a, reference), is_right_at_each_scale(b, reference)
  claim if find_all(a, reference, min_score, region) returns first
      and find_all(b, reference, min_score, region) returns second {
    are_same_matches(first, second)
  }

  if find_all(a, reference, min_score, region) returns first
      and find_all(b, reference, min_score, region) returns second {
    match second {
      :found(all) => matches_carry_over(all, region, a, b, reference, min_score)
      :missing(why) => miss_carries_over(why, region, a, b, reference, min_score)
    }

    plain_answer_is_unique(first, second, region, a, reference, min_score)
  }
}

// Nor does it change `find_one`'s.
pub proof fn find_one_ignores_outside(
  region: Rect,
  a: Picture,
  b: Picture,
  reference: Reference,
  min_score: Score,
  margin: Margin,
) {
  require are_alike_in(region, a, b), has_plain_scan(a, reference), has_plain_scan(b, reference)
  require is_right_at_each_scale(a, reference), is_right_at_each_scale(b, reference)
  claim if find_one(a, reference, min_score, margin, region) returns first
      and find_one(b, reference, min_score, margin, region) returns second {
    are_same_outcomes(first, second)
  }

  if find_one(a, reference, min_score, margin, region) returns first
      and find_one(b, reference, min_score, margin, region) returns second {
    match second {
      :found(only) => matches_carry_over([only], region, a, b, reference, only.score - margin)
      :ambiguous(all) => matches_carry_over(all, region, a, b, reference, all[0].score - margin)
      :missing(why) => miss_carries_over(why, region, a, b, reference, min_score)
    }

    plain_outcome_is_unique(first, second, region, a, reference, min_score, margin)
  }
}

// A plain scan of the region gives on one screen what it gives on the other.
proof fn matches_carry_over(
  all: [Match],
  region: Rect,
  a: Picture,
  b: Picture,
  reference: Reference,
  floor: Millionths,
) {
  require are_alike_in(region, a, b), has_plain_scan(a, reference), has_plain_scan(b, reference)
  require are_plain_matches(all, region, b, reference, floor)
  claim are_plain_matches(all, region, a, reference, floor)

  prove every one: Match {
    one.is_real_in(region, a, reference) == one.is_real_in(region, b, reference)
  } by {
    is_real_on_both(one, region, a, b, reference)
  }
}

proof fn miss_carries_over(
  why: Miss,
  region: Rect,
  a: Picture,
  b: Picture,
  reference: Reference,
  min_score: Score,
) {
  require are_alike_in(region, a, b), has_plain_scan(a, reference), has_plain_scan(b, reference)
  require is_plain_miss(why, region, b, reference, min_score)
  claim is_plain_miss(why, region, a, reference, min_score)

  prove every one: Match {
    one.is_real_in(region, a, reference) == one.is_real_in(region, b, reference)
  } by {
    is_real_on_both(one, region, a, b, reference)
  }
}

proof fn is_real_on_both(one: Match, region: Rect, a: Picture, b: Picture, sought: Reference) {
  require are_alike_in(region, a, b), has_plain_scan(a, sought), has_plain_scan(b, sought)
  claim one.is_real_in(region, a, sought) == one.is_real_in(region, b, sought)

  Rect { x, y, .. } = one.bounds
  if sought.at_scale(one.scale) is some(sized)
      and one.has_bounds(sized.bounds)
      and one.bounds.is_inside(region)
      and sized.fits(a, x, y) {
    reference.what_is_behind_is_ignored(sized, a, b, x, y)
  }
}
