part of iconfind

// The searches' claims leave no choice, so any plain scan gives the very same list.
pub proof fn plain_matches_are_unique(
  a: [Match],
  b: [Match],
  region: Rect?,
  screen: Picture,
  reference: Reference,
  floor: Millionths,
) {
  require are_plain_matches(a, region, screen, reference, floor),
    are_plain_matches(b, region, screen, reference, floor)
  claim a == b

  start_alike(a, b, region, screen, reference, floor, max(a.size, b.size))
}

proof fn start_alike(
  a: [Match],
  b: [Match],
  region: Rect?,
  screen: Picture,
  reference: Reference,
  floor: Millionths,
  count: Int,
) {
  require are_plain_matches(a, region, screen, reference, floor),
    are_plain_matches(b, region, screen, reference, floor)
  require 0 <= count <= max(a.size, b.size)
  claim count <= min(a.size, b.size) and a[..count] == b[..count]

  if count > 0 {
    start_alike(a, b, region, screen, reference, floor, count - 1)
    if count <= a.size {
      next_is_as_good(a, b, region, screen, reference, floor, count - 1)
    }

    if count <= b.size {
      next_is_as_good(b, a, region, screen, reference, floor, count - 1)
    }
  }
}

// The match in `b` that accounts for `a`'s next one can't be among those that they share.
proof fn next_is_as_good(
  a: [Match],
  b: [Match],
  region: Rect?,
  screen: Picture,
  reference: Reference,
  floor: Millionths,
  at: Int,
) {
  require are_plain_matches(a, region, screen, reference, floor),
    are_plain_matches(b, region, screen, reference, floor)
  require 0 <= at < a.size, at <= b.size, a[..at] == b[..at]
  claim at < b.size and b[at].is_as_good_as(a[at])
}

// A plain scan doesn't panic.
spec fn has_plain_scan(screen: Picture, reference: Reference) -> Bool {
  every scale: Scale {
    every hit: Hit {
      if reference.at_scale(scale) is some(sized) {
        sized.score_at(screen, hit.x - sized.bounds.x, hit.y - sized.bounds.y) returns _
      }
    }
  }
}

// The match of this reference that has the same scale and bounds.
spec fn moved_to(reference: Reference, one: Match) -> Match {
  sized = reference.at_scale(one.scale) else return one
  Match { ..one, x: one.bounds.x - sized.bounds.x, y: one.bounds.y - sized.bounds.y }
}

proof fn stays_real(one: Match, screen: Picture, from: Reference, to: Reference) {
  require from.is_like_at_each_scale(to), has_plain_scan(screen, from), has_plain_scan(screen, to)
  claim if one.is_real(screen, from) { moved_to(to, one).is_real(screen, to) }

  if from.at_scale(one.scale) is some(a) and to.at_scale(one.scale) is some(b) {
    reference.border_only_shifts_scores(a, b, screen, one.bounds.x, one.bounds.y)
  }
}

// References that differ only by a transparent border have the same places, in the same order.
pub proof fn border_only_shifts_matches(
  a: [Match],
  b: [Match],
  region: Rect?,
  screen: Picture,
  bare: Reference,
  padded: Reference,
  floor: Millionths,
) {
  require bare.is_like_at_each_scale(padded),
    has_plain_scan(screen, bare),
    has_plain_scan(screen, padded)
  require are_plain_matches(a, region, screen, bare, floor),
    are_plain_matches(b, region, screen, padded, floor)
  claim a.size == b.size,
    every at, one in a {
      one.bounds == b[at].bounds and one.score == b[at].score and one.scale == b[at].scale
    }

  // The bounds score the same everywhere.
  spec moved = a.map(one => moved_to(padded, one))
  prove every at, one in a {
    moved[at].bounds == one.bounds and moved[at].score == one.score and moved[at].scale == one.scale
  }

  prove every at, one in a { moved[at].is_real_in(region, screen, padded) } by {
    stays_real(one, screen, bare, padded)
  }

  prove every one: Match {
    if one.is_real_in(region, screen, padded) and one.score >= floor { is_merged_into(one, a) }
  } by {
    stays_real(one, screen, padded, bare)
  }

  // So `a`, once it's shifted, is a plain scan's list for `padded`, and there's only one.
  prove are_plain_matches(moved, region, screen, padded, floor)
  plain_matches_are_unique(moved, b, region, screen, padded, floor)
}

// Each match that the searches' claims allow, and each closest miss, can be clicked.
pub proof fn center_is_on_screen(one: Match, screen: Picture, reference: Reference) {
  require one.is_real(screen, reference)
  claim one.bounds.x + one.bounds.width <= screen.width
  claim one.bounds.y + one.bounds.height <= screen.height
  claim 0 <= one.center().x < screen.width, 0 <= one.center().y < screen.height
}

// And none of them comes from a reference that was shrunk to too few pixels.
pub proof fn match_is_large_enough(one: Match, screen: Picture, reference: Reference) {
  require one.is_real(screen, reference)
  claim reference.at_scale(one.scale) is some(sized) and sized.is_large_enough(one.scale)
}

// They're the same, leaving aside their difference pictures.
spec fn are_same_misses(a: Miss, b: Miss) -> Bool {
  match a {
    :closest(near) => b is :closest(other) and near.place == other.place
    :blank_screen => b is :blank_screen
    :screen_too_small => b is :screen_too_small
  }
}

spec fn are_same_matches(a: Matches, b: Matches) -> Bool {
  if a is :missing(why) { b is :missing(other) and are_same_misses(why, other) } else { a == b }
}

spec fn are_same_outcomes(a: Outcome, b: Outcome) -> Bool {
  if a is :missing(why) { b is :missing(other) and are_same_misses(why, other) } else { a == b }
}

proof fn plain_miss_is_unique(
  a: Miss,
  b: Miss,
  region: Rect?,
  screen: Picture,
  reference: Reference,
  min_score: Score,
) {
  require is_plain_miss(a, region, screen, reference, min_score)
  require is_plain_miss(b, region, screen, reference, min_score)
  claim are_same_misses(a, b)
}

proof fn hit_needs_room(one: Match, region: Rect?, screen: Picture, reference: Reference) {
  require one.is_real_in(region, screen, reference)
  claim reference.at_scale(one.scale) is some(sized) and is_room_for(sized.bounds, region, screen)
}

// Only one answer meets `find_all`'s claims.
proof fn plain_answer_is_unique(
  a: Matches,
  b: Matches,
  region: Rect?,
  screen: Picture,
  reference: Reference,
  min_score: Score,
) {
  require is_plain_answer(a, region, screen, reference, min_score)
  require is_plain_answer(b, region, screen, reference, min_score)
  claim are_same_matches(a, b)

  if a is :found(all) { hit_needs_room(all[0], region, screen, reference) }
  if b is :found(all) { hit_needs_room(all[0], region, screen, reference) }
  if a is :found(these) and b is :found(those) {
    plain_matches_are_unique(these, those, region, screen, reference, min_score)
  }
}

spec fn places_of(outcome: Outcome) -> [Match] {
  match outcome {
    :found(only) => [only]
    :ambiguous(all) => all
    :missing(_) => []
  }
}

// And only one meets `find_one`'s.
proof fn plain_outcome_is_unique(
  a: Outcome,
  b: Outcome,
  region: Rect?,
  screen: Picture,
  reference: Reference,
  min_score: Score,
  margin: Margin,
) {
  require is_plain_outcome(a, region, screen, reference, min_score, margin)
  require is_plain_outcome(b, region, screen, reference, min_score, margin)
  claim are_same_outcomes(a, b)

  spec these = places_of(a)
  spec those = places_of(b)
  if these.size >= 1 { hit_needs_room(these[0], region, screen, reference) }
  if those.size >= 1 { hit_needs_room(those[0], region, screen, reference) }
  if these.size >= 1 and those.size >= 1 {
    prove these[0].score == those[0].score
    plain_matches_are_unique(these, those, region, screen, reference, these[0].score - margin)
  }

  if a is :missing(why) and b is :missing(other) {
    plain_miss_is_unique(why, other, region, screen, reference, min_score)
  }
}
