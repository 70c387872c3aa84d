part of iconfind

// Once every position is settled, the bar has cost the tally nothing that its goal asked for.
proof fn has_what_was_wanted(found: Tally, screen: Picture, reference: Reference) {
  require found.is_sound(screen, reference)
  require every hit: Hit {
    if hit.is_real(screen, reference) { found.has_settled(hit) }
  }

  claim every hit: Hit {
    if hit.is_real(screen, reference) {
      found.best is some(best)
        and best.is_as_good_as(hit)
        and (found.hits.has(hit)
          or hit.score < found.goal.floor
          or best.score - hit.score > found.goal.margin)
    }
  }
}

// The searches' claims leave no choice, so any plain scan gives the very same list.
pub proof fn plain_matches_are_unique(
  a: [Match],
  b: [Match],
  screen: Picture,
  reference: Reference,
  floor: Millionths,
) {
  require are_plain_matches(a, screen, reference, floor),
    are_plain_matches(b, screen, reference, floor)
  claim a == b

  start_alike(a, b, screen, reference, floor, max(a.size, b.size))
}

proof fn start_alike(
  a: [Match],
  b: [Match],
  screen: Picture,
  reference: Reference,
  floor: Millionths,
  count: Int,
) {
  require are_plain_matches(a, screen, reference, floor),
    are_plain_matches(b, screen, reference, floor)
  require 0 <= count <= max(a.size, b.size)
  claim count <= min(a.size, b.size) and a[..count] == b[..count]

  if count > 0 {
    start_alike(a, b, screen, reference, floor, count - 1)
    if count <= a.size { next_is_as_good(a, b, screen, reference, floor, count - 1) }
    if count <= b.size { next_is_as_good(b, a, screen, reference, floor, count - 1) }
  }
}

// The match in `b` that accounts for `a`'s next one can't be among those that they share.
proof fn next_is_as_good(
  a: [Match],
  b: [Match],
  screen: Picture,
  reference: Reference,
  floor: Millionths,
  at: Int,
) {
  require are_plain_matches(a, screen, reference, floor),
    are_plain_matches(b, screen, reference, floor)
  require 0 <= at < a.size, at <= b.size, a[..at] == b[..at]
  claim at < b.size and b[at].hit().is_as_good_as(a[at].hit())
}
