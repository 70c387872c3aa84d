part of iconfind

// Once every position is settled, the bar has cost the tally nothing that its goal asked for.
proof fn has_what_was_wanted(found: Tally, screen: Picture, reference: Reference) {
  require found.is_sound(screen, reference)
  require every hit: Hit {
    if hit.is_real(screen, reference) { found.has_settled(hit) }
  }

  claim every hit: Hit {
    if hit.is_real(screen, reference) {
      found.best is some(best)
        and best.is_as_good_as(hit)
        and (found.hits.has(hit)
          or hit.score < found.goal.floor
          or best.score - hit.score > found.goal.margin)
    }
  }
}

// The searches' claims leave no choice, so any plain scan gives the very same list.
pub proof fn plain_matches_are_unique(
  a: [Match],
  b: [Match],
  screen: Picture,
  reference: Reference,
  floor: Millionths,
) {
  require are_plain_matches(a, screen, reference, floor),
    are_plain_matches(b, screen, reference, floor)
  claim a == b

  start_alike(a, b, screen, reference, floor, max(a.size, b.size))
}

proof fn start_alike(
  a: [Match],
  b: [Match],
  screen: Picture,
  reference: Reference,
  floor: Millionths,
  count: Int,
) {
  require are_plain_matches(a, screen, reference, floor),
    are_plain_matches(b, screen, reference, floor)
  require 0 <= count <= max(a.size, b.size)
  claim count <= min(a.size, b.size) and a[..count] == b[..count]

  if count > 0 {
    start_alike(a, b, screen, reference, floor, count - 1)
    if count <= a.size { next_is_as_good(a, b, screen, reference, floor, count - 1) }
    if count <= b.size { next_is_as_good(b, a, screen, reference, floor, count - 1) }
  }
}

// The match in `b` that accounts for `a`'s next one can't be among those that they share.
proof fn next_is_as_good(
  a: [Match],
  b: [Match],
  screen: Picture,
  reference: Reference,
  floor: Millionths,
  at: Int,
) {
  require are_plain_matches(a, screen, reference, floor),
    are_plain_matches(b, screen, reference, floor)
  require 0 <= at < a.size, at <= b.size, a[..at] == b[..at]
  claim at < b.size and b[at].is_as_good_as(a[at])
}

// A plain scan doesn't panic.
spec fn has_plain_scan(screen: Picture, reference: Reference) -> Bool {
  box = reference.bounds
  every hit: Hit {
    reference.score_at(screen, hit.x - box.x, hit.y - box.y) returns _
  }
}

// References that differ only by a transparent border have the same places, in the same order.
pub proof fn border_only_shifts_matches(
  a: [Match],
  b: [Match],
  screen: Picture,
  bare: Reference,
  padded: Reference,
  floor: Millionths,
) {
  require bare.is_like(padded), has_plain_scan(screen, bare), has_plain_scan(screen, padded)
  require are_plain_matches(a, screen, bare, floor), are_plain_matches(b, screen, padded, floor)
  claim a.size == b.size,
    every at, one in a { one.bounds == b[at].bounds and one.score == b[at].score }

  // The bounds score the same everywhere.
  prove every hit: Hit { hit.is_real(screen, bare) == hit.is_real(screen, padded) } by {
    reference.border_only_shifts_scores(bare, padded, screen, hit.x, hit.y)
  }

  spec moved =
    a.map(one => Layer { scale: one.scale, box: padded.bounds, hits: [] }.to_match(one.hit()))
  prove every at, one in a {
    moved[at].hit() == one.hit()
      and moved[at].bounds == one.bounds
      and moved[at].has_bounds(padded.bounds)
  }

  // So `a`, once it's shifted, is a plain scan's list for `padded`, and there's only one.
  prove are_plain_matches(moved, screen, padded, floor)
  plain_matches_are_unique(moved, b, screen, padded, floor)
}

// Each match that the searches' claims allow, and each closest miss, can be clicked.
pub proof fn center_is_on_screen(one: Match, screen: Picture, reference: Reference) {
  require one.is_real(screen, reference)
  claim one.bounds.x + one.bounds.width <= screen.width
  claim one.bounds.y + one.bounds.height <= screen.height
  claim 0 <= one.center().x < screen.width, 0 <= one.center().y < screen.height
}
