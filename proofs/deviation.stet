part of reference

// The code's shortcut, which needs only three totals, agrees with the definition.
proof fn features_by_totals(grays: [u8?]) {
  spec count = visible_count(grays)
  spec sum = gray_sum(grays)
  claim has_features(grays)
    == (count >= 1 and count * square_sum(grays) - sum * sum >= count * count)

  distances_expand(grays, count, sum)
}

proof fn distances_expand(grays: [u8?], factor: Int, from: Int) {
  claim squared_distances(grays, factor, from)
    == factor * factor * square_sum(grays)
      - 2 * factor * from * gray_sum(grays)
      + from * from * visible_count(grays)

  if grays.size > 0 { distances_expand(grays[..grays.size - 1], factor, from) }
}
