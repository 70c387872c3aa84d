part of iconfind

// Once every position is settled, the bar has cost the tally nothing that its goal asked for.
proof fn has_what_was_wanted(found: Tally, screen: Picture, reference: Reference) {
  require found.is_sound(screen, reference)
  require every hit: Hit {
    if hit.is_real(screen, reference) { found.has_settled(hit) }
  }

  claim every hit: Hit {
    if hit.is_real(screen, reference) {
      found.best is some(best)
        and best.is_as_good_as(hit)
        and (found.hits.has(hit)
          or hit.score < found.goal.floor
          or best.score - hit.score > found.goal.margin)
    }
  }
}
