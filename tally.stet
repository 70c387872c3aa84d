// Keeps the positions that can matter to a search, at one scale.
//
// A search wants the best position, however low it scores, since that may be the closest miss. It
// also wants each that scores at least `min_kept`, and is within `margin` of the best. The best
// isn't known until the end, so a tally has a bar that rises as it sees better positions.

import masks
import ./block { Block, block_width, blocks_hold, lane_count }
import ./hits { Hit, Hits }
import ./patch { Patch }
import ./picture { Picture, Rect }
import ./reference { Reference }
import ./score { Margin, Millionths, Score }
import ./shortlist { Shortlist, is_right, is_right_at }

internal data Goal {
  // The lowest score that a match or a rival can have. It's fixed for the whole search.
  min_kept: Score,
  margin: Margin,
  // Where a tally's bar starts, which is where the earlier scales left it.
  starting_bar: Score = -1,
  // Positions whose bounds aren't inside it play no part.
  region: Rect? = none,
}

// The reference's bounds are in the region when their top left corner is at (x, y).
internal spec fn Goal.has_position(self, x: Int, y: Int, reference: Reference) -> Bool {
  if @region is some(box) {
    box.x <= x <= box.x + box.width - reference.bounds.width
      and box.y <= y <= box.y + box.height - reference.bounds.height
  }
}

// A plain scan of the region comes across this hit.
internal spec fn Goal.counts(self, hit: Hit, screen: Picture, reference: Reference) -> Bool {
  hit.is_real(screen, reference) and @has_position(hit.x, hit.y, reference)
}

// None of the block's lanes is outside the region.
internal spec fn Goal.covers(self, block: Block, reference: Reference) -> Bool {
  opaque
  every lane in 0..lane_count {
    if has_bit(block.lanes, lane) {
      @has_position(block.x + lane % block_width, block.y + lane / block_width, reference)
    }
  }
}

internal data Tally {
  goal: Goal,
  // A position that scores under this isn't wanted, given those that have been seen. It stays under
  // `min_kept` until some position reaches that, so that the closest miss isn't ruled out.
  bar: Score = -1,
  // In no particular order. Some may have fallen under the bar since.
  hits: Hits,
  // The position that ranks first, whether or not it reached `min_kept`.
  best: Hit? = none,
}

// Its hits all count, and some hit that counts justifies its bar.
internal spec fn Tally.is_sound(self, screen: Picture, reference: Reference) -> Bool {
  (every hit in @hits.list() {
    @goal.counts(hit, screen, reference) and hit.score >= @goal.min_kept
  })
    and (if @best is some(best) { @goal.counts(best, screen, reference) })
    and @goal.allows(@bar, screen, reference)
}

// What scores under this bar isn't wanted at all, or else is beaten by a hit that counts, and is
// under `min_kept` or too far from it.
internal spec fn Goal.allows(self, bar: Score, screen: Picture, reference: Reference) -> Bool {
  bar <= @starting_bar or any hit: Hit {
    @counts(hit, screen, reference)
      and bar <= hit.score
      and (bar <= @min_kept or bar <= hit.score - @margin)
  }
}

// The hit has been kept, or isn't wanted.
internal spec fn Tally.has_settled(self, hit: Hit) -> Bool {
  hit.score < @bar
    or (@best is some(best)
      and best.is_as_good_as(hit)
      and (hit.score < @goal.min_kept or @hits.list().has(hit)))
}

// It has lost nothing that the earlier tally had.
internal spec fn Tally.continues(self, earlier: Tally) -> Bool {
  @goal == earlier.goal and @bar >= earlier.bar and every hit: Hit {
    if earlier.has_settled(hit) { @has_settled(hit) }
  }
}

fn Tally.offer(edit self, hit: Hit) {
  claim @continues(old self), @has_settled(hit)
  claim every screen: Picture {
    every reference: Reference {
      if (old self).is_sound(screen, reference) and @goal.counts(hit, screen, reference) {
        @is_sound(screen, reference)
      }
    }
  }

  if hit.score >= max(@goal.min_kept, @bar) { @hits.push(hit) }
  if @best is some(best) and best.rank() < hit.rank() { return }
  @best = hit
  @bar = max(@bar, max(min(@goal.min_kept, hit.score), hit.score - @goal.margin))
}

// Adds what was found at other positions.
internal fn Tally.join(edit self, take other: Tally) {
  require other.goal == @goal
  claim @continues(old self), @continues(other)
  claim every screen: Picture {
    every reference: Reference {
      if (old self).is_sound(screen, reference) and other.is_sound(screen, reference) {
        @is_sound(screen, reference)
      }
    }
  }

  @bar = max(@bar, other.bar)
  @hits.append(other.hits)
  if other.best is some(hit) and not (@best is some(best) and best.rank() < hit.rank()) {
    @best = hit
  }
}

// Scores blocks whose windows are all in the patch. Only the claims read the screen.
internal simd fn Tally.score(
  edit self,
  blocks: [Block],
  patch: Patch,
  screen: Picture,
  reference: Reference,
) {
  spec is_ready = (old self).is_sound(screen, reference) and every block in blocks {
    is_right_at(patch, block, screen, reference) and (old self).goal.covers(block, reference)
  }

  claim @continues(old self)
  claim if is_ready {
    @is_sound(screen, reference) and @has_settled_all(blocks, screen, reference)
  }

  for block in blocks {
    list = Shortlist.new(block, patch, reference, @bar)
    prove if is_ready { is_right(list, block, @bar, screen, reference) }
    if list is some(kept) { @offer_all(kept, block, screen, reference) }
  }
}

internal spec fn Tally.has_settled_all(
  self,
  blocks: [Block],
  screen: Picture,
  reference: Reference,
) -> Bool {
  every hit: Hit {
    if hit.is_real(screen, reference) and blocks_hold(blocks, 1, hit.x, hit.y) { @has_settled(hit) }
  }
}

inline fn Tally.offer_all(
  edit self,
  list: Shortlist,
  block: Block,
  _screen: Picture,
  reference: Reference,
) {
  spec is_ready = (old self).is_sound(_screen, reference) and every hit: Hit {
    if list.has(block, hit, reference) { (old self).goal.counts(hit, _screen, reference) }
  }

  claim @continues(old self)
  claim if is_ready { @is_sound(_screen, reference) }
  claim every hit: Hit {
    if list.has(block, hit, reference) { @has_settled(hit) }
  }

  var left = list.lanes
  while left != 0 {
    invariant every k in 0..64 {
      if has_bit(left, k) { has_bit(list.lanes, k) }
    }

    invariant every hit: Hit {
      if list.has(block, hit, reference) and not has_bit(left, block.lane_of(1, hit.x, hit.y)) {
        @has_settled(hit)
      }
    }

    lane = masks.first_set_bit(left)
    left = masks.clear_first_set_bit(left)
    score = list.score(lane, reference) else continue
    offered = Hit { x: block.x + lane % block_width, y: block.y + lane / block_width, score }
    prove list.has(block, offered, reference)
    @offer(offered)
  }
}
