// Keeps the positions that can matter, and the bar that any other has to reach.

import masks
import ./block { Block, block_width }
import ./patch { Patch }
import ./places { Hit }
import ./reference { Reference }
import ./score { Margin, Score }
import ./shortlist { Shortlist }

// A search wants the best position, and each that reaches `floor` and is within `margin` of it.
internal data Goal { floor: Score, margin: Margin }

internal data Tally {
  goal: Goal,
  // A position that scores under this isn't wanted, given those that have been seen.
  bar: Score = -1,
  // In no particular order. Some may have fallen under the bar since.
  hits: List<Hit> = [],
  // The position that ranks first, whether or not it reached the floor.
  best: Hit? = none,
}

fn Tally.offer(edit self, hit: Hit) {
  if hit.score >= max(@goal.floor, @bar) { @hits.push(hit) }
  if @best is some(best) and best.rank() < hit.rank() { return }
  @best = hit
  @bar = max(@bar, max(min(@goal.floor, hit.score), hit.score - @goal.margin))
}

// Adds what was found at other positions.
internal fn Tally.join(edit self, take other: Tally) {
  @bar = max(@bar, other.bar)
  @hits.append(other.hits)
  if other.best is some(hit) and not (@best is some(best) and best.rank() < hit.rank()) {
    @best = hit
  }
}

// Scores blocks whose windows are all in the patch.
internal simd fn Tally.score(edit self, blocks: [Block], patch: Patch, reference: Reference) {
  for block in blocks {
    list = Shortlist.new(block, patch, reference, @bar) else continue
    var left = list.lanes
    while left != 0 {
      lane = masks.first_set_bit(left)
      left = masks.clear_first_set_bit(left)
      score = list.score(lane, reference) else continue
      @offer(Hit { x: block.x + lane % block_width, y: block.y + lane / block_width, score })
    }
  }
}
