// Slides the reference over the screen.

import ./picture { Picture }
import ./places { Hit }
import ./reference { Reference }
import ./score { Score }

internal data Scan {
  // Each position that reached the floor, in no particular order.
  hits: List<Hit> = [],
  // The position that ranks first, whether or not it reached the floor.
  best: Hit? = none,
}

fn Scan.offer(edit self, hit: Hit, floor: Score) {
  if hit.score >= floor { @hits.push(hit) }
  if @best is some(best) and best.rank() < hit.rank() { return }
  @best = hit
}

internal fn scan(screen: Picture, reference: Reference, floor: Score) -> Scan {
  var found = Scan {}
  for y in 0..=screen.height - reference.height {
    for x in 0..=screen.width - reference.width {
      score = reference.score_at(screen, x, y) else continue
      found.offer(Hit { x, y, score }, floor)
    }
  }

  found
}
