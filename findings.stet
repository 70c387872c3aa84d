// Scans the screen at each of a reference's scales. Each scan starts from the bar that the last one
// left, so it rules out more than it would alone.

import ./hits { Hit }
import ./picture { Picture, Rect }
import ./places { Layer, Match, better, is_among }
import ./reference { Reference }
import ./resize { Scale }
import ./scan { arithmetic_is_right, scan }
import ./score { Margin, Score }
import ./tally { Goal, Tally }

internal data Findings {
  // Its `starting_bar` is the bar that the scales so far have set.
  goal: Goal,
  // The hits of each scale that has any.
  layers: List<Layer> = [],
  // The position that ranks first, whether or not it reached `min_kept`.
  best: Match? = none,
}

// What the proofs take for granted.
internal spec fn is_right_at_each_scale(screen: Picture, reference: Reference) -> Bool {
  opaque
  every scale: Scale {
    if reference.at_scale(scale) is some(sized) { arithmetic_is_right(screen, sized) }
  }
}

// By itself this is quick to prove, but among a scan's other facts it takes a long search.
proof fn is_right_at_one_scale(screen: Picture, reference: Reference, scale: Scale) {
  require is_right_at_each_scale(screen, reference)
  claim if reference.at_scale(scale) is some(sized) { arithmetic_is_right(screen, sized) }
}

// All that it has is real and in the region, and the best justifies its bar.
spec fn Findings.is_sound(self, screen: Picture, reference: Reference) -> Bool {
  (if @best is some(best) { best.is_real_in(@goal.region, screen, reference) })
    and (every one: Match {
      if is_among(one, @layers) {
        one.is_real_in(@goal.region, screen, reference) and one.score >= @goal.min_kept
      }
    })
    and (@goal.starting_bar == -1
      or (@best is some(best) and is_set_by(@goal, @goal.starting_bar, best.score)))
}

// What scores under the bar is beaten by this score, and is under `min_kept` or too far from it.
spec fn is_set_by(goal: Goal, bar: Score, score: Score) -> Bool {
  bar <= score and (bar <= goal.min_kept or bar <= score - goal.margin)
}

// It doesn't beat the best, and it has been kept or isn't wanted.
spec fn Findings.has_settled(self, one: Match) -> Bool {
  @best is some(best)
    and best.is_as_good_as(one)
    and (is_among(one, @layers)
      or one.score < @goal.min_kept
      or best.score - one.score > @goal.margin)
}

internal fn scan_each_scale(
  screen: Picture,
  reference: Reference,
  min_kept: Score,
  margin: Margin,
  region: Rect?,
) -> Findings {
  claim result.goal.min_kept == min_kept, result.goal.margin == margin, result.goal.region == region
  claim if is_right_at_each_scale(screen, reference) {
    result.is_sound(screen, reference) and every one: Match {
      if one.is_real_in(region, screen, reference) { result.has_settled(one) }
    }
  }

  var found = Findings { goal: Goal { min_kept, margin, region } }
  scales = reference.scales()
  for done, scale in scales {
    invariant if is_right_at_each_scale(screen, reference) {
      found.is_sound(screen, reference) and every one: Match {
        if one.is_real_in(region, screen, reference) and scales[..done].has(one.scale) {
          found.has_settled(one)
        }
      }
    }

    found.scan_at(screen, reference, scale)
  }

  found
}

fn Findings.scan_at(edit self, screen: Picture, reference: Reference, scale: Scale) {
  spec is_ready =
    is_right_at_each_scale(screen, reference) and (old self).is_sound(screen, reference)
  claim @goal.min_kept == old @goal.min_kept,
    @goal.margin == old @goal.margin,
    @goal.region == old @goal.region
  claim if is_ready { @is_sound(screen, reference) }
  claim every one: Match {
    if (old self).has_settled(one) { @has_settled(one) }
  }

  claim every one: Match {
    if is_ready and one.is_real_in(@goal.region, screen, reference) and one.scale == scale {
      @has_settled(one)
    }
  }

  sized = reference.at_scale(scale) else panic("it's one of its scales")
  tally = scan(screen, sized, @goal)
  prove if is_ready { arithmetic_is_right(screen, sized) } by {
    is_right_at_one_scale(screen, reference, scale)
  }

  // If the bar has risen, this scale's best hit justifies it.
  prove if is_ready {
    tally.bar <= @goal.starting_bar
      or (tally.best is some(hit) and is_set_by(@goal, tally.bar, hit.score))
  }

  @add(tally, scale, sized.bounds)
}

// Adds one scale's tally. `box` is the bounds of the reference at that scale.
fn Findings.add(edit self, take tally: Tally, scale: Scale, box: Rect) {
  claim @goal == Goal { ..old @goal, starting_bar: (old tally).bar }
  claim every one: Match {
    is_among(one, @layers)
      == (is_among(one, old @layers)
        or (one.scale == scale and one.has_bounds(box) and (old tally).hits.list().has(one.hit())))
  }

  claim @best == old @best
    or (@best is some(best)
      and best.scale == scale
      and best.has_bounds(box)
      and best.hit() == (old tally).best)
  claim if old @best is some(before) { @best is some(best) and best.is_as_good_as(before) }
  claim if (old tally).best is some(hit) { @best is some(best) and best.score >= hit.score }
  claim every one: Match {
    if one.scale == scale and (old tally).best is some(hit) and hit.is_as_good_as(one.hit()) {
      @best is some(best) and best.is_as_good_as(one)
    }
  }

  Tally { bar, hits, best, .. } = take tally
  layer = Layer { scale, box, hits }
  @goal.starting_bar = bar
  if best is some(hit) { @best = better(@best, layer.to_match(hit)) }
  if layer.hits.size() > 0 { @layers.push(layer) }
}
