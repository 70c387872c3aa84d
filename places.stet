// Turns the positions that scored well into separate places. A real match is surrounded by
// positions that are a pixel or two off, or a scale or two, and score almost as well. Those aren't
// its rivals.

import ./hits { Hit, Hits }
import ./picture { Picture, Point, Rect }
import ./queue { drop_close_to, first_of, is_queued, list_queues }
import ./reference { Reference }
import ./resize { Scale, full_size }
import ./score { Margin, Score }

// Its corner and bounds are those of the reference at its scale, in the screen's pixels.
pub data Match {
  // Where the reference's top left corner is on the screen, even if that corner is transparent.
  // They are negative if a transparent border hangs off the screen's left or top.
  x: Int,
  y: Int,
  // The smallest box on the screen that holds the reference's visible pixels.
  bounds: Rect,
  score: Score,
  scale: Scale = full_size,
}

pub Match is Shown {
  fn text(self) -> Text {
    at_scale = if @scale == full_size { "" } else { " at scale {@scale}" }
    "({@x}, {@y}){at_scale} with score {@score}"
  }
}

// The pixel to click, which is in the middle of the bounds.
pub fn Match.center(self) -> Point {
  // It has as many of the bounds' pixels before it as after it, or one more.
  claim 0 <= (result.x - @bounds.x) - (@bounds.x + @bounds.width - 1 - result.x) <= 1
  claim 0 <= (result.y - @bounds.y) - (@bounds.y + @bounds.height - 1 - result.y) <= 1

  Point { x: @bounds.x + @bounds.width / 2, y: @bounds.y + @bounds.height / 2 }
}

// The best score sorts first, then the larger scale, and then they go in reading order.
fn Match.rank(self) -> (Int, Int, Int, Int) { (-@score.units, -@scale, @bounds.y, @bounds.x) }

internal fn better(so_far: Match?, one: Match) -> Match {
  if so_far is some(other) and other.rank() < one.rank() { other } else { one }
}

internal spec fn Match.hit(self) -> Hit { Hit { x: @bounds.x, y: @bounds.y, score: @score } }

// A plain scan of each of the reference's scales comes across it.
internal spec fn Match.is_real(self, screen: Picture, reference: Reference) -> Bool {
  reference.at_scale(@scale) is some(sized)
    and @has_bounds(sized.bounds)
    and @hit().is_real(screen, sized)
}

// So does a plain scan of the region, if there is one.
internal spec fn Match.is_real_in(
  self,
  region: Rect?,
  screen: Picture,
  reference: Reference,
) -> Bool {
  @is_real(screen, reference) and if region is some(box) { @bounds.is_inside(box) }
}

internal spec fn Match.is_as_good_as(self, other: Match) -> Bool {
  if @score == other.score and @scale != other.scale {
    @scale > other.scale
  } else {
    @hit().is_as_good_as(other.hit())
  }
}

// Their exact middles are at least half the smaller width apart across, or half the smaller height
// apart down. Both sides are doubled, to keep them whole.
internal spec fn are_separate(a: Rect, b: Rect) -> Bool {
  (2 * (a.x - b.x) + a.width - b.width).abs() >= min(a.width, b.width)
    or (2 * (a.y - b.y) + a.height - b.height).abs() >= min(a.height, b.height)
}

// The hits at one scale. `box` is the bounds of the reference at that scale.
internal data Layer { scale: Scale, box: Rect, hits: Hits } where box.width >= 1, box.height >= 1

internal fn Layer.to_match(self, hit: Hit) -> Match {
  bounds = Rect { ..@box, x: hit.x, y: hit.y }
  Match { x: hit.x - @box.x, y: hit.y - @box.y, bounds, score: hit.score, scale: @scale }
}

// It's one of the layers' hits.
internal spec fn is_among(one: Match, layers: [Layer]) -> Bool {
  any layer in layers { layer.has(one) }
}

internal spec fn Layer.has(self, one: Match) -> Bool {
  one.scale == @scale and one.has_bounds(@box) and @hits.list().has(one.hit())
}

// It's a match of a reference that has these bounds.
internal spec fn Match.has_bounds(self, box: Rect) -> Bool {
  @bounds.x == @x + box.x
    and @bounds.y == @y + box.y
    and @bounds.width == box.width
    and @bounds.height == box.height
}

// They go from best to worst, and any two are separate.
internal spec fn are_ranked_apart(places: [Match]) -> Bool {
  every j in 0..places.size {
    every i in 0..j {
      places[i].is_as_good_as(places[j]) and are_separate(places[i].bounds, places[j].bounds)
    }
  }
}

// Some place is close to it, and at least as good.
internal spec fn is_merged_into(one: Match, places: [Match]) -> Bool {
  any place in places {
    place.is_as_good_as(one) and not are_separate(one.bounds, place.bounds)
  }
}

// Goes through the hits of all scales together, from best to worst, and keeps each that's separate
// from all that were kept.
internal fn merge(take layers: List<Layer>) -> List<Match> {
  claim every place in result { is_among(place, old layers) }
  claim are_ranked_apart(result)

  // A hit is only dropped for a place that's close to it and at least as good.
  claim every one: Match {
    if is_among(one, old layers) { is_merged_into(one, result) }
  }

  var queues = list_queues(layers), places = List<Match>()
  while first_of(queues) is some(place) {
    invariant every one: Match {
      if is_queued(one, queues) {
        is_among(one, old layers) and every kept in places {
          kept.is_as_good_as(one) and are_separate(kept.bounds, one.bounds)
        }
      }
    }

    invariant every one: Match {
      if is_among(one, old layers) { is_queued(one, queues) or is_merged_into(one, places) }
    }

    drop_close_to(place.bounds, edit queues)
    places.push(place)
  }

  places
}

// Returns the best place and those within the margin of it, or nothing if the best is too low. Only
// the best has to reach `min_score`, since a rival just under it is as much a reason for doubt.
internal fn contenders(take layers: List<Layer>, min_score: Score, margin: Margin) -> List<Match> {
  claim result.is_empty() == every one: Match {
    if is_among(one, old layers) { one.score < min_score }
  }

  claim every place in result { is_among(place, old layers) }
  claim every one: Match {
    if is_among(one, old layers) and result.size >= 1 { one.score <= result[0].score }
  }

  // Nobody clicks on a guess: a lone answer beats everything elsewhere by more than the margin.
  claim every one: Match {
    if is_among(one, old layers)
        and result.size == 1
        and are_separate(one.bounds, result[0].bounds) {
      result[0].score - one.score > margin
    }
  }

  // And there's no false alarm: each rival is somewhere else, and within the margin.
  claim every i in 1..result.size {
    are_separate(result[0].bounds, result[i].bounds) and result[0].score - result[i].score <= margin
  }

  // They're the places that merging gives, as far down as the margin.
  claim are_ranked_apart(result)
  claim every one: Match {
    if is_among(one, old layers) and result.size >= 1 and result[0].score - one.score <= margin {
      is_merged_into(one, result)
    }
  }

  var places = merge(layers)
  best = places.first() else return []
  if best.score < min_score { return [] }
  places.truncate(places.find_where(place => best.score - place.score > margin) else places.size)
  places
}
