// Finds a small picture in a screenshot, despite changes in brightness, and says when the match is
// ambiguous.

pub module

part proofs/answers

import ./difference { difference }
import ./picture
import ./places { Hit, Spacing, are_separate, contenders, merge }
import ./reference
import ./scan { arithmetic_is_right, scan }
import ./score
import ./tally { Goal, Tally }

pub type Picture = picture.Picture
pub type Format = picture.Format
pub type BadSize = picture.BadSize
pub type Point = picture.Point
pub type Rect = picture.Rect
pub type Reference = reference.Reference
pub type MinAlpha = reference.MinAlpha
pub type Featureless = reference.Featureless
pub type Millionths = score.Millionths
pub type Score = score.Score
pub type Margin = score.Margin

pub const default_min_score: Score = 0.9
pub const default_margin: Margin = 0.02

pub data Match {
  // Where the reference's top left corner is on the screen, even if that corner is transparent.
  // They are negative if a transparent border hangs off the screen's left or top.
  x: Int,
  y: Int,
  // The smallest box on the screen that holds the reference's visible pixels.
  bounds: Rect,
  score: Score,
}

Match is Shown {
  fn text(self) -> Text { "({@x}, {@y}) with score {@score}" }
}

// The pixel to click, which is in the middle of the bounds.
pub fn Match.center(self) -> Point {
  // It has as many of the bounds' pixels before it as after it, or one more.
  claim 0 <= (result.x - @bounds.x) - (@bounds.x + @bounds.width - 1 - result.x) <= 1
  claim 0 <= (result.y - @bounds.y) - (@bounds.y + @bounds.height - 1 - result.y) <= 1

  Point { x: @bounds.x + @bounds.width / 2, y: @bounds.y + @bounds.height / 2 }
}

// The position that scored best, when that wasn't enough.
pub data NearMiss {
  place: Match,
  // A faded copy of the reference, in RGBA, that turns red where the screen differs from it.
  difference: Picture,
}

// Why nothing was found.
pub type Miss =
  | closest(NearMiss)
  // The screen is flat wherever the reference is put, so no position has a score.
  | blank_screen
  // The reference's bounds are wider or taller than the screen.
  | screen_too_small

Miss is Shown {
  fn text(self) -> Text {
    match self {
      :closest(near) => "no match: the closest miss is {near.place}"
      :blank_screen => "no match: the screen is blank"
      :screen_too_small => "no match: the screen is smaller than the reference"
    }
  }
}

pub type Matches = found(List<Match>) | missing(Miss)

// Finds every separate place that scores at least `min_score`, best first. Equal scores go in
// reading order. Places are separate if they're at least half the width of the reference's bounds
// apart across, or at least half their height apart down.
pub fn find_all(
  screen: Picture,
  reference: Reference,
  min_score: Score = default_min_score,
) -> Matches {
  claim if result is :found(all) {
    all.size >= 1 and every j in 0..all.size {
      every i in 0..j {
        all[i].score >= all[j].score and is_separate(all[j].hit(), all[i], reference)
      }
    }
  }

  claim if arithmetic_is_right(screen, reference) {
    match result {
      :found(all) => are_plain_matches(all, screen, reference, min_score)
      :missing(why) => is_plain_miss(why, screen, reference, min_score)
    }
  }

  found = scan(screen, reference, Goal { floor: min_score, margin: 2 })
  proof if arithmetic_is_right(screen, reference) { has_what_was_wanted(found, screen, reference) }
  Tally { hits, best, .. } = take found
  places = merge(hits, spacing(reference))
  if places.is_empty() { return :missing(miss(screen, reference, best)) }
  :found(to_matches(places, reference))
}

pub type Outcome =
  | found(Match)
  // The two or more places that score within the margin of the best, best first.
  | ambiguous(List<Match>)
  | missing(Miss)

Outcome is Shown {
  fn text(self) -> Text {
    match self {
      :found(place) => "found at {place}"
      :ambiguous(places) => "ambiguous: {places.map(place => place.text()).join(", or ")}"
      :missing(why) => why.text()
    }
  }
}

// Finds the best place, if it scores at least `min_score`. It's ambiguous if a separate place
// scores within `margin` of it, even one that's under `min_score`.
pub fn find_one(
  screen: Picture,
  reference: Reference,
  min_score: Score = default_min_score,
  margin: Margin = default_margin,
) -> Outcome {
  claim if arithmetic_is_right(screen, reference) {
    match result {
      :found(only) => only.score >= min_score
        and are_plain_matches([only], screen, reference, only.score - margin)
      :ambiguous(all) => all.size >= 2
        and all[0].score >= min_score
        and are_plain_matches(all, screen, reference, all[0].score - margin)
      :missing(why) => is_plain_miss(why, screen, reference, min_score)
    }
  }

  // Nobody clicks on a guess: a lone answer beats all the rest of the screen by more than the
  // margin.
  claim if arithmetic_is_right(screen, reference) and result is :found(only) {
    every rival: Hit {
      if rival.is_real(screen, reference) and is_separate(rival, only, reference) {
        only.score - rival.score > margin
      }
    }
  }

  goal = Goal { floor: max(min_score - margin, -1), margin }
  found = scan(screen, reference, goal)
  proof if arithmetic_is_right(screen, reference) { has_what_was_wanted(found, screen, reference) }
  Tally { hits, best, .. } = take found
  places = contenders(hits, spacing(reference), min_score, margin)
  match places {
    [] => :missing(miss(screen, reference, best))
    [only] => :found(to_match(only, reference))
    else => :ambiguous(to_matches(places, reference))
  }
}

// The matches of a plain scan, which ranks every position that reaches the floor, and keeps each
// that's separate from all that it has kept. Only one list can meet all three conditions.
spec fn are_plain_matches(
  all: [Match],
  screen: Picture,
  reference: Reference,
  floor: Millionths,
) -> Bool {
  (every one in all {
    one.hit().is_real(screen, reference) and one.has_bounds_of(reference) and one.score >= floor
  })
    and (every j in 0..all.size {
      every i in 0..j {
        all[i].hit().is_as_good_as(all[j].hit()) and is_separate(all[j].hit(), all[i], reference)
      }
    })
    and every hit: Hit {
      if hit.is_real(screen, reference) and hit.score >= floor {
        any one in all {
          one.hit().is_as_good_as(hit) and not is_separate(hit, one, reference)
        }
      }
    }
}

// No position reaches the minimum, and this is the reason that a plain scan would give.
spec fn is_plain_miss(why: Miss, screen: Picture, reference: Reference, min_score: Score) -> Bool {
  has_room = reference.bounds.width <= screen.width and reference.bounds.height <= screen.height
  match why {
    :screen_too_small => not has_room
    :blank_screen => has_room and every hit: Hit { not hit.is_real(screen, reference) }
    :closest(near) => near.place.hit().is_real(screen, reference)
      and near.place.has_bounds_of(reference)
      and near.place.score < min_score
      and every hit: Hit {
        if hit.is_real(screen, reference) { near.place.hit().is_as_good_as(hit) }
      }
  }
}

spec fn Match.hit(self) -> Hit { Hit { x: @bounds.x, y: @bounds.y, score: @score } }

spec fn Match.has_bounds_of(self, reference: Reference) -> Bool {
  box = reference.bounds
  @bounds.x == @x + box.x
    and @bounds.y == @y + box.y
    and @bounds.width == box.width
    and @bounds.height == box.height
}

// They're at least half the bounds' width apart across, or half their height apart down.
spec fn is_separate(hit: Hit, one: Match, reference: Reference) -> Bool {
  2 * (hit.x - one.bounds.x).abs() >= reference.bounds.width
    or 2 * (hit.y - one.bounds.y).abs() >= reference.bounds.height
}

// Positions are whole pixels, so it takes three to be half of five apart.
fn spacing(reference: Reference) -> Spacing {
  claim every hit: Hit {
    every one: Match {
      are_separate(hit, one.hit(), result) == is_separate(hit, one, reference)
    }
  }

  Spacing { across: reference.bounds.width.ceil_div(2), down: reference.bounds.height.ceil_div(2) }
}

fn to_matches(hits: [Hit], reference: Reference) -> List<Match> {
  claim result.size == hits.size
  claim every at, hit in hits {
    result[at].hit() == hit and result[at].has_bounds_of(reference)
  }

  hits.map(hit => to_match(hit, reference))
}

fn to_match(hit: Hit, reference: Reference) -> Match {
  bounds = Rect { ..reference.bounds, x: hit.x, y: hit.y }
  Match { x: hit.x - reference.bounds.x, y: hit.y - reference.bounds.y, bounds, score: hit.score }
}

fn miss(screen: Picture, reference: Reference, best: Hit?) -> Miss {
  if not reference.fits(screen, 0, 0) { return :screen_too_small }
  hit = best else return :blank_screen
  :closest(NearMiss {
    place: to_match(hit, reference),
    difference: difference(screen, reference, hit.x, hit.y),
  })
}
