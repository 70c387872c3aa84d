// Finds a small picture in a screenshot, despite changes in brightness, and says when the match is
// ambiguous.

pub module

part proofs/answers, proofs/regions

import ./difference { difference }
import ./findings { Findings, is_right_at_each_scale, scan_each_scale }
import ./hits { Hit }
import ./picture
import ./places { are_ranked_apart, are_separate, contenders, is_merged_into, merge }
import ./reference
import ./resize
import ./score { widest_margin }

pub type Picture = picture.Picture
pub type Format = picture.Format
pub type BadSize = picture.BadSize
pub type Point = picture.Point
pub type Rect = picture.Rect
pub type Reference = reference.Reference
pub type MinAlpha = reference.MinAlpha
pub type Featureless = reference.Featureless
pub type Scale = resize.Scale
pub type BadScales = reference.BadScales
pub type Match = places.Match
pub type Millionths = score.Millionths
pub type Score = score.Score
pub type Margin = score.Margin

pub const default_min_score: Score = 0.9
pub const default_margin: Margin = 0.02

// The position that scored best, when that wasn't enough.
pub data NearMiss {
  place: Match,
  // A faded copy of the reference, in RGBA, that turns red where the screen differs from it.
  difference: Picture,
}

// Why nothing was found.
pub type Miss =
  | closest(NearMiss)
  // The searched area is flat wherever the reference is put, so no position has a score.
  | blank_screen
  // The reference's bounds are wider or taller than the searched area, at each of its scales.
  | screen_too_small

Miss is Shown {
  fn text(self) -> Text {
    match self {
      :closest(near) => "no match: the closest miss is {near.place}"
      :blank_screen => "no match: the searched area is blank"
      :screen_too_small => "no match: the searched area is smaller than the reference"
    }
  }
}

pub type Matches = found(List<Match>) | missing(Miss)

// Finds every separate place that scores at least `min_score`, at any of the reference's scales,
// best first. Of equal scores the larger scale is first, and then they go in reading order. Places
// are separate if the middles of their bounds are at least half the smaller width apart across, or
// at least half the smaller height apart down.
//
// With a `region`, it only tries the positions that put the reference's bounds inside that. The
// region may reach off the screen, and the answers are still in the screen's pixels.
pub fn find_all(
  screen: Picture,
  reference: Reference,
  min_score: Score = default_min_score,
  region: Rect? = none,
) -> Matches {
  claim if result is :found(all) { all.size >= 1 and are_ranked_apart(all) }
  claim if is_right_at_each_scale(screen, reference) {
    is_plain_answer(result, region, screen, reference, min_score)
  }

  // Each place that reaches the minimum is wanted, however far it is behind the best.
  Findings { layers, best, .. } =
    scan_each_scale(screen, reference, min_score, widest_margin, region)
  places = merge(layers)
  if places.is_empty() { return :missing(miss(screen, reference, region, best)) }
  :found(places)
}

pub type Outcome =
  | found(Match)
  // The two or more places that score within the margin of the best, best first.
  | ambiguous(List<Match>)
  | missing(Miss)

Outcome is Shown {
  fn text(self) -> Text {
    match self {
      :found(place) => "found at {place}"
      :ambiguous(places) => "ambiguous: {places.map(place => place.text()).join(", or ")}"
      :missing(why) => why.text()
    }
  }
}

// Finds the best place, if it scores at least `min_score`. It's ambiguous if a separate place
// scores within `margin` of it, even one that's under `min_score`. A `region` works as it does for
// `find_all`.
pub fn find_one(
  screen: Picture,
  reference: Reference,
  min_score: Score = default_min_score,
  margin: Margin = default_margin,
  region: Rect? = none,
) -> Outcome {
  claim if is_right_at_each_scale(screen, reference) {
    is_plain_outcome(result, region, screen, reference, min_score, margin)
  }

  // Nobody clicks on a guess: a lone answer beats all the rest of the searched area by more than
  // the margin.
  claim if is_right_at_each_scale(screen, reference) and result is :found(only) {
    every rival: Match {
      if rival.is_real_in(region, screen, reference) and are_separate(rival.bounds, only.bounds) {
        only.score - rival.score > margin
      }
    }
  }

  // A rival may be as far as the margin under the minimum.
  min_kept = max(min_score - margin, -1)
  Findings { layers, best, .. } = scan_each_scale(screen, reference, min_kept, margin, region)
  places = contenders(layers, min_score, margin)
  match places {
    [] => :missing(miss(screen, reference, region, best))
    [only] => :found(only)
    else => :ambiguous(places)
  }
}

// A plain scan gives these places that reach the minimum, or this miss.
spec fn is_plain_answer(
  answer: Matches,
  region: Rect?,
  screen: Picture,
  reference: Reference,
  min_score: Score,
) -> Bool {
  match answer {
    :found(all) => all.size >= 1 and are_plain_matches(all, region, screen, reference, min_score)
    :missing(why) => is_plain_miss(why, region, screen, reference, min_score)
  }
}

// The best place reaches the minimum, and a plain scan gives these places within the margin of it.
spec fn is_plain_outcome(
  outcome: Outcome,
  region: Rect?,
  screen: Picture,
  reference: Reference,
  min_score: Score,
  margin: Margin,
) -> Bool {
  match outcome {
    :found(only) => only.score >= min_score
      and are_plain_matches([only], region, screen, reference, only.score - margin)
    :ambiguous(all) => all.size >= 2
      and all[0].score >= min_score
      and are_plain_matches(all, region, screen, reference, all[0].score - margin)
    :missing(why) => is_plain_miss(why, region, screen, reference, min_score)
  }
}

// The matches of a plain scan, which ranks every position in the region that reaches the floor at
// every scale, and keeps each that's separate from all that it has kept. Only one list meets all
// three conditions.
spec fn are_plain_matches(
  all: [Match],
  region: Rect?,
  screen: Picture,
  reference: Reference,
  floor: Millionths,
) -> Bool {
  (every one in all {
    one.is_real_in(region, screen, reference) and one.score >= floor
  })
    and are_ranked_apart(all)
    and every one: Match {
      if one.is_real_in(region, screen, reference) and one.score >= floor {
        is_merged_into(one, all)
      }
    }
}

// No position reaches the minimum, and this is the reason that a plain scan would give.
spec fn is_plain_miss(
  why: Miss,
  region: Rect?,
  screen: Picture,
  reference: Reference,
  min_score: Score,
) -> Bool {
  has_room = any scale: Scale {
    reference.at_scale(scale) is some(sized) and is_room_for(sized.bounds, region, screen)
  }

  match why {
    :screen_too_small => not has_room
    :blank_screen => has_room and every one: Match { not one.is_real_in(region, screen, reference) }
    :closest(near) => near.place.is_real_in(region, screen, reference)
      and near.place.score < min_score
      and every one: Match {
        if one.is_real_in(region, screen, reference) { near.place.is_as_good_as(one) }
      }
  }
}

// A box of this size is on the screen and in the region, if it's put at the region's corner.
spec fn is_room_for(box: Rect, region: Rect?, screen: Picture) -> Bool {
  if region is some(outer) {
    box.width <= outer.width
      and box.height <= outer.height
      and outer.x + box.width <= screen.width
      and outer.y + box.height <= screen.height
  } else {
    box.width <= screen.width and box.height <= screen.height
  }
}

fn miss(screen: Picture, reference: Reference, region: Rect?, best: Match?) -> Miss {
  if best is some(place) {
    sized = reference.at_scale(place.scale) else panic("a match is at one of its scales")
    Rect { x, y, .. } = place.bounds
    return :closest(NearMiss { place, difference: difference(screen, sized, x, y) })
  }

  has_room = reference.scales().any(scale => {
    reference.at_scale(scale) is some(sized) and sized.positions(screen, region) is not none
  })

  if has_room { :blank_screen } else { :screen_too_small }
}
