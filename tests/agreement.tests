// Compares both searches with the plain one, for the tests that generate screens.
import iconfind { Margin, Match, Miss, Rect, Reference, Score, find_all, find_one }
import random { Rng }
import ./drawing { Canvas }
import ./plain { Place }

// What to look for and where, with the plain ranking of its positions.
pub data Case {
  screen: Canvas,
  icon: Canvas,
  scales: List<Int>,
  region: Rect?,
  reference: Reference,
  ranked: List<Place>,
}

// With no list of scales, the reference is used just as `Reference.new` gives it.
pub fn Case.new(screen: Canvas, icon: Canvas, region: Rect? = none, listed: [Int]? = none) -> Case {
  var reference = Reference.new(icon.picture()), scales: List<Int> = [100]
  if listed is some(all) { (reference, scales) = (reference.with_scales(all), copy all) }
  ranked = plain.ranking(screen, icon, scales, region)
  Case { screen, icon, scales, region, reference, ranked }
}

pub fn Case.expect_agreement(self, min_score: Score, margin: Margin) {
  matches = plain.merged(@ranked.filter(place => place.score >= min_score))
  match find_all(@screen.picture(), @reference, min_score, @region) {
    :found(all) => expect not all.is_empty() and all.map(to_place) == matches
    :missing(why) => {
      expect matches.is_empty()
      @expect_miss(why)
    }
  }

  near_best = @ranked.filter(place => @ranked[0].score - place.score <= margin)
  rivals = if matches.is_empty() { matches } else { plain.merged(near_best) }
  match find_one(@screen.picture(), @reference, min_score, margin, @region) {
    :found(only) => {
      expect [to_place(only)] == rivals
      expect not near_best.any(place => plain.are_separate(place.bounds, only.bounds))
    }
    :ambiguous(all) => expect all.size >= 2 and all.map(to_place) == rivals
    :missing(why) => {
      expect rivals.is_empty()
      @expect_miss(why)
    }
  }
}

fn Case.expect_miss(self, why: Miss) {
  closest = @ranked.first() else {
    has_room = @scales.any(scale => plain.has_room(@screen, plain.resized(@icon, scale), @region))
    expect why == if has_room { :blank_screen } else { :screen_too_small }
    return
  }

  // No score reaches the minimum, so none reaches 1 either.
  sized = Reference.new(plain.resized(@icon, closest.scale).picture())
  expect why is :closest(near)
    and to_place(near.place) == closest
    and find_one(@screen.picture(), sized, 1, region: @region) is :missing(:closest(alone))
    and near.difference == alone.difference
}

fn to_place(found: Match) -> Place {
  Place { x: found.x, y: found.y, bounds: found.bounds, score: found.score, scale: found.scale }
}

// A minimum and a margin, from all over their ranges.
pub fn any_settings(edit rng: Rng) -> (Score, Margin) {
  min_scores: [Score; 6] = [-1, -0.3, 0, 0.5, 0.9, 1]
  margins: [Margin; 4] = [0, 0.02, 0.3, 2]
  (min_scores[rng.below(6)], margins[rng.below(4)])
}

// Minimums and margins that only just take in the best place or one of its rivals, and that only
// just leave it out. There are none if no position has a score.
pub fn Case.borderline_settings(self, edit rng: Rng) -> List<(Score, Margin)> {
  // Merging a whole ranking is slow, and its start is enough to find a few rivals.
  scores = plain.merged(@ranked.first_items(2000)).first_items(4).map(place => place.score)
  best = scores.first() else return []
  var settings: List<(Score, Margin)> = [(best, 0), (min(best + 0.000001, 1), 0.02)]
  if scores.size >= 2 {
    rival = scores[rng.between(1, scores.size - 1)]
    settings.extend([(rival, 0), (min(rival + 0.000001, 1), 0.02)])
    settings.extend([(best, best - rival), (best, max(best - rival - 0.000001, 0))])
  }

  settings
}
