// Compares the built package with a plain scan, on parts of the suite's screens. They're too large
// for `stet test`, which doesn't optimize.
//
//     compare [SCENES] [SCALED_SCENES]
import iconfind { Margin, Match, Picture, Rect, Reference, Score, find_all, find_one }
import parallel
import random { Rng }
import ./desktop { application, button, dialog, icon }
import ./measure { closest }
import ./paint { Canvas }

data Disagreement { scene: Int }

type Answer = found(List<Match>) | ambiguous(List<Match>) | missing(Match?)

// Each position that has a score at each scale, best first.
fn plain_ranking(screen: Picture, reference: Reference) -> List<Match> {
  var all = List<Match>()
  for scale in reverse 25..401 {
    sized = reference.at_scale(scale) else continue
    for y in -sized.height..screen.height {
      for x in -sized.width..screen.width {
        score = sized.score_at(screen, x, y) else continue
        bounds = Rect { ..sized.bounds, x: x + sized.bounds.x, y: y + sized.bounds.y }
        all.push(Match { x, y, bounds, score, scale })
      }
    }
  }

  all.sorted_by(place => -place.score.units)
}

fn are_separate(a: Rect, b: Rect) -> Bool {
  (2 * a.x + a.width - 2 * b.x - b.width).abs() >= min(a.width, b.width)
    or (2 * a.y + a.height - 2 * b.y - b.height).abs() >= min(a.height, b.height)
}

// Keeps each position that reaches the floor, if it's separate from each better one that was kept.
fn plain_places(ranked: [Match], floor: Score) -> List<Match> {
  var kept = List<Match>()
  for place in ranked {
    if place.score < floor { break }
    if kept.all(other => are_separate(place.bounds, other.bounds)) { kept.push(place) }
  }

  kept
}

// Whether both searches give the places that follow from the plain ranking.
fn agrees_at(
  screen: Picture,
  reference: Reference,
  ranked: [Match],
  min_score: Score,
  margin: Margin,
  region: Rect?,
) -> Bool {
  all: Answer = match find_all(screen, reference, min_score, region) {
    :found(found) => :found(found)
    :missing(miss) => :missing(closest(miss))
  }

  one: Answer = match find_one(screen, reference, min_score, margin, region) {
    :found(only) => :found([only])
    :ambiguous(rivals) => :ambiguous(rivals)
    :missing(miss) => :missing(closest(miss))
  }

  matches = plain_places(ranked, min_score)
  best = matches.first() else return all == :missing(ranked.first()) and one == all
  rivals = plain_places(ranked, max(best.score - margin, -1))
  all == :found(matches)
    and one == if rivals.size == 1 { :found(rivals) } else { :ambiguous(rivals) }
}

fn cut_from(edit rng: Rng, desktop: Picture, width: Size, height: Size) -> Canvas {
  box = Rect {
    x: rng.below(desktop.width - width),
    y: rng.below(desktop.height - height),
    width,
    height,
  }

  Canvas { width, height, bytes: (desktop.crop(box) else panic("it's inside")).bytes }
}

// Cuts a screen out of the desktop, and puts some copies of the target on it. Some are smudged, so
// that rivals score a little less than the best.
fn screenshot(
  edit rng: Rng,
  desktop: Picture,
  target: Canvas,
  room: (Int, Int),
  copies: Size,
) -> Picture {
  var canvas = cut_from(edit rng, desktop, target.width + room.0, target.height + room.1)
  (x, y) = (rng.below(room.0), rng.below(room.1))
  for number in 0..copies {
    // Copies of a dialog would cover each other, unless they're put at opposite ends.
    at = if number == 0 {
      (x / 8, y)
    } else if number == 1 {
      (room.0 - x / 8, y / 2)
    } else {
      (rng.below(room.0), rng.below(room.1))
    }

    canvas.place(target, at.0, at.1)
    if rng.chance(0.5) {
      (left, top) = (at.0 + rng.below(target.width), at.1 + rng.below(target.height))
      canvas.fill(Rect { x: left, y: top, width: 1 + target.width / 8, height: 2 }, [128, 128, 128])
    }
  }

  divisor = [u8(1), 1, 3, 20][rng.below(4)]
  for edit byte in canvas.bytes { byte /= divisor }
  canvas.picture(is_bgra: rng.chance(0.5))
}

// Gives half of the targets a transparent border, which may hang off the screen.
fn bordered(edit rng: Rng, target: Canvas) -> Canvas {
  if rng.chance(0.5) { return target }
  (left, top) = (rng.below(24), rng.below(24))
  var canvas = Canvas.new(left + target.width + rng.below(24), top + target.height + rng.below(24))
  canvas.place(target, left, top)
  canvas
}

// Searches the whole screen, and then a region that leaves out some of the ranking's positions.
fn agrees(edit rng: Rng, screen: Picture, reference: Reference) -> Bool {
  ranked = plain_ranking(screen, reference)
  if not agrees_in(edit rng, screen, reference, ranked, none) { return false }

  (x, y) = (rng.below(50), rng.below(10))
  (right, bottom) = (screen.width + rng.between(-50, 10), screen.height + rng.between(-10, 2))
  inside = ranked.filter(place => {
    x <= place.bounds.x <= right - place.bounds.width
      and y <= place.bounds.y <= bottom - place.bounds.height
  })

  agrees_in(edit rng, screen, reference, inside, Rect {
    x,
    y,
    width: right - x,
    height: bottom - y,
  })
}

// Tries a usual minimum with some margins. Then it puts the minimum, and the margin, exactly at
// each of the best places' scores, and just past them.
fn agrees_in(
  edit rng: Rng,
  screen: Picture,
  reference: Reference,
  ranked: [Match],
  region: Rect?,
) -> Bool {
  min_scores: [Score; 4] = [0.3, 0.7, 0.9, 0.9]
  min_score = min_scores[rng.below(4)]
  var settings: List<(Score, Margin)> = [(min_score, 0), (min_score, 0.02), (min_score, 0.25)]
  for place in plain_places(ranked, 0).first_items(4) {
    (best, score) = (ranked[0].score, place.score)
    settings.extend([(score, 0.02), (min(score + 0.000001, 1), 0.02)])
    settings.extend([(best, best - score), (best, max(best - score - 0.000001, 0))])
  }

  settings.all(((least, margin)) => agrees_at(screen, reference, ranked, least, margin, region))
}

// A plain scan for a dialog is slow, so it only gets a wide strip to move in.
fn target_and_room(edit rng: Rng, scene: Int) -> (Canvas, (Int, Int)) {
  if scene % 25 == 0 {
    target = dialog(edit rng)
    return (target, (target.width * 4 / 3, rng.between(10, 40)))
  }

  target = if rng.chance(0.75) {
    icon(edit rng, rng.between(12, 48), rng.chance(0.5))
  } else {
    button(edit rng, rng.below(1000))
  }

  (target, (rng.between(100, 300), rng.between(60, 200)))
}

// Draws one icon anew at a few scales, as displays would, and looks for it at those and others.
// None is featureless, so a refusal is a disagreement.
fn agrees_at_scales(edit rng: Rng, desktop: Picture) -> Bool {
  (style, least_side, is_solid) = (rng.below(1000), rng.between(12, 32), rng.chance(0.5))
  scales = List.filled_by(rng.between(2, 5), _ => {
    if rng.chance(0.7) { 25 * rng.between(4, 8) } else { rng.between(50, 250) }
  })

  // One that's shrunk keeps 15 pixels a side, which leaves plenty if it's round and has a hole.
  side = scales.filter(scale => scale < 100).map(scale => max(least_side, 1500 / scale)).max()
    else least_side

  var canvas = cut_from(edit rng, desktop, rng.between(200, 300), rng.between(100, 200))
  for _ in 0..rng.below(4) {
    drawn = styled_icon(style, side * scales[rng.below(scales.size)] / 100, is_solid)
    canvas.place(
      drawn,
      rng.below(canvas.width - drawn.width),
      rng.below(canvas.height - drawn.height),
    )
  }

  target = bordered(edit rng, styled_icon(style, side, is_solid))
  reference = Reference.new(target.picture()).with_scales(scales) catch _ { return false }
  agrees(edit rng, canvas.picture(), reference)
}

fn styled_icon(style: Int, side: Size, is_solid: Bool) -> Canvas {
  var look = random.new(style)
  icon(edit look, side, is_solid)
}

fn main() {
  count = Env.args().first()?.to_int() else 100
  scaled_count = Env.args().get(1)?.to_int() else 40
  desktops = parallel.filled_by(2, number => {
    var rng = random.new(number)
    application(edit rng, 1920, 1080, is_photo: number == 0).picture()
  })

  results = parallel.filled_by(count + scaled_count, scene => {
    var rng = random.stream(1, scene)
    if scene >= count { return agrees_at_scales(edit rng, desktops[scene % 2]) }
    (target, room) = target_and_room(edit rng, scene)
    screen = screenshot(edit rng, desktops[rng.below(2)], target, room, copies: scene % 4)
    reference = Reference.new(bordered(edit rng, target).picture()) catch _ { return true }
    agrees(edit rng, screen, reference)
  })

  if results.find(false) is some(scene) { fail Disagreement { scene } }
  Console.print("{results.size} scenes agree with a plain scan")
}
