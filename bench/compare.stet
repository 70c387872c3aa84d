// Compares the built package with a plain scan, on parts of the suite's screens. They're too large
// for `stet test`, which doesn't optimize.
//
//     compare [SCENES]
import iconfind { Margin, Match, Miss, Picture, Rect, Reference, Score, find_all, find_one }
import parallel
import random { Rng }
import ./desktop { application, button, dialog, icon }
import ./paint { Canvas }

data Disagreement { scene: Int }

// A score, a row and a column.
type Place = (Score, Int, Int)

type Answer = found(List<Place>) | ambiguous(List<Place>) | missing(Place?)

// Each position that has a score, best first.
fn plain_ranking(screen: Picture, reference: Reference) -> List<Place> {
  var all = List<Place>()
  for y in -reference.height..screen.height {
    for x in -reference.width..screen.width {
      all.push((reference.score_at(screen, x, y) else continue, y, x))
    }
  }

  all.sorted_by(place => -place.0.units)
}

// Keeps each position that reaches the floor, if it's separate from each better one that was kept.
fn plain_places(ranked: [Place], bounds: Rect, floor: Score) -> List<Place> {
  var kept = List<Place>()
  for (score, y, x) in ranked {
    if score < floor { break }
    if kept.all(
      other => 2 * (other.2 - x).abs() >= bounds.width or 2 * (other.1 - y).abs() >= bounds.height
    ) {
      kept.push((score, y, x))
    }
  }

  kept
}

fn to_places(matches: [Match]) -> List<Place> {
  matches.map(found => (found.score, Int(found.y), Int(found.x)))
}

fn closest(miss: Miss) -> Place? {
  if miss is :closest(near) { to_places([near.place])[0] } else { none }
}

// Whether both searches give the places that follow from the plain ranking.
fn agrees_at(
  screen: Picture,
  reference: Reference,
  ranked: [Place],
  min_score: Score,
  margin: Margin,
) -> Bool {
  all: Answer = match find_all(screen, reference, min_score) {
    :found(found) => :found(to_places(found))
    :missing(miss) => :missing(closest(miss))
  }

  one: Answer = match find_one(screen, reference, min_score, margin) {
    :found(only) => :found(to_places([only]))
    :ambiguous(rivals) => :ambiguous(to_places(rivals))
    :missing(miss) => :missing(closest(miss))
  }

  matches = plain_places(ranked, reference.bounds, min_score)
  best = matches.first() else return all == :missing(ranked.first()) and one == all
  rivals = plain_places(ranked, reference.bounds, max(best.0 - margin, -1))
  all == :found(matches)
    and one == if rivals.size == 1 { :found(rivals) } else { :ambiguous(rivals) }
}

// Cuts a screen out of the desktop, and puts some copies of the target on it. Some are smudged, so
// that rivals score a little less than the best.
fn screenshot(
  edit rng: Rng,
  desktop: Picture,
  target: Canvas,
  room: (Int, Int),
  copies: Size,
) -> Picture {
  (width, height) = (target.width + room.0, target.height + room.1)
  box = Rect {
    x: rng.below(desktop.width - width),
    y: rng.below(desktop.height - height),
    width,
    height,
  }

  var canvas = Canvas { width, height, bytes: (desktop.crop(box) else panic("it's inside")).bytes }
  (x, y) = (rng.below(room.0), rng.below(room.1))
  for number in 0..copies {
    // Copies of a dialog would cover each other, unless they're put at opposite ends.
    at = if number == 0 {
      (x / 8, y)
    } else if number == 1 {
      (room.0 - x / 8, y / 2)
    } else {
      (rng.below(room.0), rng.below(room.1))
    }

    canvas.place(target, at.0, at.1)
    if rng.chance(0.5) {
      (left, top) = (at.0 + rng.below(target.width), at.1 + rng.below(target.height))
      canvas.fill(Rect { x: left, y: top, width: 1 + target.width / 8, height: 2 }, [128, 128, 128])
    }
  }

  divisor = [u8(1), 1, 3, 20][rng.below(4)]
  for edit byte in canvas.bytes { byte /= divisor }
  canvas.picture(is_bgra: rng.chance(0.5))
}

// Gives half of the targets a transparent border, which may hang off the screen.
fn bordered(edit rng: Rng, target: Canvas) -> Canvas {
  if rng.chance(0.5) { return target }
  (left, top) = (rng.below(24), rng.below(24))
  var canvas = Canvas.new(left + target.width + rng.below(24), top + target.height + rng.below(24))
  canvas.place(target, left, top)
  canvas
}

// Tries a usual minimum with some margins. Then it puts the minimum, and the margin, exactly at
// each of the best places' scores, and just past them.
fn agrees(edit rng: Rng, screen: Picture, target: Canvas) -> Bool {
  reference = Reference.new(bordered(edit rng, target).picture()) catch _ { return true }
  ranked = plain_ranking(screen, reference)

  min_scores: [Score; 4] = [0.3, 0.7, 0.9, 0.9]
  min_score = min_scores[rng.below(4)]
  var settings: List<(Score, Margin)> = [(min_score, 0), (min_score, 0.02), (min_score, 0.25)]
  for (score, _, _) in plain_places(ranked, reference.bounds, 0).first_items(4) {
    best = ranked[0].0
    settings.extend([(score, 0.02), (min(score + 0.000001, 1), 0.02)])
    settings.extend([(best, best - score), (best, max(best - score - 0.000001, 0))])
  }

  settings.all(((least, margin)) => agrees_at(screen, reference, ranked, least, margin))
}

// A plain scan for a dialog is slow, so it only gets a wide strip to move in.
fn target_and_room(edit rng: Rng, scene: Int) -> (Canvas, (Int, Int)) {
  if scene % 25 == 0 {
    target = dialog(edit rng)
    return (target, (target.width * 4 / 3, rng.between(10, 40)))
  }

  target = if rng.chance(0.75) {
    icon(edit rng, rng.between(12, 48), rng.chance(0.5))
  } else {
    button(edit rng, rng.below(1000))
  }

  (target, (rng.between(100, 300), rng.between(60, 200)))
}

fn main() {
  count = Env.args().first()?.to_int() else 100
  desktops = parallel.filled_by(2, number => {
    var rng = random.new(number)
    application(edit rng, 1920, 1080, is_photo: number == 0).picture()
  })

  results = parallel.filled_by(count, scene => {
    var rng = random.stream(1, scene)
    (target, room) = target_and_room(edit rng, scene)
    screen = screenshot(edit rng, desktops[rng.below(2)], target, room, copies: scene % 4)
    agrees(edit rng, screen, target)
  })

  if results.find(false) is some(scene) { fail Disagreement { scene } }
  Console.print("{count} scenes agree with a plain scan")
}
