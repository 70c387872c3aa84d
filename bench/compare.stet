// Compares the built package with a plain scan, on parts of the suite's screens. They're too large
// for `stet test`, which doesn't optimize.
//
//     compare [SCENES]
import iconfind { Match, Miss, Picture, Rect, Reference, Score, find_all, find_one }
import parallel
import random { Rng }
import ./desktop { application, button, icon }
import ./paint { Canvas }

data Disagreement { scene: Int }

// The score, row and column of each position that has a score, best first.
fn plain_ranking(screen: Picture, reference: Reference) -> List<(Score, Int, Int)> {
  var all = List<(Score, Int, Int)>()
  for y in 0..screen.height {
    for x in 0..screen.width {
      all.push((reference.score_at(screen, x, y) else continue, y, x))
    }
  }

  all.sorted_by(place => -place.0.units)
}

// Keeps each position that reaches the floor, unless it overlaps a better one that was kept.
fn plain_places(
  ranked: [(Score, Int, Int)],
  bounds: Rect,
  floor: Score,
) -> List<(Score, Int, Int)> {
  var kept = List<(Score, Int, Int)>()
  for (score, y, x) in ranked {
    if score < floor { break }
    if kept.all(
      other => (other.2 - x).abs() >= bounds.width or (other.1 - y).abs() >= bounds.height
    ) {
      kept.push((score, y, x))
    }
  }

  kept
}

fn to_places(matches: [Match]) -> List<(Score, Int, Int)> {
  matches.map(found => (found.score, Int(found.y), Int(found.x)))
}

fn closest(miss: Miss) -> List<(Score, Int, Int)> {
  if miss is :closest(near) { to_places([near.place]) } else { [] }
}

fn agrees(edit rng: Rng, desktop: Picture) -> Bool {
  target = if rng.chance(0.75) {
    icon(edit rng, rng.between(12, 48), rng.chance(0.5))
  } else {
    button(edit rng, rng.below(1000))
  }

  (width, height) = (target.width + rng.between(100, 300), target.height + rng.between(60, 200))
  box = Rect {
    x: rng.below(desktop.width - width),
    y: rng.below(desktop.height - height),
    width,
    height,
  }

  var canvas = Canvas { width, height, bytes: (desktop.crop(box) else panic("it's inside")).bytes }
  for _ in 0..rng.below(3) {
    canvas.place(target, rng.below(width - target.width), rng.below(height - target.height))
  }

  divisor = [u8(1), 1, 3, 20][rng.below(4)]
  for edit byte in canvas.bytes { byte /= divisor }
  screen = canvas.picture(is_bgra: rng.chance(0.5))
  reference = Reference.new(target.picture()) catch _ { return true }

  min_scores: [Score; 4] = [0.3, 0.7, 0.9, 0.9]
  min_score = min_scores[rng.below(4)]
  ranked = plain_ranking(screen, reference)
  matches = plain_places(ranked, reference.bounds, min_score)
  all = match find_all(screen, reference, min_score) {
    :found(found) => to_places(found)
    :missing(miss) => closest(miss)
  }

  one = match find_one(screen, reference, min_score) {
    :found(only) => to_places([only])
    :ambiguous(rivals) => to_places(rivals)
    :missing(miss) => closest(miss)
  }

  best = matches.first() else return all == ranked.first_items(1) and one == all
  all == matches and one == plain_places(ranked, reference.bounds, best.0 - 0.02)
}

fn main() {
  count = Env.args().first()?.to_int() else 100
  desktops = parallel.filled_by(2, number => {
    var rng = random.new(number)
    application(edit rng, 1920, 1080, is_photo: number == 0).picture()
  })

  results = parallel.filled_by(count, scene => {
    var rng = random.stream(1, scene)
    agrees(edit rng, desktops[scene % 2])
  })

  if results.find(false) is some(scene) { fail Disagreement { scene } }
  Console.print("{count} scenes agree with a plain scan")
}
