// Compares the searches and each of the scan's methods with the plain search, at one scale.
import random { Rng }
import ./score { Margin }
import ./tests/agreement { Case, any_settings }
import ./tests/drawing { Canvas, badge, drawn, worn_badge }
import ./tests/plain { Place }
import ./tests/scenes {
  add_boxes, add_pinholes, any_border, boxy_icon, fade, punch_holes, round_off, speckled,
  usable_icon,
}

fn place_of(hit: Hit, reference: Reference) -> Place {
  box = reference.bounds
  bounds = Rect { ..box, x: hit.x, y: hit.y }
  Place { x: hit.x - box.x, y: hit.y - box.y, bounds, score: hit.score, scale: 100 }
}

// The hits that still reach the bar, best first.
fn wanted_hits(tally: Tally) -> List<Hit> {
  all = List.filled_by(tally.hits.size(), at => tally.hits.get(at) else panic("it's in the list"))
  all.filter(hit => hit.score >= tally.bar).sorted_by(hit => hit.rank())
}

// A search takes the cheapest method, so this forces each of the others too.
fn expect_each_method(case: Case, min_score: Score, margin: Margin) {
  case.expect_agreement(min_score, margin)

  Case { reference, region, ranked, .. } = case
  (screen, goal) = (case.screen.picture(), Goal { min_kept: min_score, margin, region })
  wanted = ranked.filter(place => place.score >= max(min_score, ranked[0].score - margin))
  for policy in Policy.all {
    found = scan(screen, reference, goal, policy)
    expect wanted_hits(found).map(hit => place_of(hit, reference)) == wanted
    expect found.best.map(hit => place_of(hit, reference)) == ranked.first()

    // It also agrees if another scale has set a bar, which a hit only just reaches.
    bar = (wanted.get(wanted.size / 2) else ranked.first() else continue).score
    later = scan(screen, reference, Goal { ..goal, starting_bar: bar }, policy)
    kept = wanted_hits(later)
    expect kept.map(hit => place_of(hit, reference)) == wanted.filter(place => place.score >= bar)
    expect later.best == found.best
  }
}

// Searches the whole screen, or expects a refusal if the icon is featureless.
fn try_search(screen: Canvas, icon: Canvas, min_score: Score, margin: Margin) {
  if plain.is_featureless(icon) {
    expect Reference.new(icon.picture()) fails _
    return
  }

  expect_each_method(Case.new(screen, icon), min_score, margin)
}

// Puts a few copies of a new icon on a screen with this many positions, and searches it.
fn try_scene(edit rng: Rng, icon_size: (Int, Int), positions: (Int, Int)) {
  var icon = speckled(edit rng, icon_size.0, icon_size.1)
  punch_holes(edit rng, edit icon)
  var screen = speckled(edit rng, icon.width + positions.0 - 1, icon.height + positions.1 - 1)
  for _ in 0..rng.below(4) {
    screen.stamp(icon, rng.below(positions.0), rng.below(positions.1))
  }

  punch_holes(edit rng, edit screen)  // A screen's alpha is ignored.

  (min_score, margin) = any_settings(edit rng)
  try_search(screen, icon.bordered(any_border(edit rng)), min_score, margin)
}

test "small screens give a plain scan's answers" (seed: u64) {
  var rng = random.new(seed)
  icon_size = (1 + rng.below(9), 1 + rng.below(7))
  positions = (1 + rng.below(16), 1 + rng.below(12))
  try_scene(edit rng, icon_size, positions)
}

test "wide screens and tall ones give a plain scan's answers" (seed: u64, is_wide: Bool) {
  var rng = random.new(seed)
  icon_size = (1 + rng.below(6), 1 + rng.below(5))
  (long, short) = (60 + rng.below(80), 1 + rng.below(3))
  try_scene(edit rng, icon_size, if is_wide { (long, short) } else { (short, long) })
}

test "references that have sketches give a plain scan's answers" (seed: u64) {
  set_time_limit(120s)
  var rng = random.new(seed)
  var icon = boxy_icon(edit rng, (8, 36))
  if rng.chance(0.4) { round_off(edit icon) }
  add_pinholes(edit rng, edit icon, most: 2)

  (long, short) = (rng.between(1, 60), rng.between(1, 6))
  (columns, rows) = if rng.chance(0.5) { (long, short) } else { (short, long) }
  var screen = speckled(edit rng, icon.width + columns - 1, icon.height + rows - 1)
  add_boxes(edit rng, edit screen)
  for _ in 0..rng.below(3) { screen.stamp(icon, rng.below(columns), rng.below(rows)) }
  min_scores: [Score; 4] = [0.5, 0.8, 0.9, 1]
  margins: [Margin; 3] = [0, 0.02, 0.2]
  (min_score, margin) = (min_scores[rng.below(4)], margins[rng.below(3)])
  try_search(screen, icon.bordered(any_border(edit rng)), min_score, margin)
}

// Puts copies of an icon on a screen, each with a different scratch, so that their scores differ.
fn add_worn_copies(edit rng: Rng, edit screen: Canvas, icon: Canvas) {
  for _ in 0..rng.between(2, 5) {
    var worn = copy icon
    for _ in 0..rng.below(12) {
      worn.pixels[rng.below(worn.pixels.size)].0 = u8(rng.below(256))
    }

    screen.stamp(
      worn,
      rng.between(0, screen.width - icon.width),
      rng.between(0, screen.height - icon.height),
    )
  }
}

// It's some way in from each edge, so its blocks and cells seldom line up with the screen's.
fn inner_region(edit rng: Rng, screen: Canvas) -> Rect {
  (x, y) = (rng.between(1, 40), rng.between(1, 15))
  Rect { x, y, width: screen.width - x - rng.below(20), height: screen.height - y - rng.below(10) }
}

// Searches with the minimum, and then the margin, exactly at a rival's score and just past it.
fn try_rivals(edit rng: Rng, sides: (Int, Int), positions: (Int, Int), has_region: Bool) {
  var icon = usable_icon(edit rng, sides)
  if rng.chance(0.4) { round_off(edit icon) }
  if plain.is_featureless(icon) { return }

  var screen = speckled(edit rng, icon.width + positions.0 - 1, icon.height + positions.1 - 1)
  add_boxes(edit rng, edit screen)
  add_worn_copies(edit rng, edit screen, icon)
  icon = icon.bordered(any_border(edit rng))
  region: Rect? = if has_region { inner_region(edit rng, screen) } else { none }
  case = Case.new(screen, icon, region)
  expect not case.ranked.is_empty()
  for (min_score, margin) in case.borderline_settings(edit rng) {
    expect_each_method(case, min_score, margin)
  }
}

test "a rival counts up to exactly its score, on a screen of many tiles" {
  set_time_limit(120s)
  var rng = random.new(each(0..8))
  positions = (rng.between(130, 280), rng.between(40, 90))
  try_rivals(edit rng, (8, 20), positions, has_region: each(false, true))
}

test "a rival counts up to exactly its score, with the coarsest sketches" {
  set_time_limit(120s)
  var rng = random.new(each(0..4))
  positions = (rng.between(130, 170), rng.between(34, 50))
  try_rivals(edit rng, (33, 44), positions, has_region: each(false, true))
}

test "each method keeps to a region that holds a copy, or cuts it by a pixel" (seed: u64) {
  set_time_limit(120s)
  var rng = random.new(seed)
  var icon = usable_icon(edit rng, (4, 36))
  var screen = speckled(edit rng, icon.width + 40, icon.height + 20)
  (x, y) = (rng.between(10, 30), rng.between(5, 15))
  screen.stamp(icon, x, y)

  [left, top, right, bottom] =
    List.filled_by(4, _ => [-1, 0, 0, 1, 5][rng.below(5)]) else panic("there are four sides")
  (width, height) = (left + icon.width + right, top + icon.height + bottom)
  region = Rect { x: x - left, y: y - top, width, height }
  icon = icon.bordered(any_border(edit rng))
  expect_each_method(Case.new(screen, icon, region), 0.9, 0.02)
}

test "very wide references and very tall ones give a plain scan's answers" (
  seed: u64,
  is_wide: Bool,
) {
  var rng = random.new(seed)
  if is_wide {
    (width, columns) = (250 + rng.below(20), 1 + rng.below(70))
    try_scene(edit rng, (width, 1), (columns, 1))
  } else {
    (height, rows) = (60 + rng.below(80), 1 + rng.below(150))
    try_scene(edit rng, (1, height), (1, rows))
  }
}

test "a reference that's too large for 32-bit sums gives a plain scan's answers" {
  set_time_limit(120s)
  var rng = random.new(each(0..4))
  try_scene(edit rng, (300, 260), (2, 2))
}

test "a lone icon is found at each offset along a flat screen" {
  offset = each(0..135)
  is_wide = each(true, false)
  var screen = if is_wide { Canvas.new(139, 5, 200) } else { Canvas.new(5, 139, 200) }
  if is_wide { screen.stamp(badge(), offset, 0) } else { screen.stamp(badge(), 0, offset) }
  try_search(screen, badge(), -1, 0.02)
}

test "of equal misses that are far apart, the first in reading order is the closest" {
  var screen = Canvas.new(80, 140, 200)
  for (x, y) in [(70, 3), (2, 9), (0, 70), (0, 135)] { screen.stamp(worn_badge(), x, y) }
  try_search(screen, badge(), each(0.9, 1), 0)
}

test "the largest sums that a tile can have don't overflow" {
  set_time_limit(120s)
  (ground, mark) = each((u8(255), u8(0)), (u8(0), u8(255)))
  var icon = Canvas.new(257, 129, ground), screen = Canvas.new(258, 130, 255)
  for at in 0..900 { icon.pixels[at * 31].0 = mark }
  for at in 0..20 { screen.pixels[at * 1001].0 = 0 }
  try_search(screen, icon, -1, 0)
}

test "a black window whose squares don't fit in 32 bits gives a plain scan's answers" {
  set_time_limit(120s)
  var icon = Canvas.new(512, 257, 90), screen = Canvas.new(512, 257, 0)
  icon.pixels[7].0 = 0
  for at in 0..40 {
    (icon.pixels[at * 3001].0, screen.pixels[at * 3001].0) = (255, 200)
  }

  try_search(screen, icon, 0.9, 0.02)
}

test "products that don't fit in 32 bits give a plain scan's answers" {
  set_time_limit(120s)
  var icon = Canvas.new(512, 257, 0)
  icon.stamp(Canvas.new(512, 80, 255), 0, 0)
  try_search(icon, icon, 0.9, 0.02)
}

// Floats lose the most on a window that's barely textured, far from the middle gray, and beside
// strong contrast.
test "faint twins tie exactly, whatever the floats lose" (seed: u64, is_light: Bool) {
  set_time_limit(120s)
  var rng = random.new(seed)
  var icon = boxy_icon(edit rng, (8, 26), ground: 0)
  fade(edit icon, is_light)

  var screen = Canvas.new(3 * icon.width, icon.height + 1, 0)
  for edit pixel in screen.pixels { pixel.0 = 255 * u8(rng.below(2)) }
  screen.stamp(icon, rng.below(4), 0)
  screen.stamp(icon, 2 * icon.width - rng.below(4), 1)
  try_search(screen, icon, 1, 0)
}

test "one speck is enough to keep a block from being ruled out" {
  // With two visible pixels, a speck that's 2 levels off is just enough for a window to have a
  // score.
  var screen = Canvas.new(130, 1, 100)
  screen.pixels[each(0..130)].0 = each(101, 102)
  try_search(screen, drawn(["0.9"]), -1, 0)
}

test "a window that's only just textured counts, even if the rest of its block is at its mean" {
  var screen = Canvas.new(40, 6, 101)
  (screen.pixels[45].0, screen.pixels[46].0) = (100, 102)
  try_search(screen, drawn(["09"]), 0.9, 0)
}
