// Searches screens of real sizes with the built package, checks the answers and prints the times.
import iconfind { Picture, Rect, Reference, Score, find_all, find_one }
import random
import ./measure { WrongAnswer, check_time, ms_column, time_by_turns, timed }
import ./paint { gray_picture }

// Lines of text on plain panels, or with `is_noisy`, a screen that has no flat region at all.
fn text_panels(width: Size, height: Size, is_noisy: Bool) -> Picture {
  var rng = random.new(1), bytes = List<u8>()
  for y in 0..height {
    for x in 0..width {
      is_text = y % 240 < 150 and y % 24 < 10 and x % 640 < 360
      ground = [u8(250), 235, 210][x / 640 % 3]
      gray = if is_noisy or (is_text and rng.chance(0.3)) { u8(rng.below(256)) } else { ground }
      bytes.extend([gray, gray, gray, 255])
    }
  }

  Picture.new(width, height, bytes) catch _ { panic("each pixel has four bytes") }
}

// Cuts a reference out of the screen. A round one has transparent corners.
fn cut(screen: Picture, box: Rect, is_round: Bool) -> Reference {
  var bytes = copy (screen.crop(box) else panic("the box is on the screen")).bytes
  for at in 0..box.width * box.height {
    (dx, dy) = (2 * (at % box.width) + 1 - box.width, 2 * (at / box.width) + 1 - box.height)
    if is_round and dx * dx + dy * dy > box.width * box.width { bytes[4 * at + 3] = 0 }
  }

  Reference.new(Picture.new(box.width, box.height, bytes))
}

fn check_start(title: Str, answer: Str, expected: Str) {
  if not answer.starts_with(expected) { fail WrongAnswer { search: title, answer } }
}

fn print_time(title: Str, time: Duration) {
  Console.print("{title.pad_end(52)} {ms_column(time, places: 1, width: 8)} ms")
}

// Checks that a search's answer starts as expected, and prints the best of its times.
fn time_search(title: Str, expected: Str, runs: Size, search: fn() -> Text) {
  var best = 1h
  for _ in 0..runs {
    (answer, time) = timed(search)
    check_start(title, answer, expected)
    best = min(best, time)
  }

  print_time(title, best)
}

fn time_one(title: Str, screen: Picture, box: Rect, is_round: Bool = false) {
  reference = cut(screen, box, is_round)
  expected = "found at ({box.x}, {box.y}) with score 1.000000"
  time_search(title, expected, 5, () => find_one(screen, reference).text())
}

// Lines of text that were cut out of their ground, which leaves an outline with many corners.
fn lettering(width: Size, height: Size) -> Reference {
  var bytes = (text_panels(width, height, false)).bytes
  for at in 0..width * height {
    if bytes[4 * at] >= 210 { bytes[4 * at + 3] = 0 }
  }

  Reference.new(Picture.new(width, height, bytes))
}

// Flat regions are ruled out without looking at the reference's outline. So a blank screen takes
// about as long as it does for a plain box of the same size, and the limit leaves room for noise.
fn time_blank(width: Size, height: Size) {
  blank = gray_picture(3840, 2160, (_, _) => 255)
  title = "4K blank screen, {width}x{height} cut-out text"
  (cut_out, solid) = (lettering(width, height), Reference.new(text_panels(width, height, true)))
  (time, solid_time) = time_by_turns(
    runs: 3,
    first: () => find_one(blank, cut_out),
    second: () => find_one(blank, solid),
    check: (answer, _) => check_start(title, answer.text(), "no match: the searched area is blank"),
  )

  print_time(title, time)
  check_time(title, time, limit: solid_time * 10 + 300ms)
}

// The best score of a scan that takes one position at a time.
fn plain_best(screen: Picture, reference: Reference) -> Text {
  var best: Score = -1, place = (0, 0)
  for y in 0..screen.height {
    for x in 0..screen.width {
      if reference.score_at(screen, x, y) is some(score) and score > best {
        (best, place) = (score, (x, y))
      }
    }
  }

  "({place.0}, {place.1}) with score {best}"
}

// Where references are cut from. Both boxes have some text in them.
const icon = Rect { x: 1400, y: 970, width: 32, height: 32 }
const button = Rect { x: 1400, y: 970, width: 200, height: 48 }

fn time_matches_at_1080p(text: Picture, noise: Picture) {
  time_one("1080p text, 32x32 icon", text, icon)
  time_one("1080p text, round 32x32 icon", text, icon, true)
  time_one("1080p text, 200x48 button", text, button)
  time_one("1080p noise, 32x32 icon", noise, icon)
  time_one("1080p noise, 200x48 button", noise, button)
}

fn time_matches_at_4k() {
  text = text_panels(3840, 2160, false)
  time_one("4K text, round 64x64 icon", text, Rect { ..icon, width: 64, height: 64 }, true)
  time_one("4K text, 300x150 panel", text, Rect { ..icon, width: 300, height: 150 })
  time_one("4K text, the whole screen", text, Rect { x: 0, y: 0, width: 3840, height: 2160 })
}

fn time_miss(text: Picture, noise: Picture) {
  absent = cut(noise, icon, false)
  miss = find_one(text, absent).text()
  time_search("1080p text, 32x32 icon that isn't there", miss, 5, () => {
    find_one(text, absent).text()
  })

  time_search("  the same by a plain scan", miss, 1, () => {
    "no match: the closest miss is {plain_best(text, absent)}"
  })
}

fn time_all_hits(noise: Picture) {
  speck = cut(noise, Rect { ..icon, width: 4, height: 4 }, false)
  time_search("1080p noise, 4x4 icon, every position a hit", "(1400, 970)", 1, () => {
    if find_all(noise, speck, -1) is :found(all) { all[0].text() } else { "nothing" }
  })
}

// Where every row of positions ties, nothing can be ruled out.
fn time_ties(text: Picture) {
  stripes = gray_picture(1920, 1080, (_, y) => y % 2 * 99)
  for box in [icon, button] {
    striped = Reference.new(stripes.crop(box) else panic("the box is on the screen"))
    title = "1080p stripes, {box.width}x{box.height}, half the positions tie"
    time_search(title, "ambiguous: (0, 0)", 2, () => find_one(stripes, striped).text())
  }

  ramp = gray_picture(1920, 1080, (_, y) => y / 5)
  panel = cut(text, Rect { x: 1400, y: 900, width: 300, height: 150 }, false)
  title = "1080p gradient, 300x150 panel that isn't there"
  time_search(title, "no match: the closest miss is (0, ", 2, () => find_one(ramp, panel).text())
}

fn time_tiny_screen(noise: Picture) {
  scrap = noise.crop(Rect { x: 0, y: 0, width: 40, height: 30 }) else panic("it's on the screen")
  dot = cut(noise, Rect { x: 9, y: 7, width: 12, height: 12 }, false)
  time_search("40x30 screen, 12x12 icon, 1,000 times", "found at (9, 7)", 5, () => {
    List.filled_by(1000, _ => find_one(scrap, dot))[999].text()
  })
}

fn main() {
  (text, noise) = (text_panels(1920, 1080, false), text_panels(1920, 1080, is_noisy: true))
  time_matches_at_1080p(text, noise)
  time_matches_at_4k()
  time_miss(text, noise)
  time_all_hits(noise)
  time_ties(text)
  for (width, height) in [(64, 64), (340, 300), (600, 300), (3000, 40), (1200, 600)] {
    time_blank(width, height)
  }

  time_tiny_screen(noise)
}
