import iconfind { Match, Point, Rect, Reference, Score, find_all }
import ./drawing { Canvas, badge, drawn, worn_badge }

fn positions(screen: Canvas, icon: Canvas, min_score: Score = 0.9) -> List<(Int, Int)> {
  match find_all(screen.picture(), Reference.new(icon.picture()), min_score) {
    :found(matches) => matches.map(found => (Int(found.x), Int(found.y)))
    :missing(_) => []
  }
}

test "an icon is found in each corner, on any background" {
  x = each(0, 65)
  y = each(0, 7)
  var screen = Canvas.new(70, 12, each(0, 140, 255))
  screen.stamp(badge(), x, y)
  expect positions(screen, badge()) == [(x, y)]
}

test "an icon is found on a dimmed, brightened or washed out screen" {
  (divisor, lift) = each((u8(3), u8(0)), (u8(1), u8(30)), (u8(10), u8(220)))
  var screen = Canvas.new(20, 12, 140)
  screen.stamp(badge(), 9, 4)
  for edit pixel in screen.pixels { pixel.0 = pixel.0 / divisor + lift }
  expect positions(screen, badge(), 0.999) == [(9, 4)]
}

test "matches are ranked by score, and then in reading order" {
  var screen = Canvas.new(20, 14, 140)
  screen.stamp(worn_badge(), 0, 0)
  screen.stamp(badge(), 2, 8)
  screen.stamp(badge(), 12, 1)
  expect positions(screen, badge()) == [(12, 1), (2, 8), (0, 0)]
  expect positions(screen, badge(), 1) == [(12, 1), (2, 8)]
}

test "a soft blob matches at many offsets, and is reported once" {
  blob = drawn(["12321", "24642", "36963", "24642", "12321"])
  var screen = Canvas.new(15, 15, 0)
  screen.stamp(blob, 5, 6)
  expect Reference.new(blob.picture()).score_at(screen.picture(), 6, 6) is some(s) and s > 0.5
  expect positions(screen, blob, 0.5) == [(5, 6)]
}

test "a transparent border moves neither the click, nor merges neighbors" {
  padded = drawn([".....", "...09", "...95"])
  var screen = Canvas.new(12, 4, 140)
  screen.stamp(padded, 1, 1)
  screen.stamp(padded, 3, 1)
  expect positions(screen, padded, 1) == [(1, 1), (3, 1)]

  first = Match { x: 1, y: 1, bounds: Rect { x: 4, y: 2, width: 2, height: 2 }, score: 1 }
  expect find_all(screen.picture(), Reference.new(padded.picture())) is :found(all)
    and all[0] == first
  expect first.center() == Point { x: 5, y: 3 }
}

test "a blank screen has no match, however low the minimum" {
  screen = Canvas.new(9, 9, 140).picture()
  expect find_all(screen, Reference.new(badge().picture()), -1) is :missing(:blank_screen)
}

test "a screen that's too small is told apart from one that lacks the icon" {
  screen = each(Canvas.new(4, 9, 0), Canvas.new(9, 4, 0)).picture()
  expect find_all(screen, Reference.new(badge().picture())) is :missing(:screen_too_small)
}
