// Twins that stand close together.
import iconfind { Picture, Reference, find_all, find_one }
import ./drawing { Canvas, button }

fn search(screen: Canvas, icon: Canvas) -> Text {
  find_one(screen.picture(), Reference.new(icon.picture())).text()
}

test "two buttons that share a border are ambiguous" {
  var screen = Canvas.new(20, 16, 255)
  screen.stamp(button(), 2, 2)
  expect search(screen, button()) == "found at (2, 2) with score 1.000000"

  screen.stamp(button(), 2, 6)
  expect search(screen, button())
    == "ambiguous: (2, 2) with score 1.000000, or (2, 6) with score 1.000000"
}

test "each row of a table is found" {
  corners = List.filled_by(10, row => (2, 2 + 4 * row))
  var screen = Canvas.new(20, 45, 255)
  for (x, y) in corners { screen.stamp(button(), x, y) }
  expect find_all(screen.picture(), Reference.new(button().picture())) is :found(all)
    and all.map(found => (Int(found.x), Int(found.y))) == corners
}

test "two round icons on a diagonal are ambiguous" {
  var icon = Canvas.new(24, 24, 255), screen = Canvas.new(60, 60, 128)
  icon.stamp(Canvas.new(8, 8, 0), 8, 8)
  for at, edit pixel in icon.pixels {
    if (2 * (at % 24) - 23).pow(2) + (2 * (at / 24) - 23).pow(2) > 576 { pixel.1 = 0 }
  }

  screen.stamp(icon, 2, 2)
  screen.stamp(icon, 23, 23)
  expect search(screen, icon)
    == "ambiguous: (2, 2) with score 1.000000, or (23, 23) with score 1.000000"
}

// A row or a column of 0, 255, 0 and so on.
fn stripes(length: Size, is_row: Bool) -> Picture {
  grays = List.filled_by(length, at => u8(at % 2 * 255))
  if is_row { Picture.new(length, 1, grays, :gray) } else { Picture.new(1, length, grays, :gray) }
}

test "two pixels are half of four, and aren't half of five" {
  (is_row, twin) = each((true, "(2, 0)"), (false, "(0, 2)"))
  expect find_one(stripes(6, is_row), Reference.new(stripes(4, is_row))).text()
    == "ambiguous: (0, 0) with score 1.000000, or {twin} with score 1.000000"
  expect find_one(stripes(7, is_row), Reference.new(stripes(5, is_row))).text()
    == "found at (0, 0) with score 1.000000"
}
