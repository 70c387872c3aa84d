// An interface test in miniature. It draws a toolbar on a dimmed screen, and looks for three icons.
// A real test would get its pixels from a screenshot tool and an image decoder.
import iconfind { Picture, Reference, find_one }

const icon_size = 9

// # is ink, a dot is the button's face, and a space is transparent.
const plus = """
   .......
  ....#....
  ....#....
  ....#....
  .#######.
  ....#....
  ....#....
  ....#....
   .......
  """

const cross = """
   .......
  .#.....#.
  ..#...#..
  ...#.#...
  ....#....
  ...#.#...
  ..#...#..
  .#.....#.
   .......
  """

const minus = """
   .......
  .........
  .........
  .........
  .#######.
  .........
  .........
  .........
   .......
  """

// The RGBA bytes of one of an icon's pixels.
fn color(art: Str, x: Size, y: Size) -> [u8; 4] {
  match art.lines()[y].get(x) else ' ' {
    '#' => [20, 40, 120, 255]
    '.' => [240, 240, 250, 255]
    else => [0, 0, 0, 0]
  }
}

fn icon(art: Str) -> Picture {
  var bytes = List<u8>()
  for y in 0..icon_size {
    for x in 0..icon_size { bytes.extend(color(art, x, y)) }
  }

  Picture.new(icon_size, icon_size, bytes)
}

// The icons in a row on a gray bar, at half their brightness, as if behind a dialog.
fn screenshot(arts: [Str]) -> Picture {
  (width, height) = (80, 20)
  var bytes = List.filled(width * height * 3, u8(100))
  for index, art in arts {
    for y in 0..icon_size {
      for x in 0..icon_size {
        pixel = color(art, x, y)
        at = ((5 + y) * width + 10 + 20 * index + x) * 3
        if pixel[3] == 0 { continue }
        for channel in 0..3 { bytes[at + channel] = pixel[channel] / 2 }
      }
    }
  }

  Picture.new(width, height, bytes, :rgb)
}

// Prints an X for each pixel that's more red than not.
fn print_difference(difference: Picture) {
  for row in difference.bytes.chunks(4 * difference.width) {
    var line = "  "
    for pixel in row.chunks(4) {
      line.add(if pixel[3] == 0 { " " } else if pixel[1] < pixel[0] / 2 { "X" } else { "." })
    }

    Console.print(line.trim_end())
  }
}

fn main() {
  screen = screenshot([cross, plus, cross])
  for (name, art) in [("plus", plus), ("cross", cross), ("minus", minus)] {
    outcome = find_one(screen, Reference.new(icon(art)))
    Console.print("{name}: {outcome}")
    match outcome {
      :found(button) => Console.print("  click at ({button.center().x}, {button.center().y})")
      :missing(:closest(near)) => print_difference(near.difference)
      :ambiguous(_) | :missing(_) => {}
    }
  }
}
