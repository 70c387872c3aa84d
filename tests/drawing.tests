// Draws pictures for the other tests.
import iconfind { Picture }

// A picture that can still be drawn on. Each pixel is a gray and an alpha.
pub data Canvas { width: Size, height: Size, pixels: List<(u8, u8)> }

pub fn Canvas.new(width: Size, height: Size, gray: u8) -> Canvas {
  Canvas { width, height, pixels: List.filled(width * height, (gray, u8(255))) }
}

// A digit is a gray from 0 to 225, and a dot is transparent.
pub fn drawn(rows: [Str]) -> Canvas {
  var pixels = List<(u8, u8)>()
  for row in rows {
    for c in row.bytes {
      pixels.push(if c == '.' { (77, 0) } else { ((c - '0') * 25, 255) })
    }
  }

  Canvas { width: rows[0].size, height: rows.size, pixels }
}

// Draws an icon's opaque pixels, with its top left corner at (x, y).
pub fn Canvas.stamp(edit self, icon: Canvas, x: Int, y: Int) {
  for at, pixel in icon.pixels {
    if pixel.1 == 255 {
      @pixels[(y + at / icon.width) * @width + x + at % icon.width] = pixel
    }
  }
}

// Puts it inside a transparent border, which is this wide at the left, top, right and bottom.
pub fn Canvas.bordered(self, border: [Size; 4]) -> Canvas {
  (width, height) = (border[0] + @width + border[2], border[1] + @height + border[3])
  var pixels = List.filled(width * height, (u8(77), u8(0)))
  for at, pixel in @pixels {
    pixels[(border[1] + at / @width) * width + border[0] + at % @width] = pixel
  }

  Canvas { width, height, pixels }
}

// Makes each pixel a square of this side.
pub fn Canvas.magnified(self, side: Size) -> Canvas {
  (width, height) = (side * @width, side * @height)
  pixels = List.filled_by(width * height, at => {
    @pixels[at / width / side * @width + at % width / side]
  })

  Canvas { width, height, pixels }
}

pub fn Canvas.picture(self) -> Picture {
  var bytes = List<u8>()
  for (gray, alpha) in @pixels { bytes.extend([gray, gray, gray, alpha]) }
  Picture.new(@width, @height, bytes)
}

pub fn badge() -> Canvas { drawn([".999.", "90009", "90509", "90099", ".999."]) }

// The badge with one pixel changed.
pub fn worn_badge() -> Canvas { drawn([".999.", "90009", "90309", "90099", ".999."]) }

pub fn button() -> Canvas { drawn(["000000", "088880", "082880", "088880", "000000"]) }

// The button without its mark.
pub fn worn_button() -> Canvas { drawn(["000000", "088880", "088880", "088880", "000000"]) }
