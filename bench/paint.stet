// Paints smoothed shapes and text, for the benchmarks' screens.
import iconfind { Picture, Rect }
import random { Rng }

pub type Color = [u8; 3]

// Pixels in RGBA.
pub data Canvas { width: Size, height: Size, bytes: List<u8> }

// A new canvas is transparent.
pub fn Canvas.new(width: Size, height: Size) -> Canvas {
  Canvas { width, height, bytes: List.filled(4 * width * height, u8(0)) }
}

pub fn Canvas.whole(self) -> Rect { Rect { x: 0, y: 0, width: @width, height: @height } }

// Paints a share of one pixel, unless it's off the canvas.
pub fn Canvas.blend(edit self, x: Int, y: Int, color: Color, share: F64) {
  if share <= 0.0 or not (0 <= x < @width and 0 <= y < @height) { return }
  edit pixel = @bytes.chunk(y * @width + x, 4)
  for k, level in [color[0], color[1], color[2], 255] {
    pixel[k] = to_level(F64(pixel[k]) + min(share, 1.0) * (F64(level) - F64(pixel[k])))
  }
}

pub fn to_level(value: F64) -> u8 { u8(value.round().to_int_clamped(0, 255)) }

pub fn Canvas.fill(edit self, box: Rect, color: Color) {
  for y in box.y..min(box.y + box.height, @height) {
    for x in box.x..min(box.x + box.width, @width) {
      @bytes.chunk(y * @width + x, 4).copy_from([color[0], color[1], color[2], 255])
    }
  }
}

// Fills the canvas but for a margin, with round corners.
pub fn Canvas.fill_rounded(edit self, margin: F64, radius: F64, color: Color) {
  (middle_x, middle_y) = (F64(@width) / 2.0, F64(@height) / 2.0)
  for y in 0..@height {
    for x in 0..@width {
      across = max((F64(x) + 0.5 - middle_x).abs() - (middle_x - margin - radius), 0.0)
      down = max((F64(y) + 0.5 - middle_y).abs() - (middle_y - margin - radius), 0.0)
      @blend(x, y, color, radius + 0.5 - across.hypot(down))
    }
  }
}

// Paints a line with round ends.
pub fn Canvas.stroke(edit self, from: (F64, F64), to: (F64, F64), radius: F64, color: Color) {
  (run, rise) = (to.0 - from.0, to.1 - from.1)
  (left, right) = (min(from.0, to.0) - radius - 1.0, max(from.0, to.0) + radius + 1.0)
  (top, bottom) = (min(from.1, to.1) - radius - 1.0, max(from.1, to.1) + radius + 1.0)
  for y in top.to_int_clamped(0, @height)..=bottom.to_int_clamped(0, @height) {
    for x in left.to_int_clamped(0, @width)..=right.to_int_clamped(0, @width) {
      (across, down) = (F64(x) + 0.5 - from.0, F64(y) + 0.5 - from.1)
      along = ((across * run + down * rise) / (run * run + rise * rise + 1e-9)).clamp(0.0, 1.0)
      distance = ((across - along * run).powi(2) + (down - along * rise).powi(2)).sqrt()
      @blend(x, y, color, radius + 0.5 - distance)
    }
  }
}

// Fills a box with one line of words, in a made-up alphabet of three strokes to a letter.
pub fn Canvas.write(edit self, edit rng: Rng, box: Rect, color: Color) {
  height = F64(box.height)
  var left = F64(box.x)
  while left + 0.6 * height <= F64(box.x + box.width) {
    if rng.chance(0.85) {
      var letter = random.new(rng.below(40))
      points = List.filled_by(4, _ => {
        across = 0.05 + 0.2 * F64(letter.below(3))
        (left + height * across, F64(box.y) + height * [0.1, 0.35, 0.6, 0.9][letter.below(4)])
      })

      for k in 0..3 { @stroke(points[k], points[k + 1], height / 20.0, color) }
    }

    left += 0.6 * height
  }
}

// Paints another canvas on this one, with its top left corner at (x, y).
pub fn Canvas.place(edit self, other: Canvas, x: Size, y: Size) {
  for at in 0..other.width * other.height {
    pixel = other.bytes.chunk(at, 4)
    color = [pixel[0], pixel[1], pixel[2]]
    @blend(x + at % other.width, y + at / other.width, color, F64(pixel[3]) / 255.0)
  }
}

pub fn Canvas.picture(take self, is_bgra: Bool = false) -> Picture {
  if is_bgra {
    for at in 0..@bytes.size by 4 { @bytes.swap(at, at + 2) }
  }

  Picture.new(@width, @height, take @bytes, if is_bgra { :bgra } else { :rgba }) catch _ {
    panic("each pixel has four bytes")
  }
}

pub fn gray_picture(width: Size, height: Size, gray_at: fn(Int, Int) -> Int) -> Picture {
  grays = List.filled_by(width * height, at => u8(gray_at(at % width, at / width)))
  Picture.new(width, height, grays, :gray) catch _ { panic("each pixel has one byte") }
}
