// Pictures in memory, as screenshot tools and image decoders hand them over.

// The order of a pixel's bytes. A format without alpha is opaque, and an x means nothing.
pub table Format | pixel_size: Size {
  gray           | 1
  rgb            | 3
  rgba           | 4
  bgra           | 4
  rgbx           | 4
  bgrx           | 4
}

pub data Point { x: Int, y: Int }

// A box of pixels. `x` and `y` are its top left corner.
pub data Rect { x: Size, y: Size, width: Size, height: Size }

// Says whether two boxes, neither of them empty, share a pixel.
pub fn Rect.overlaps(self, other: Rect) -> Bool {
  @x < other.x + other.width
    and other.x < @x + @width
    and @y < other.y + other.height
    and other.y < @y + @height
}

internal spec fn Rect.holds(self, x: Int, y: Int) -> Bool {
  @x <= x < @x + @width and @y <= y < @y + @height
}

internal spec fn Rect.is_inside(self, other: Rect) -> Bool {
  other.x <= @x
    and @x + @width <= other.x + other.width
    and other.y <= @y
    and @y + @height <= other.y + other.height
}

internal spec fn boxes_hold(boxes: [Rect], x: Int, y: Int) -> Bool {
  any box in boxes { box.holds(x, y) }
}

// No pixel is in two of the boxes.
internal spec fn are_apart(boxes: [Rect]) -> Bool {
  every j in 0..boxes.size {
    every i in 0..j {
      boxes[i].x + boxes[i].width <= boxes[j].x or boxes[i].y + boxes[i].height <= boxes[j].y
    }
  }
}

// It's one of the parts, if the whole is cut at each multiple of a width and a height.
internal spec fn Rect.is_part_of(self, whole: Rect, width: Int, height: Int) -> Bool {
  require width >= 1, height >= 1

  @is_inside(whole)
    and 1 <= @width <= width
    and 1 <= @height <= height
    and (@x - whole.x) % width == 0
    and (@y - whole.y) % height == 0
}

// The smallest box that holds both.
internal fn Rect.around(self, other: Rect) -> Rect {
  (x, y) = (min(@x, other.x), min(@y, other.y))
  (right, bottom) =
    (max(@x + @width, other.x + other.width), max(@y + @height, other.y + other.height))
  Rect { x, y, width: right - x, height: bottom - y }
}

// Cuts the box into parts of a given size, in reading order. The last ones may be smaller.
internal fn Rect.cut(self, width: Size, height: Size) -> List<Rect> {
  require width >= 1, height >= 1
  claim every part in result { part.is_part_of(self, width, height) }
  claim are_apart(result)
  claim every at: Point {
    if @holds(at.x, at.y) { boxes_hold(result, at.x, at.y) }
  }

  var parts = List<Rect>()
  (right, bottom) = (@x + @width, @y + @height)
  for y in @y..bottom by height {
    invariant every at: Point {
      if @holds(at.x, at.y) and at.y < y { boxes_hold(parts, at.x, at.y) }
    }

    for x in @x..right by width {
      invariant every part in parts {
        part.is_part_of(self, width, height)
          and (part.y + part.height <= y or (part.y == y and part.x + part.width <= x))
      }

      parts.push(Rect { x, y, width: min(width, right - x), height: min(height, bottom - y) })
    }
  }

  parts
}

// The rows run from top to bottom, with nothing between them.
pub type Picture {
  pub readonly width: Size,
  pub readonly height: Size,
  pub readonly format: Format,
  pub readonly bytes: List<u8>,
} where width >= 1, height >= 1, bytes.size == width * height * format.pixel_size

// The bytes don't make a picture of the size that was given.
pub data BadSize { width: Int, height: Int, format: Format, byte_count: Size }

BadSize is Shown {
  fn text(self) -> Text {
    "{@byte_count} bytes don't make a {@width} by {@height} {@format.name} picture"
  }
}

pub fn Picture.new(width: Int, height: Int, take bytes: List<u8>, format: Format = :rgba) -> Picture
    fails BadSize {
  pixel_count = width.checked_mul(height)
  if width < 1 or height < 1 or pixel_count?.checked_mul(format.pixel_size) != bytes.size {
    fail BadSize { width, height, format, byte_count: bytes.size }
  }

  Picture { width, height, format, bytes }
}

// Copies a part of the picture. Returns none if the box is empty, or reaches outside the picture.
pub fn Picture.crop(self, box: Rect) -> Picture? {
  if box.width == 0 or box.height == 0 { return none }
  if box.x + box.width > @width or box.y + box.height > @height { return none }

  var bytes = List<u8>()
  for y in box.y..box.y + box.height {
    bytes.extend(@bytes[@offset(box.x, y)..@offset(box.x + box.width, y)])
  }

  Picture { width: box.width, height: box.height, format: @format, bytes }
}

fn Picture.offset(self, x: Size, y: Size) -> Size { (y * @width + x) * @format.pixel_size }

// How bright a color looks, by the weights of ITU-R BT.601 in 256ths.
inline fn luma(red: u8, green: u8, blue: u8) -> u8 {
  u8((77 * u32(red) + 150 * u32(green) + 29 * u32(blue) + 128) >> 8)
}

internal fn Picture.gray(self, x: Size, y: Size) -> u8 {
  require x < @width, y < @height

  at = @offset(x, y)
  match @format {
    :gray => @bytes[at]
    :rgb | :rgba | :rgbx => luma(@bytes[at], @bytes[at + 1], @bytes[at + 2])
    :bgra | :bgrx => luma(@bytes[at + 2], @bytes[at + 1], @bytes[at])
  }
}

internal fn Picture.alpha(self, x: Size, y: Size) -> u8 {
  require x < @width, y < @height

  match @format {
    :gray | :rgb | :rgbx | :bgrx => 255
    :rgba | :bgra => @bytes[@offset(x, y) + 3]
  }
}

// A part of a row is too short for the processor to notice that it's read in order, so the same
// part of a later row is asked for.
internal const rows_ahead = 2

// The bytes from a pixel on, to be prefetched. There are none if it's below the picture.
internal inline fn Picture.bytes_from(self, x: Size, y: Size) -> [u8] {
  @bytes[min(@offset(x, y), @bytes.size)..]
}

// Converts pixels to gray, from (x, y) to the right. Beyond the picture, its edge is repeated,
// which keeps a plain border flat.
internal inline fn Picture.gray_row(self, x: Size, y: Size, edit out: [u8]) {
  require x < @width

  count = min(out.size, @width - x)
  pixels = @bytes[@offset(x, min(y, @height - 1))..]
  match @format {
    :gray => out[..count].copy_from(pixels[..count])
    :rgb => convert_rgb(pixels[..3 * count], edit out[..count])
    :rgba | :rgbx => convert_quads(pixels, 4 * @width * rows_ahead, edit out[..count], 76, 28)
    :bgra | :bgrx => convert_quads(pixels, 4 * @width * rows_ahead, edit out[..count], 28, 76)
  }

  if count < out.size { out[count..].fill(out[count - 1]) }
}

simd fn convert_rgb(pixels: [u8], edit out: [u8]) {
  require pixels.size == 3 * out.size

  for x in 0..out.size {
    out[x] = luma(pixels[3 * x], pixels[3 * x + 1], pixels[3 * x + 2])
  }
}

// Works out `luma` by two dot products, since green's weight doesn't fit in an i8. The second also
// has the last 256th of the first and third bytes, and takes alpha off again, because the compiler
// makes slower code for a weight of 0.
inline fn convert_quads(pixels: [u8], ahead: Size, edit out: [u8], first: i8, third: i8) {
  require pixels.size >= 4 * out.size

  (most, rest) = ([first, 75, third, 1], [i8(1), 75, 1, -1])
  for number in 0..out.size / 16 {
    pixels.prefetch(64 * number + ahead)
    quads = pixels[64 * number..][..64]
    for k in 0..16 {
      out[16 * number + k] = u8((128 + dot(quads, 4 * k, most) + dot(quads, 4 * k, rest)) >> 8)
    }
  }

  for x in out.size / 16 * 16..out.size {
    out[x] = u8((128 + dot(pixels, 4 * x, most) + dot(pixels, 4 * x, rest)) >> 8)
  }
}

// Written out like this, it compiles to one instruction on a processor with VNNI.
internal inline fn dot(bytes: [u8], at: Size, weights: [i8; 4]) -> i32 {
  i32(bytes[at]) * i32(weights[0])
    + i32(bytes[at + 1]) * i32(weights[1])
    + i32(bytes[at + 2]) * i32(weights[2])
    + i32(bytes[at + 3]) * i32(weights[3])
}
