// Pictures in memory, as screenshot tools and image decoders hand them over.

// The order of a pixel's bytes. A format without alpha is opaque.
pub table Format | pixel_size: Size {
  gray           | 1
  rgb            | 3
  rgba           | 4
  bgra           | 4
}

pub data Point { x: Int, y: Int }

// A box of pixels. `x` and `y` are its top left corner.
pub data Rect { x: Size, y: Size, width: Size, height: Size }

// Says whether two boxes, neither of them empty, share a pixel.
pub fn Rect.overlaps(self, other: Rect) -> Bool {
  @x < other.x + other.width
    and other.x < @x + @width
    and @y < other.y + other.height
    and other.y < @y + @height
}

// The rows run from top to bottom, with nothing between them.
pub type Picture {
  pub readonly width: Size,
  pub readonly height: Size,
  pub readonly format: Format,
  pub readonly bytes: List<u8>,
} where width >= 1, height >= 1, bytes.size == width * height * format.pixel_size

// The bytes don't make a picture of the size that was given.
pub data BadSize { width: Int, height: Int, format: Format, byte_count: Size }

BadSize is Shown {
  fn text(self) -> Text {
    "{@byte_count} bytes don't make a {@width} by {@height} {@format.name} picture"
  }
}

pub fn Picture.new(width: Int, height: Int, take bytes: List<u8>, format: Format = :rgba) -> Picture
    fails BadSize {
  pixel_count = width.checked_mul(height)
  if width < 1 or height < 1 or pixel_count?.checked_mul(format.pixel_size) != bytes.size {
    fail BadSize { width, height, format, byte_count: bytes.size }
  }

  Picture { width, height, format, bytes }
}

// Copies a part of the picture. Returns none if the box is empty, or reaches outside the picture.
pub fn Picture.crop(self, box: Rect) -> Picture? {
  if box.width == 0 or box.height == 0 { return none }
  if box.x + box.width > @width or box.y + box.height > @height { return none }

  var bytes = List<u8>()
  for y in box.y..box.y + box.height {
    bytes.extend(@bytes[@offset(box.x, y)..@offset(box.x + box.width, y)])
  }

  Picture { width: box.width, height: box.height, format: @format, bytes }
}

fn Picture.offset(self, x: Size, y: Size) -> Size { (y * @width + x) * @format.pixel_size }

// How bright a color looks, by the weights of ITU-R BT.601 in 256ths.
inline fn luma(red: u8, green: u8, blue: u8) -> u8 {
  u8((77 * u32(red) + 150 * u32(green) + 29 * u32(blue) + 128) >> 8)
}

internal fn Picture.gray(self, x: Size, y: Size) -> u8 {
  require x < @width, y < @height

  at = @offset(x, y)
  match @format {
    :gray => @bytes[at]
    :rgb | :rgba => luma(@bytes[at], @bytes[at + 1], @bytes[at + 2])
    :bgra => luma(@bytes[at + 2], @bytes[at + 1], @bytes[at])
  }
}

internal fn Picture.alpha(self, x: Size, y: Size) -> u8 {
  require x < @width, y < @height

  match @format {
    :gray | :rgb => 255
    :rgba | :bgra => @bytes[@offset(x, y) + 3]
  }
}

// Converts a whole row to gray.
internal simd fn Picture.gray_row(self, y: Size, edit out: [u8]) {
  require y < @height, out.size == @width

  row = @bytes[@offset(0, y)..@offset(@width, y)]
  match @format {
    :gray => out.copy_from(row)
    :rgb => convert_row(row, edit out, 3, 0, 2)
    :rgba => convert_row(row, edit out, 4, 0, 2)
    :bgra => convert_row(row, edit out, 4, 2, 0)
  }
}

inline fn convert_row(row: [u8], edit out: [u8], step: Size, red: Size, blue: Size) {
  require row.size == out.size * step

  for x in 0..out.size {
    out[x] = luma(row[step * x + red], row[step * x + 1], row[step * x + blue])
  }
}
