import random

test "the bytes have to fill the picture exactly" {
  expect Picture.new(2, 1, [1, 2, 3, 4, 5, 6], :rgb) succeeds
  expect Picture.new(2, 1, List.filled(each(0, 5, 7, 8), u8(0)), :rgb) fails BadSize { .. }
}

test "an empty, negative or huge size is refused" {
  expect Picture.new(0, 0, []) fails BadSize { .. }
  expect Picture.new(-1, -1, [0], :gray) fails BadSize { .. }
  expect Picture.new(1 << 32, 1 << 32, []) fails BadSize { .. }
  expect Picture.new(1 << 31, 1 << 31, []) fails BadSize { .. }
}

test "a refusal says what didn't fit" {
  problem = BadSize { width: 2, height: 1, format: :rgb, byte_count: 5 }
  expect "{problem}" == "5 bytes don't make a 2 by 1 rgb picture"
}

test "each format gives the same gray for orange" {
  (format, pixel, alpha) = each(
    (Format.gray, [u8(152)][..], u8(255)),
    (Format.rgb, [u8(255), 128, 0][..], u8(255)),
    (Format.rgba, [u8(255), 128, 0, 9][..], u8(9)),
    (Format.bgra, [u8(0), 128, 255, 9][..], u8(9)),
  )

  picture = Picture.new(1, 1, pixel, format)
  expect picture.gray(0, 0) == 152 and picture.alpha(0, 0) == alpha
}

test "a gray keeps its level" (level: u8) { expect luma(level, level, level) == level }

test "a crop copies the box, if that's inside the picture" {
  picture = Picture.new(3, 2, [1, 2, 3, 4, 5, 6], :gray)
  expect picture.crop(Rect { x: 1, y: 0, width: 2, height: 2 })?.bytes == [2, 3, 5, 6]
  expect picture.crop(Rect { x: 2, y: 0, width: 2, height: 1 }) is none
  expect picture.crop(Rect { x: 0, y: 1, width: 1, height: 2 }) is none
  expect picture.crop(Rect { x: 0, y: 0, width: 0, height: 1 }) is none
}

test "boxes overlap if they share a pixel, and not if they only touch" {
  middle = Rect { x: 2, y: 3, width: 2, height: 3 }
  x = each(0..5)
  y = each(0..7)
  expect middle.overlaps(Rect { x, y, width: 2, height: 3 }) == (1 <= x <= 3 and 1 <= y <= 5)
}

test "a whole row converts as its pixels do" (seed: u64, format: Format) {
  var rng = random.new(seed)
  width = 1 + rng.below(100)
  picture = Picture.new(width, 2, rng.bytes(width * 2 * format.pixel_size), format)
  var row = List.filled(width, u8(0))
  picture.gray_row(0, 1, edit row)
  expect row == List.filled_by(width, x => picture.gray(x, 1))

  // Beyond the picture, its edge is repeated.
  left = rng.below(width)
  picture.gray_row(left, 5, edit row)
  expect row == List.filled_by(width, x => picture.gray(min(left + x, width - 1), 1))
}

// A format's name spells its bytes, so this knows each layout without asking the code.
test "a crop's pixels have the colors and alpha that their format's name spells" (seed: u64) {
  format = each(Format.rgb, Format.rgba, Format.bgra, Format.rgbx, Format.bgrx)
  name = format.name
  var rng = random.new(seed)
  (width, left) = (rng.between(1, 40), rng.below(4))
  bytes = rng.bytes((left + width) * name.size)
  crop = Picture.new(left + width, 1, bytes, format).crop(Rect { x: left, y: 0, width, height: 1 })
    else panic("it's inside")

  var row = List.filled(width, u8(0))
  crop.gray_row(0, 0, edit row)
  for x in 0..width {
    pixel = bytes.chunk(left + x, name.size)
    [red, green, blue, alpha] = "rgba".bytes.map(letter => {
      if name.find(letter) is some(at) { Int(pixel[at]) } else { 255 }
    }) else panic("there are four letters")

    gray = (77 * red + 150 * green + 29 * blue + 128) / 256
    expect crop.gray(x, 0) == gray and row[x] == gray and crop.alpha(x, 0) == alpha
  }
}
