// Resizes rows of grays, by the mean of the area that each new pixel covers.

// A whole percentage of a reference's size.
pub type Scale = Int where min_scale <= it <= max_scale

internal const min_scale = 25
internal const max_scale = 400
internal const full_size = 100

// It's rounded down.
internal fn resized_length(length: Size, scale: Scale) -> Size { length * scale / full_size }

// A transparent pixel is none, and so is each new one that covers any part of it.
internal fn resize(grays: [u8?], width: Size, height: Size, scale: Scale) -> List<u8?> {
  require grays.size == width * height
  claim result.size == resized_length(width, scale) * resized_length(height, scale)

  (columns, rows) = (resized_length(width, scale), resized_length(height, scale))
  List.filled_by(columns * rows, at => mean_under(grays, width, scale, at % columns, at / columns))
}

// Lengths are in hundredths of a new pixel, which makes them whole. An old pixel is `scale` long.
fn mean_under(grays: [u8?], width: Size, scale: Scale, x: Size, y: Size) -> u8? {
  var total = 0
  for row in y * full_size / scale..((y + 1) * full_size).ceil_div(scale) {
    for column in x * full_size / scale..((x + 1) * full_size).ceil_div(scale) {
      gray = try grays[row * width + column]
      total += gray * overlap(column, x, scale) * overlap(row, y, scale)
    }
  }

  area = full_size * full_size
  u8((total + area / 2) / area)
}

// The length that an old pixel shares with a new one that covers it.
fn overlap(old_at: Size, new_at: Size, scale: Scale) -> Int {
  min((old_at + 1) * scale, (new_at + 1) * full_size) - max(old_at * scale, new_at * full_size)
}
