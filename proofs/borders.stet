part of reference

spec fn holds_visible(box: Rect, grays: [u8?], width: Int) -> Bool {
  require width >= 1

  every at, pixel in grays { pixel is none or box.holds(at % width, at / width) }
}

spec fn have_same_totals(a: [u8?], b: [u8?]) -> Bool {
  visible_count(a) == visible_count(b)
    and gray_sum(a) == gray_sum(b)
    and square_sum(a) == square_sum(b)
}

// A run of transparent pixels.
proof fn adds_nothing(grays: [u8?], start: Int, end: Int) {
  require 0 <= start <= end <= grays.size, every at in start..end { grays[at] is none }
  claim have_same_totals(grays[..start], grays[..end])

  if start < end { adds_nothing(grays, start, end - 1) }
}

// A row's part of the box adds as much as the whole row.
proof fn adds_row(part: [u8?], grays: [u8?], width: Int, box: Rect, y: Int) {
  spec start = y * width + box.x
  spec end = start + box.width

  require width >= 1, box.x + box.width <= width, y >= 0, (y + 1) * width <= grays.size
  require holds_visible(box, grays, width), have_same_totals(part, grays[..y * width])

  claim have_same_totals(part + grays[start..end], grays[..(y + 1) * width])

  prove every at in y * width..(y + 1) * width { at % width == at - y * width }
  adds_nothing(grays, y * width, start)
  prove grays[..end] == grays[..start] + grays[start..end]
  adds_nothing(grays, end, (y + 1) * width)
}
