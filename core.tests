test "the largest box is free, and no free box is larger" (is_free: [Bool; 20]) {
  var largest = 0
  for from in 0..20 {
    for to in from..20 {
      box = Rect {
        x: from % 5,
        y: from / 5,
        width: max(to % 5 - from % 5 + 1, 0),
        height: to / 5 - from / 5 + 1,
      }

      if is_all_free(is_free, box) { largest = max(largest, box.width * box.height) }
    }
  }

  found = largest_box(is_free, 5)
  expect is_all_free(is_free, found) and found.width * found.height == largest
}

fn is_all_free(is_free: [Bool], box: Rect) -> Bool {
  List
    .filled_by(
      box.height,
      row => is_free[(box.y + row) * 5 + box.x..][..box.width].all(free => free),
    )
    .all(free => free)
}

// The core of a 32 by 32 square, less what's further than a radius from its middle.
fn core_within(radius: Int) -> Core? {
  grays = List.filled_by(32 * 32, at => {
    (across, down) = (2 * (at % 32) - 31, 2 * (at / 32) - 31)
    if across * across + down * down <= 4 * radius * radius { some(u8(9)) } else { none }
  })

  whole = Outline.new(32, 32, 1, (x, y) => grays[32 * y + x] is not none)
  Core.new(32, grays, whole, grays.count(pixel => pixel is not none))
}

test "a disk's core is one box, and a square needs none" {
  expect core_within(16) is some(core)
    and core.count == 22 * 24
    and core.outline.corner_count() == 4
  expect core_within(30) is none
}
