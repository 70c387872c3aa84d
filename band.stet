// A strip of the screen in gray, with summed-area tables that give any box's totals in four reads.

import ./picture { Picture, Rect }
import ./score { Moments }

// The number of neighboring positions in a row that are scored together.
internal const lanes = 64

// A block of positions may start at the last one, and its pixels are read four at a time.
internal const overhang = lanes + 3

// All three lists have rows of `stride` items, so one offset serves them all.
internal data Band {
  stride: Size,
  grays: List<u8>,
  // Each item totals the grays, or their squares, that are above it and to its left. They wrap, but
  // any difference of them that fits in 32 bits is still exact.
  sums: List<u32>,
  squares: List<u32>,
}

internal fn stride_for(screen: Picture) -> Size { screen.width + overhang }

internal fn Band.new(screen: Picture, top: Size, height: Size) -> Band {
  stride = stride_for(screen)
  var grays = List.filled(stride * height, u8(0))
  for y in 0..height {
    edit row = grays.chunk(y, stride)
    screen.gray_row(top + y, edit row[..screen.width])

    // Only positions that are off the screen use the padding. Repeating the edge keeps it flat.
    row[screen.width..].fill(row[screen.width - 1])
  }

  sums = summed_area(grays, stride, gray => gray)
  squares = summed_area(grays, stride, gray => u32(gray) * gray)
  Band { stride, grays, sums, squares }
}

inline fn summed_area(grays: [u8], stride: Size, value: fn(u8) -> u32) -> List<u32> {
  var totals = List.filled(grays.size + stride, u32(0))
  for start in 0..grays.size by stride {
    end = start + stride
    add_row(grays[start..end], totals[start..end], edit totals[end..end + stride], value)
  }

  totals
}

inline fn add_row(grays: [u8], above: [u32], edit totals: [u32], value: fn(u8) -> u32) {
  require above.size == grays.size, totals.size == grays.size

  var so_far: u32 = 0
  for x, gray in grays {
    totals[x] = above[x] +% so_far
    so_far = so_far +% value(gray)
  }
}

// Totals the grays in a box of the band, unless it's so large that its squares might have wrapped.
internal inline fn Band.moments(self, box: Rect) -> Moments? {
  count = box.width * box.height
  if count * 255 * 255 > u32.max_value() { return none }
  Moments { count, sum: @box_total(@sums, box), squares: @box_total(@squares, box) }
}

inline fn Band.box_total(self, totals: [u32], box: Rect) -> u32 {
  top = box.y * @stride + box.x
  bottom = top + box.height * @stride
  totals[bottom + box.width] -% totals[bottom] -% totals[top + box.width] +% totals[top]
}
