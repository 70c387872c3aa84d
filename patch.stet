// A part of the screen in gray, small enough to stay in a core's cache.

import ./block { Block, block_height, block_width }
import ./picture { Picture, Rect, rows_ahead }
import ./reference { Reference }
import ./sums { Sums, middle_gray }

// One patch is loaded again and again, so that its memory is only allocated once.
internal data Patch {
  // On the screen, which it may stick out of.
  box: Rect = Rect { x: 0, y: 0, width: 0, height: 0 },
  grays: List<u8> = [],
  sums: Sums,
}

internal fn Patch.new() -> Patch { Patch { sums: Sums.new() } }

// Loads the pixels that the blocks of an area of positions read.
internal fn Patch.load(edit self, screen: Picture, area: Rect, reference: Reference) {
  claim @is_loaded(screen, area, reference)

  @fill(screen, area, reference)
}

// Says whether all of a block's windows are sure to be flat, without measuring each one's outline.
internal inline fn Patch.is_flat_at(self, block: Block, reference: Reference) -> Bool {
  (width, height) =
    (reference.bounds.width + block_width - 1, reference.bounds.height + block_height - 1)
  box = Rect { x: block.x - @box.x, y: block.y - @box.y, width, height }
  @sums.is_flat_within(box, reference.moments.count)
}

// It's what loading this area leaves in a patch, whatever that held before.
internal spec fn Patch.is_loaded(self, screen: Picture, area: Rect, reference: Reference) -> Bool {
  opaque
  any used: Patch {
    filled(used, screen, area, reference) returns _
      and identical(filled(used, screen, area, reference), self)
  }
}

// For claims, which can't edit a patch.
fn filled(take patch: Patch, screen: Picture, area: Rect, reference: Reference) -> Patch {
  patch.fill(screen, area, reference)
  patch
}

simd fn Patch.fill(edit self, screen: Picture, area: Rect, reference: Reference) {
  width = (area.width.round_up(block_width) + reference.bounds.width - 1).round_up(block_width)
  height = area.height.round_up(block_height) + reference.bounds.height - 1
  @box = Rect { ..area, width, height }

  // A tap at the reference's edge reads a little further, and gives those pixels no weight.
  @grays.grow_to(width * (height + 5), 0)
  @sums.start(width, height, 1)
  for y in 0..height {
    edit row = @grays.chunk(y, width)
    screen.gray_row(area.x, area.y + y, edit row)

    // Memory has time to spare while the sums are worked out.
    upcoming = screen.bytes_from(area.x, area.y + y + 1 + rows_ahead)
    @sums.add_row(y, width / block_width, number => {
      upcoming.prefetch(64 * number)
      grays = row[number * block_width..][..block_width]
      var sums = [i32(0); block_width], squares = [i32(0); block_width]
      for k in 0..block_width { sums[k] = i32(grays[k]) - middle_gray }
      for k in 0..block_width { squares[k] = sums[k] * sums[k] }
      (sums, squares)
    })
  }
}
