part of reference

spec fn holds_visible(box: Rect, grays: [u8?], width: Int) -> Bool {
  require width >= 1

  every at, pixel in grays { pixel is none or box.holds(at % width, at / width) }
}

spec fn have_same_totals(a: [u8?], b: [u8?]) -> Bool {
  visible_count(a) == visible_count(b)
    and gray_sum(a) == gray_sum(b)
    and square_sum(a) == square_sum(b)
}

// A run of transparent pixels.
proof fn adds_nothing(grays: [u8?], start: Int, end: Int) {
  require 0 <= start <= end <= grays.size, every at in start..end { grays[at] is none }
  claim have_same_totals(grays[..start], grays[..end])

  if start < end { adds_nothing(grays, start, end - 1) }
}

// A row's part of the box adds as much as the whole row.
proof fn adds_row(part: [u8?], grays: [u8?], width: Int, box: Rect, y: Int) {
  spec start = y * width + box.x
  spec end = start + box.width

  require width >= 1, box.x + box.width <= width, y >= 0, (y + 1) * width <= grays.size
  require holds_visible(box, grays, width), have_same_totals(part, grays[..y * width])

  claim have_same_totals(part + grays[start..end], grays[..(y + 1) * width])

  adds_nothing(grays, y * width, start)
  adds_nothing(grays, end, (y + 1) * width)
}

// `outer` is `inner` at (left, top), with only transparent pixels around it.
spec fn is_bordered(outer: Picture, inner: Picture, left: Int, top: Int, min_alpha: u8) -> Bool {
  0 <= left <= outer.width - inner.width
    and 0 <= top <= outer.height - inner.height
    and every y in 0..outer.height {
      every x in 0..outer.width {
        if left <= x < left + inner.width and top <= y < top + inner.height {
          outer.alpha(x, y) == inner.alpha(x - left, y - top)
            and outer.gray(x, y) == inner.gray(x - left, y - top)
        } else {
          outer.alpha(x, y) < min_alpha
        }
      }
    }
}

// They're the same inside their bounds.
internal spec fn Reference.is_like(self, other: Reference) -> Bool {
  (@bounds.width, @bounds.height) == (other.bounds.width, other.bounds.height)
    and @grays == other.grays
}

// They have the same scales, and are alike at each.
internal spec fn Reference.is_like_at_each_scale(self, other: Reference) -> Bool {
  every scale: Scale {
    if @at_scale(scale) is some(mine) {
      other.at_scale(scale) is some(theirs) and mine.is_like(theirs)
    } else {
      other.at_scale(scale) is none
    }
  }
}

// A transparent border only moves the bounds.
pub proof fn border_is_cut_off(
  outer: Picture,
  inner: Picture,
  left: Size,
  top: Size,
  min_alpha: MinAlpha,
) {
  require is_bordered(outer, inner, left, top, min_alpha)
  claim if Reference.new(outer, min_alpha) returns padded
      and Reference.new(inner, min_alpha) returns bare {
    padded.is_like(bare)
      and padded.is_like_at_each_scale(bare)
      and (padded.bounds.x, padded.bounds.y) == (bare.bounds.x + left, bare.bounds.y + top)
  }

  if Reference.new(outer, min_alpha) returns padded
      and Reference.new(inner, min_alpha) returns bare {
    by_rows_and_columns(padded, outer, min_alpha, visible_grays(outer, min_alpha))
    by_rows_and_columns(bare, inner, min_alpha, visible_grays(inner, min_alpha))
    frames_agree(padded, bare, outer, inner, left, top, min_alpha)
  }
}

// Nor does it change what's inside them at any scale, and neither do the scales' order and repeats.
pub proof fn border_is_cut_off_at_each_scale(
  a: Reference,
  b: Reference,
  these: [Int],
  those: [Int],
) {
  require a.is_like(b), every scale: Int { these.has(scale) == those.has(scale) }
  claim if a.with_scales(these) returns first and b.with_scales(those) returns second {
    first.is_like_at_each_scale(second)
  }
}

// The gray of a pixel, if it's visible.
spec fn visible_at(picture: Picture, min_alpha: u8, x: Int, y: Int) -> u8? {
  opaque
  if 0 <= x < picture.width and 0 <= y < picture.height and picture.alpha(x, y) >= min_alpha {
    some(picture.gray(x, y))
  } else {
    none
  }
}

// What `is_of` says, by rows and columns.
spec fn Reference.frames(self, picture: Picture, min_alpha: u8) -> Bool {
  Rect { x: left, y: top, width, height } = @bounds
  (every y: Int {
    every x: Int {
      visible_at(picture, min_alpha, x, y) is none or @bounds.holds(x, y)
    }
  })
    and (any y: Int { visible_at(picture, min_alpha, left, y) is not none })
    and (any y: Int {
      visible_at(picture, min_alpha, left + width - 1, y) is not none
    })
    and (any x: Int { visible_at(picture, min_alpha, x, top) is not none })
    and (any x: Int {
      visible_at(picture, min_alpha, x, top + height - 1) is not none
    })
    and every at, pixel in @grays {
      pixel == visible_at(picture, min_alpha, left + at % width, top + at / width)
    }
}

proof fn by_rows_and_columns(reference: Reference, picture: Picture, min_alpha: u8, grays: [u8?]) {
  spec width = picture.width
  spec box = reference.bounds

  require grays.size == width * picture.height, reference.is_of(width, picture.height, grays)
  require every y in 0..picture.height {
    every x in 0..width { grays[y * width + x] == visible_at(picture, min_alpha, x, y) }
  }

  claim reference.frames(picture, min_alpha)

  prove every at, pixel in grays {
    pixel == visible_at(picture, min_alpha, at % width, at / width)
  }

  prove box.x + box.width <= width and box.y + box.height <= picture.height
  prove every y in 0..picture.height {
    every x in 0..width {
      visible_at(picture, min_alpha, x, y) is none or box.holds(x, y)
    }
  } by {
    index_splits(y, x, width)
  }

  prove every row in 0..box.height {
    every column in 0..box.width {
      reference.grays[row * box.width + column]
        == visible_at(picture, min_alpha, box.x + column, box.y + row)
    }
  }
}

proof fn frames_agree(
  padded: Reference,
  bare: Reference,
  outer: Picture,
  inner: Picture,
  left: Size,
  top: Size,
  min_alpha: MinAlpha,
) {
  require is_bordered(outer, inner, left, top, min_alpha)
  require padded.frames(outer, min_alpha), bare.frames(inner, min_alpha)
  claim padded.is_like(bare)
  claim (padded.bounds.x, padded.bounds.y) == (bare.bounds.x + left, bare.bounds.y + top)

  prove every x: Int {
    every y: Int {
      visible_at(outer, min_alpha, x, y) == visible_at(inner, min_alpha, x - left, y - top)
    }
  }

  prove every x: Int {
    every y: Int {
      visible_at(inner, min_alpha, x, y) == visible_at(outer, min_alpha, x + left, y + top)
    }
  }

  // Each edge of one box has a visible pixel, which the other box has to hold.
  prove padded.bounds.x == bare.bounds.x + left
  prove padded.bounds.y == bare.bounds.y + top
  prove padded.bounds.width == bare.bounds.width
  prove padded.bounds.height == bare.bounds.height
}

// Where the bounds are is all that a score depends on.
pub proof fn border_only_shifts_scores(
  a: Reference,
  b: Reference,
  screen: Picture,
  x: Size,
  y: Size,
) {
  require a.is_like(b)
  claim if a.score_at(screen, x - a.bounds.x, y - a.bounds.y) returns first
      and b.score_at(screen, x - b.bounds.x, y - b.bounds.y) returns second {
    first == second
  }
}
