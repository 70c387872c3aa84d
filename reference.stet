// The picture to look for, reduced to the grays of its visible pixels. Its transparent border is
// cut off, so the rest of the package works with positions of the bounds' top left corner.

part scales, proofs/borders, proofs/brightness, proofs/deviation, proofs/transparency

import ./kernel { Kernel }
import ./picture { Picture, Rect }
import ./resize { Scale, full_size, max_scale, min_scale, resize, resized_length }
import ./score { Moments, Score, correlation }
import ./sketch { Sketch, list_sketches }

// The alpha that a pixel needs to count as visible. It's never 0, so a fully transparent pixel
// never counts.
pub type MinAlpha = u8 where it >= 1

pub type Reference {
  pub readonly width: Size,
  pub readonly height: Size,
  // The smallest box around the visible pixels.
  pub readonly bounds: Rect,
  // Of the bounds, row by row, with none for a transparent pixel.
  internal readonly grays: List<u8?>,
  internal readonly moments: Moments,
  internal readonly kernel: Kernel,
  // Coarsest first.
  internal readonly sketches: List<Sketch>,
  // What a search looks for in its place, smallest first. It's empty if no scales were given.
  scaled: Map<Scale, Reference> = Map(),
}
  claim not @moments.is_flat()
  claim @bounds.width >= 1, @bounds.height >= 1, @grays.size == @bounds.width * @bounds.height
  claim @moments.count == visible_count(@grays), @moments.sum == gray_sum(@grays)
  claim @moments.squares == square_sum(@grays)
  claim every scale, sized in @scaled { sized.is_large_enough(scale) }

// It wasn't shrunk to fewer than 81 visible pixels.
internal spec fn Reference.is_large_enough(self, scale: Scale) -> Bool {
  scale >= 100 or visible_count(@grays) >= 81
}

// It has the picture's size, the smallest box around its visible pixels, and all that's in that
// box.
spec fn Reference.is_of(self, width: Int, height: Int, grays: [u8?]) -> Bool {
  require width >= 1, grays.size == width * height

  Rect { x, y, .. } = @bounds
  (@width, @height) == (width, height)
    and is_smallest_box(grays, width, x, y, x + @bounds.width, y + @bounds.height)
    and is_crop(@grays, grays, width, @bounds)
}

spec fn is_crop(part: [u8?], grays: [u8?], width: Int, box: Rect) -> Bool {
  part.size == box.width * box.height and every row in 0..box.height {
    every column in 0..box.width {
      part.get(row * box.width + column) == grays.get((box.y + row) * width + box.x + column)
    }
  }
}

// The box holds every visible pixel, and has one on each of its four edges.
spec fn is_smallest_box(
  grays: [u8?],
  width: Int,
  left: Int,
  top: Int,
  right: Int,
  bottom: Int,
) -> Bool {
  require width >= 1

  (every at, pixel in grays {
    pixel is none or (left <= at % width < right and top <= at / width < bottom)
  })
    and (any at, pixel in grays { pixel is not none and at % width == left })
    and (any at, pixel in grays { pixel is not none and at % width == right - 1 })
    and (any at, pixel in grays { pixel is not none and at / width == top })
    and (any at, pixel in grays { pixel is not none and at / width == bottom - 1 })
}

// Why a picture can't be a reference.
pub type Featureless = transparent | flat

Featureless is Shown {
  fn text(self) -> Text {
    match self {
      :transparent => "the reference is featureless: no pixel's alpha reaches min_alpha"
      :flat => "the reference is featureless: its visible pixels are all about equally bright"
    }
  }
}

// By default only fully opaque pixels count, since the others look different on each background.
pub fn Reference.new(picture: Picture, min_alpha: MinAlpha = 255) -> Reference fails Featureless {
  // A picture that's featureless is refused, and any other is accepted.
  claim succeeds == has_features(visible_grays(picture, min_alpha))
  claim (fails :transparent) == (visible_count(visible_grays(picture, min_alpha)) == 0)
  claim if succeeds {
    result.is_of(picture.width, picture.height, visible_grays(picture, min_alpha))
  }

  // Its scales are 100 alone, where it's itself.
  claim if succeeds {
    result.at_scale(100) is some(sized)
      and identical(sized, result)
      and every scale: Int { scale == 100 or result.at_scale(scale) is none }
  }

  Reference.of_grays(picture.width, picture.height, visible_grays(picture, min_alpha))
}

// Some pixel is visible, and the mean square of their distances from their mean is at least 1. Each
// distance is multiplied by their count, to keep it whole.
spec fn has_features(grays: [u8?]) -> Bool {
  count = visible_count(grays)
  count >= 1 and squared_distances(grays, count, gray_sum(grays)) >= count * count * count
}

spec fn visible_count(grays: [u8?]) -> Int { grays.count(pixel => pixel is not none) }
spec fn gray_sum(grays: [u8?]) -> Int { grays.sum(pixel => Int(pixel else 0)) }

spec fn square_sum(grays: [u8?]) -> Int {
  grays.sum(pixel => Int(pixel else 0) * Int(pixel else 0))
}

spec fn squared_distances(grays: [u8?], factor: Int, from: Int) -> Int {
  grays.sum(pixel => if pixel is some(gray) {
    (factor * gray - from) * (factor * gray - from)
  } else {
    0
  })
}

fn visible_grays(picture: Picture, min_alpha: MinAlpha) -> List<u8?> {
  claim result.size == picture.width * picture.height
  claim every y in 0..picture.height {
    every x in 0..picture.width {
      result[y * picture.width + x]
        == if picture.alpha(x, y) >= min_alpha { some(picture.gray(x, y)) } else { none }
    }
  }

  List.filled_by(picture.width * picture.height, at => {
    (x, y) = (at % picture.width, at / picture.width)
    if picture.alpha(x, y) >= min_alpha { picture.gray(x, y) } else { none }
  })
}

fn Reference.of_grays(width: Size, height: Size, grays: [u8?]) -> Reference {
  require width >= 1, grays.size == width * height
  claim succeeds == has_features(grays)
  claim (fails :transparent) == (visible_count(grays) == 0)
  claim if succeeds {
    result.is_of(width, height, grays) and result.scaled.is_empty()
  }

  var moments = Moments {}, left = width, top = height, right = 0, bottom = 0
  for at, pixel in grays {
    invariant moments.count == visible_count(grays[..at]) and moments.sum == gray_sum(grays[..at])
    invariant moments.squares == square_sum(grays[..at])
    invariant if moments.count == 0 {
      (left, top, right, bottom) == (width, height, 0, 0)
        and every pixel_before in grays[..at] { pixel_before is none }
    } else {
      is_smallest_box(grays[..at], width, left, top, right, bottom)
    }

    gray = pixel else continue
    moments.add(gray)
    (x, y) = (at % width, at / width)
    (left, top) = (min(left, x), min(top, y))
    (right, bottom) = (max(right, x + 1), max(bottom, y + 1))
  }

  proof features_by_totals(grays)
  if moments.count == 0 { fail Featureless.transparent }
  if moments.is_flat() { fail Featureless.flat }
  bounds = Rect { x: left, y: top, width: right - left, height: bottom - top }
  inside = crop(grays, width, bounds)
  ground = commonest_gray(inside)
  kernel = Kernel.new(bounds.width, bounds.height, inside, ground)
  sketches = list_sketches(bounds.width, bounds.height, inside, moments, ground)
  Reference { width, height, bounds, grays: inside, moments, kernel, sketches }
}

fn crop(grays: [u8?], width: Size, box: Rect) -> List<u8?> {
  proved require width >= 1, box.x + box.width <= width, (box.y + box.height) * width <= grays.size
  proved require holds_visible(box, grays, width)
  claim is_crop(result, grays, width, box), have_same_totals(result, grays)

  var part = List<u8?>()
  for y in box.y..box.y + box.height {
    invariant is_crop(part, grays, width, Rect { ..box, height: y - box.y })

    // What's been left out so far is all transparent.
    invariant have_same_totals(part, grays[..y * width])

    proof adds_row(part, grays, width, box, y)
    part.extend(grays[y * width + box.x..][..box.width])
  }

  proof adds_nothing(grays, (box.y + box.height) * width, grays.size)
  part
}

fn commonest_gray(grays: [u8?]) -> u8 {
  var counts = [0; 256]
  for pixel in grays { counts[pixel else continue] += 1 }
  u8(counts.find_max_by(count => count) else panic("there are 256 counts"))
}

internal fn Reference.gray(self, x: Size, y: Size) -> u8? {
  require x < @bounds.width, y < @bounds.height

  @grays[y * @bounds.width + x]
}

// Says whether the bounds are on the screen when their top left corner is at (x, y).
internal fn Reference.fits(self, screen: Picture, x: Int, y: Int) -> Bool {
  0 <= x <= screen.width - @bounds.width and 0 <= y <= screen.height - @bounds.height
}

// The positions of the bounds' top left corner that put them on the screen, and inside the region
// if there is one. Returns none if they don't fit there.
internal fn Reference.positions(self, screen: Picture, region: Rect?) -> Rect? {
  box = region else Rect { x: 0, y: 0, width: screen.width, height: screen.height }
  columns = min(box.width, screen.width - box.x) - @bounds.width + 1
  rows = min(box.height, screen.height - box.y) - @bounds.height + 1
  if columns < 1 or rows < 1 { return none }
  Rect { ..box, width: columns, height: rows }
}

// Scores one position of the reference's top left corner, which may be off the screen if it's
// transparent. Returns none if the bounds don't fit there, or the screen is flat there.
pub fn Reference.score_at(self, screen: Picture, x: Int, y: Int) -> Score? {
  claim if 0 <= x + @bounds.x <= screen.width - @bounds.width
      and 0 <= y + @bounds.y <= screen.height - @bounds.height {
    is_score(result, @moments, @totals(screen, x + @bounds.x, y + @bounds.y, @grays.size))
  } else {
    result is none
  }

  (left, top) = (try x.checked_add(@bounds.x), try y.checked_add(@bounds.y))
  if not @fits(screen, left, top) { return none }

  var window = Moments {}, products = 0
  for row in 0..@bounds.height {
    for column in 0..@bounds.width {
      invariant @totals(screen, left, top, row * @bounds.width + column).are(window, products)

      proof index_splits(row, column, @bounds.width)
      expected = @gray(column, row) else continue
      seen = screen.gray(left + column, top + row)
      window.add(seen)
      products += Int(expected) * seen
    }
  }

  correlation(@moments, window, products)
}

// Of the screen's grays behind visible pixels. The products are with those pixels' grays.
spec data WindowTotals { count: Int = 0, sum: Int = 0, squares: Int = 0, products: Int = 0 }

spec fn WindowTotals.are(self, window: Moments, products: Int) -> Bool {
  @count == window.count
    and @sum == window.sum
    and @squares == window.squares
    and @products == products
}

// The totals for the bounds' first pixels, with their top left corner at (x, y).
spec fn Reference.totals(self, screen: Picture, x: Int, y: Int, pixels: Int) -> WindowTotals {
  require @fits(screen, x, y), 0 <= pixels <= @grays.size

  if pixels == 0 { return WindowTotals {} }
  at = pixels - 1
  before = @totals(screen, x, y, at)
  expected = @grays[at] else return before
  seen = Int(screen.gray(x + at % @bounds.width, y + at / @bounds.width))
  WindowTotals {
    count: before.count + 1,
    sum: before.sum + seen,
    squares: before.squares + seen * seen,
    products: before.products + expected * seen,
  }
}

spec fn is_score(score: Score?, reference: Moments, totals: WindowTotals) -> Bool {
  any window: Moments {
    any products: Int {
      totals.are(window, products)
        and window.count == reference.count
        and correlation(reference, window, products) == score
    }
  }
}
