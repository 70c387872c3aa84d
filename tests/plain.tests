// A slow and obvious search, written from SPEC.md and NOTES.md. It shares no code with the package.
import iconfind { Rect, Score }
import ./drawing { Canvas }

// A position of the icon at one scale. `bounds` is the box that its opaque pixels are in there.
pub data Place { x: Int, y: Int, bounds: Rect, score: Score, scale: Int }

// The column, row and gray of each opaque pixel.
fn opaque_pixels(icon: Canvas) -> List<(Int, Int, Int)> {
  var pixels = List<(Int, Int, Int)>()
  for at, (gray, alpha) in icon.pixels {
    if alpha == 255 { pixels.push((at % icon.width, at / icon.width, gray)) }
  }

  pixels
}

// The covariance of two lists, times the square of their size.
fn covariance(a: [Int], b: [Int]) -> i128 {
  (sum_a, sum_b) = (a.sum(), b.sum())
  var total = i128(0)
  for i in 0..a.size {
    total += i128(a[i] * a.size - sum_a) * (b[i] * b.size - sum_b)
  }

  total / a.size
}

fn is_flat(grays: [Int]) -> Bool { covariance(grays, grays) < grays.size * grays.size }

pub fn is_featureless(icon: Canvas) -> Bool {
  grays = opaque_pixels(icon).map(pixel => pixel.2)
  grays.is_empty() or is_flat(grays)
}

// With no region, every pixel is in it.
pub fn is_in(region: Rect?, x: Int, y: Int) -> Bool {
  box = region else return true
  box.x <= x < box.x + box.width and box.y <= y < box.y + box.height
}

// Every position that has all its opaque pixels on the screen and in the region, and a score, in
// reading order. The icon has already been resized to the scale.
fn positions(screen: Canvas, icon: Canvas, scale: Int, region: Rect?) -> List<Place> {
  pixels = opaque_pixels(icon)
  expected = pixels.map(pixel => pixel.2)
  expected_variance = F64(covariance(expected, expected))
  (left, right) = ends(pixels.map(pixel => pixel.0))
  (top, bottom) = ends(pixels.map(pixel => pixel.1))
  var all = List<Place>()
  for y in -top..screen.height - bottom {
    for x in -left..screen.width - right {
      if not (is_in(region, x + left, y + top) and is_in(region, x + right, y + bottom)) {
        continue
      }

      seen = pixels.map(pixel => Int(screen.pixels[(y + pixel.1) * screen.width + x + pixel.0].0))
      if is_flat(seen) { continue }
      ratio =
        F64(covariance(expected, seen)) / (expected_variance * F64(covariance(seen, seen))).sqrt()
      millionths = (ratio * 1e6).round().to_int() else panic("a ratio is a number")
      bounds = Rect { x: x + left, y: y + top, width: right - left + 1, height: bottom - top + 1 }
      all.push(Place { x, y, bounds, score: Score.units(millionths), scale })
    }
  }

  all
}

fn ends(values: [Int]) -> (Int, Int) { (values.min() else 0, values.max() else 0) }
fn extent(values: [Int]) -> Int { ends(values).1 - ends(values).0 + 1 }

// How many of a new pixel's hundredths, along one side, are over each old pixel.
fn hundredths_over(new_at: Int, scale: Int) -> Map<Int, Int> {
  var counts = Map<Int, Int>()
  for hundredth in 100 * new_at..100 * (new_at + 1) { counts.increment(hundredth / scale) }
  counts
}

// The icon at a percentage of its size. It may have no pixels left.
pub fn resized(icon: Canvas, scale: Int) -> Canvas {
  (left, right) = ends(opaque_pixels(icon).map(pixel => pixel.0))
  (top, bottom) = ends(opaque_pixels(icon).map(pixel => pixel.1))
  var inside = Canvas.new((right + 1 - left) * scale / 100, (bottom + 1 - top) * scale / 100, 0)
  columns = List.filled_by(inside.width, x => hundredths_over(x, scale))
  rows = List.filled_by(inside.height, y => hundredths_over(y, scale))
  for at, edit pixel in inside.pixels {
    var total = 0
    for row, down in rows[at / columns.size] {
      for column, across in columns[at % columns.size] {
        (gray, alpha) = icon.pixels[(top + row) * icon.width + left + column]
        total += down * across * gray
        if alpha != 255 { pixel.1 = 0 }
      }
    }

    pixel.0 = u8(total / 10_000 + Int(total % 10_000 >= 5000))
  }

  var border: [Size; 4] = [left, top, icon.width - 1 - right, icon.height - 1 - bottom]
  for edit side in border { side = side * scale / 100 }
  inside.bordered(border)
}

pub fn is_featureless_at(icon: Canvas, scale: Int) -> Bool {
  sized = resized(icon, scale)
  is_featureless(sized) or (scale < 100 and opaque_pixels(sized).size < 81)
}

// The positions of all the scales, best first, and with ties from the largest scale down.
pub fn ranking(screen: Canvas, icon: Canvas, scales: [Int], region: Rect?) -> List<Place> {
  Set.of(scales)
    .keys()
    .sorted()
    .reversed()
    .flat_map(scale => positions(screen, resized(icon, scale), scale, region))
    .sorted_by(place => -place.score.units)
}

pub fn has_room(screen: Canvas, icon: Canvas, region: Rect?) -> Bool {
  (left, top) = (region?.x else 0, region?.y else 0)
  right = left + extent(opaque_pixels(icon).map(pixel => pixel.0)) - 1
  bottom = top + extent(opaque_pixels(icon).map(pixel => pixel.1)) - 1
  right < screen.width and bottom < screen.height and is_in(region, right, bottom)
}

// A float holds a half exactly.
fn half(length: Int) -> F64 { F64(length) / 2.0 }

pub fn are_separate(a: Rect, b: Rect) -> Bool {
  across = (F64(a.x) + half(a.width)) - (F64(b.x) + half(b.width))
  down = (F64(a.y) + half(a.height)) - (F64(b.y) + half(b.height))
  across.abs() >= half(min(a.width, b.width)) or down.abs() >= half(min(a.height, b.height))
}

// Keeps each position that's separate from each better one that was kept.
pub fn merged(ranked: [Place]) -> List<Place> {
  var kept = List<Place>()
  for place in ranked {
    if kept.all(other => are_separate(place.bounds, other.bounds)) { kept.push(place) }
  }

  kept
}
