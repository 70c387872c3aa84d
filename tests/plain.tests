// A slow and obvious search, written from SPEC.md and NOTES.md. It shares no code with the package.
import iconfind { Score }
import ./drawing { Canvas }

pub data Place { x: Int, y: Int, score: Score }

// The column, row and gray of each opaque pixel.
fn opaque_pixels(icon: Canvas) -> List<(Int, Int, Int)> {
  var pixels = List<(Int, Int, Int)>()
  for at, (gray, alpha) in icon.pixels {
    if alpha == 255 { pixels.push((at % icon.width, at / icon.width, gray)) }
  }

  pixels
}

// The covariance of two lists, times the square of their size.
fn covariance(a: [Int], b: [Int]) -> i128 {
  (sum_a, sum_b) = (a.sum(), b.sum())
  var total = i128(0)
  for i in 0..a.size {
    total += i128(a[i] * a.size - sum_a) * (b[i] * b.size - sum_b)
  }

  total / a.size
}

fn is_flat(grays: [Int]) -> Bool { covariance(grays, grays) < grays.size * grays.size }

pub fn is_featureless(icon: Canvas) -> Bool {
  grays = opaque_pixels(icon).map(pixel => pixel.2)
  grays.is_empty() or is_flat(grays)
}

// Every position that has all its opaque pixels on the screen, and a score, best first.
pub fn ranking(screen: Canvas, icon: Canvas) -> List<Place> {
  pixels = opaque_pixels(icon)
  expected = pixels.map(pixel => pixel.2)
  expected_variance = F64(covariance(expected, expected))
  (left, right) = ends(pixels.map(pixel => pixel.0))
  (top, bottom) = ends(pixels.map(pixel => pixel.1))
  var all = List<Place>()
  for y in -top..screen.height - bottom {
    for x in -left..screen.width - right {
      seen = pixels.map(pixel => Int(screen.pixels[(y + pixel.1) * screen.width + x + pixel.0].0))
      if is_flat(seen) { continue }
      ratio =
        F64(covariance(expected, seen)) / (expected_variance * F64(covariance(seen, seen))).sqrt()
      millionths = (ratio * 1e6).round().to_int() else panic("a ratio is a number")
      all.push(Place { x, y, score: Score.units(millionths) })
    }
  }

  all.sorted_by(place => -place.score.units)
}

fn ends(values: [Int]) -> (Int, Int) { (values.min() else 0, values.max() else 0) }
fn extent(values: [Int]) -> Int { ends(values).1 - ends(values).0 + 1 }

// Keeps each position that's half the visible box away from each better one that was kept.
pub fn separate(ranked: [Place], icon: Canvas) -> List<Place> {
  width = extent(opaque_pixels(icon).map(pixel => pixel.0))
  height = extent(opaque_pixels(icon).map(pixel => pixel.1))
  var kept = List<Place>()
  for place in ranked {
    if kept.all(
      other => 2 * (other.x - place.x).abs() >= width or 2 * (other.y - place.y).abs() >= height
    ) {
      kept.push(place)
    }
  }

  kept
}
