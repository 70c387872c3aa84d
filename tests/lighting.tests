// Colored icons on a screen whose lighting has changed.
import iconfind { Picture, Reference, find_one }
import random { Rng }

type Color = [u8; 3]

fn painted(width: Size, height: Size, color_at: fn(Int, Int) -> Color) -> Picture {
  var bytes = List<u8>()
  for at in 0..width * height { bytes.extend(color_at(at % width, at / width)) }
  Picture.new(width, height, bytes, :rgb)
}

// Changes each channel, with halves rounded up. It panics if one would clip.
fn relit(picture: Picture, change: fn(F64) -> F64) -> Picture {
  bytes = picture.bytes.map(level => {
    u8(change(F64(level)).round().to_int(0, 255) else panic("the change doesn't clip"))
  })

  Picture.new(picture.width, picture.height, bytes, :rgb)
}

fn red_disc(side: Size, middle: Int) -> Picture {
  painted(side, side, (x, y) => {
    if (x - middle).pow(2) + (y - middle).pow(2) <= 49 { [255, 0, 0] } else { [60, 60, 60] }
  })
}

test "a red disc is found on a dimmed or a paler screen" {
  lift = each(0.0, 100.0)
  screen = relit(red_disc(64, 32), level => level / 2.0 + lift)
  expect find_one(screen, Reference.new(red_disc(24, 12))).text()
    == "found at (20, 20) with score 1.000000"
}

test "a change of gamma, or one channel clipping, turns a red disc into its negative" {
  is_gamma = each(true, false)
  screen = relit(red_disc(64, 32), level => {
    if is_gamma { 255.0 * (level / 255.0).pow(0.7) } else { min(1.5 * level, 255.0) }
  })

  reference = Reference.new(red_disc(24, 12))
  expect find_one(screen, reference) is :missing(:closest(_))
  expect reference.score_at(screen, 20, 20) == -1
}

test "rounding can hide an icon whose grays are nearly flat" {
  // Their grays are 113, 113 and 110, and then 84, 86 and 83.
  colors: [Color; 3] = [[50, 147, 100], [150, 78, 200], [150, 110, 0]]
  flag = painted(3, 1, (x, _) => colors[x])
  expect find_one(relit(flag, level => 0.75 * level), Reference.new(flag)).text()
    == "no match: the closest miss is (0, 0) with score 0.755929"
}

// The standard deviation of a picture's grays.
fn deviation(picture: Picture) -> F64 {
  grays = picture.bytes.chunks(3)
    .map(rgb => (77 * Int(rgb[0]) + 150 * Int(rgb[1]) + 29 * Int(rgb[2]) + 128) / 256)
  F64(grays.size * grays.sum(gray => gray * gray) - grays.sum().pow(2)).sqrt() / F64(grays.size)
}

fn any_color(edit rng: Rng, low: Int, high: Int) -> Color {
  [u8(rng.between(low, high)), u8(rng.between(low, high)), u8(rng.between(low, high))]
}

test "one gain and one lift for all three channels don't hide a colored icon" (seed: u64) {
  var rng = random.new(seed)
  low = rng.below(200)
  high = rng.between(low + 10, 255)
  colors = List.filled_by(rng.between(2, 6), _ => any_color(edit rng, low, high))
  (width, height) = (rng.between(6, 24), rng.between(6, 24))
  pixels = List.filled_by(width * height, _ => colors[rng.below(colors.size)])
  icon = painted(width, height, (x, y) => pixels[y * width + x])
  reference = Reference.new(icon) catch _ { return }

  (left, top, ground) = (rng.below(20), rng.below(10), any_color(edit rng, low, high))
  screen = painted(width + 20, height + 10, (x, y) => {
    is_icon = left <= x < left + width and top <= y < top + height
    if is_icon { pixels[(y - top) * width + x - left] } else { ground }
  })

  // The channels' range becomes any other, which may be wider or narrower.
  darkest = 250.0 * rng.float() * rng.float()
  gain = (255.0 - darkest) * (1.0 - rng.float()) / F64(high - low)
  lift = darkest - gain * F64(low)
  changed = relit(screen, level => gain * level + lift)
  (cut, seen) = (deviation(icon), deviation(relit(icon, level => gain * level + lift)))
  score = reference.score_at(changed, left, top) else {
    expect seen < 1.0
    return
  }

  // A score is the cosine of an angle. Rounding moves a gray of the reference by up to half a
  // level, and one of the screen by up to a whole level, and that's all that may turn it.
  angle = (0.5 / cut).asin() + (1.0 / seen).asin()
  expect F64(score.units + 1) / 1e6 >= angle.cos()
  if min(cut, seen) >= 4.0 {
    expect find_one(changed, reference) is :found(only) and (only.x, only.y) == (left, top)
  }
}
