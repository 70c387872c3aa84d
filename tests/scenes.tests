// Generates icons and screens for the other tests.
import iconfind { Picture, Rect, Reference, Score }
import random { Rng }
import ./drawing { Canvas }
import ./plain

// Draws a flat ground with some share of other grays on it. Few grays make ties likely, and close
// ones put windows on both sides of being flat.
pub fn speckled(edit rng: Rng, width: Size, height: Size) -> Canvas {
  (low, step, levels) = [(0, 1, 256), (0, 255, 2), (0, 85, 4), (252, 1, 4)][rng.below(4)]
  share = [0.02, 0.3, 1.0][rng.below(3)]
  var canvas = Canvas.new(width, height, u8(low + step * rng.below(levels)))
  for edit pixel in canvas.pixels {
    if rng.chance(share) { pixel.0 = u8(low + step * rng.below(levels)) }
  }

  canvas
}

pub fn punch_holes(edit rng: Rng, edit canvas: Canvas) {
  share = [0.0, 0.1, 0.6][rng.below(3)]
  for edit pixel in canvas.pixels {
    if rng.chance(share) { pixel = (u8(rng.below(256)), [u8(0), 0, 254][rng.below(3)]) }
  }
}

// Makes up to this many pixels transparent.
pub fn add_pinholes(edit rng: Rng, edit canvas: Canvas, most: Size) {
  for _ in 0..rng.below(most + 1) { canvas.pixels[rng.below(canvas.pixels.size)].1 = 0 }
}

// The widths of a transparent border's four sides. Each is often 0.
pub fn any_border(edit rng: Rng) -> [Size; 4] {
  var border: [Size; 4] = [0; 4]
  for edit side in border { side = rng.below(2) * rng.between(1, 9) }
  border
}

// Most often it holds much of the screen, and may reach past it. The rest may be empty, or off it.
pub fn any_region(edit rng: Rng, screen: Canvas) -> Rect {
  is_large = rng.chance(0.8)
  [(x, width), (y, height)] = [screen.width, screen.height].map(side => if is_large {
    (rng.between(0, side / 3), rng.between(side / 2, side))
  } else {
    (rng.between(0, side + 1), rng.between(0, side))
  }) else panic("there are two sides")

  Rect { x, y, width, height }
}

// Paints some boxes, which unlike specks show in a sketch.
pub fn add_boxes(edit rng: Rng, edit canvas: Canvas) {
  for _ in 0..rng.between(1, 8) {
    (width, height) = (rng.between(1, canvas.width), rng.between(1, canvas.height))
    box = Canvas.new(width, height, u8(rng.below(256)))
    canvas.stamp(box, rng.between(0, canvas.width - width), rng.between(0, canvas.height - height))
  }
}

// Specks and boxes. `hole_chance` is how often it goes through `punch_holes` too.
pub fn speckled_icon(edit rng: Rng, width: Size, height: Size, hole_chance: F64) -> Canvas {
  var icon = speckled(edit rng, width, height)
  add_boxes(edit rng, edit icon)
  if rng.chance(hole_chance) { punch_holes(edit rng, edit icon) }
  icon
}

// Boxes on a flat ground, which is any gray unless one is given. `sides` is the range of its width
// and its height. It may be featureless.
pub fn boxy_icon(edit rng: Rng, sides: (Int, Int), ground: u8? = none) -> Canvas {
  (width, height) = (rng.between(sides.0, sides.1), rng.between(sides.0, sides.1))
  var icon = Canvas.new(width, height, ground else u8(rng.below(256)))
  add_boxes(edit rng, edit icon)
  icon
}

// A boxy icon that isn't featureless.
pub fn usable_icon(edit rng: Rng, sides: (Int, Int)) -> Canvas {
  var icon = boxy_icon(edit rng, sides)
  while plain.is_featureless(icon) { add_boxes(edit rng, edit icon) }
  icon
}

// Makes the corners transparent, which leaves an ellipse.
pub fn round_off(edit canvas: Canvas) {
  (width, height) = (canvas.width, canvas.height)
  for at, edit pixel in canvas.pixels {
    (across, down) =
      ((2 * (at % width) + 1 - width) * height, (2 * (at / width) + 1 - height) * width)
    if across * across + down * down > width * width * height * height { pixel.1 = 0 }
  }
}

// Leaves two grays at one end of the range. Floats lose the most on a window like that.
pub fn fade(edit canvas: Canvas, is_light: Bool) {
  for edit pixel in canvas.pixels {
    pixel.0 = pixel.0 / 128 * 3 + if is_light { 252 } else { 0 }
  }
}

// A screen that has a reference's bounds at `copy_at`, which is in an area of their positions.
pub data Scene { screen: Picture, reference: Reference, area: Rect, copy_at: (Size, Size) }

// The area starts anywhere, and is at most `reach` positions wide and tall.
pub fn Scene.new(edit rng: Rng, sides: (Int, Int), reach: (Int, Int)) -> Scene {
  var icon = boxy_icon(edit rng, sides, ground: 0)
  if rng.chance(0.4) { fade(edit icon, rng.chance(0.5)) }
  if rng.chance(0.4) { round_off(edit icon) }
  add_pinholes(edit rng, edit icon, most: 2)
  reference = Reference.new(icon.picture()) catch _ { return Scene.new(edit rng, sides, reach) }

  (width, height) = (rng.between(1, reach.0), rng.between(1, reach.1))
  area = Rect { x: rng.below(10), y: rng.below(10), width, height }
  var screen = speckled(
    edit rng,
    area.x + width + reference.bounds.width - 1 + rng.below(3),
    area.y + height + reference.bounds.height - 1 + rng.below(3),
  )

  if rng.chance(0.5) { add_boxes(edit rng, edit screen) }
  copy_at = (area.x + rng.below(width), area.y + rng.below(height))
  screen.stamp(icon, copy_at.0 - reference.bounds.x, copy_at.1 - reference.bounds.y)
  for _ in 0..rng.below(3) { screen.pixels[rng.below(screen.pixels.size)].0 ^= 2 }
  Scene { screen: screen.picture(), reference, area, copy_at }
}

// The score with the top left corner of the reference's bounds at (x, y).
pub fn Scene.score(self, x: Size, y: Size) -> Score? {
  @reference.score_at(@screen, x - @reference.bounds.x, y - @reference.bounds.y)
}

// The copy's position and some others in the area, each with its score. Flat ones are left out.
pub fn Scene.sample(self, edit rng: Rng, count: Size) -> List<(Size, Size, Score)> {
  var all = List<(Size, Size, Score)>(), (x, y) = @copy_at
  for _ in 0..count {
    if @score(x, y) is some(score) { all.push((x, y, score)) }
    (x, y) = (@area.x + rng.below(@area.width), @area.y + rng.below(@area.height))
  }

  all
}

// A screen of noise, for leaving something else in a patch or in cells.
pub fn noise(edit rng: Rng) -> Picture {
  Picture.new(64, 4, List.filled_by(256, _ => u8(rng.below(256))), :gray)
}

// A bar that the score reaches, and most often only just.
pub fn bar_under(edit rng: Rng, score: Score) -> Score {
  if rng.chance(0.7) { score } else { Score.units(rng.between(-1_000_000, score.units)) }
}
