// Makes up the icons, buttons, dialogs and windows of an application.
import iconfind { Rect }
import random { Rng }
import ./paint { Canvas, Color, to_level }

const ink: Color = [30, 32, 38]
const white: Color = [255, 255, 255]

fn any_color(edit rng: Rng, low: Int, high: Int) -> Color {
  [u8(rng.between(low, high)), u8(rng.between(low, high)), u8(rng.between(low, high))]
}

// Either bold shapes or thin lines. One that isn't solid has round corners, and may have a hole.
pub fn icon(edit rng: Rng, side: Size, is_solid: Bool) -> Canvas {
  var canvas = Canvas.new(side, side)
  size = F64(side)
  is_light = rng.chance(0.5)
  ground = if is_light { any_color(edit rng, 190, 255) } else { any_color(edit rng, 20, 150) }
  radius = if is_solid { 0.5 } else { size * [0.2, 0.5][rng.below(2)] }
  canvas.fill_rounded(0.0, radius, ground)

  is_bold = rng.chance(0.5)
  for _ in 0..rng.between(3, 6) {
    ends = List.filled_by(4, _ => size * (0.18 + 0.64 * rng.float()))
    thickness = if is_bold { size * (0.05 + 0.1 * rng.float()) } else { 0.3 + size / 48.0 }
    color = if is_light { any_color(edit rng, 0, 150) } else { any_color(edit rng, 150, 255) }
    canvas.stroke((ends[0], ends[1]), (ends[2], ends[3]), thickness, color)
  }

  if not is_solid and rng.chance(0.4) {
    (left, top) = (rng.between(side / 4, side / 2), rng.between(side / 4, side / 2))
    for y in top..top + side / 4 {
      for x in left..left + side / 4 { canvas.bytes[4 * (y * side + x) + 3] = 0 }
    }
  }

  canvas
}

// Buttons of one style differ only in their labels.
pub fn button(edit rng: Rng, style: Int) -> Canvas {
  var look = random.new(style)
  (width, height) = (look.between(80, 240), look.between(24, 64))
  var canvas = Canvas.new(width, height)
  is_light = look.chance(0.6)
  face = if is_light { any_color(edit look, 215, 240) } else { any_color(edit look, 30, 160) }
  canvas.fill(canvas.whole(), if look.chance(0.8) { [243, 243, 243] } else { face })
  if is_light { canvas.fill_rounded(0.0, 4.0, [140, 140, 145]) }
  canvas.fill_rounded(F64(Int(is_light)), 4.0, face)

  (length, size) = (width * rng.between(40, 75) / 100, 8 + height / 6)
  label = Rect { x: (width - length) / 2, y: (height - size) / 2, width: length, height: size }
  canvas.write(edit rng, label, if is_light { ink } else { white })
  canvas
}

pub fn dialog(edit rng: Rng) -> Canvas {
  (width, height) = (rng.between(300, 600), rng.between(150, 300))
  var canvas = Canvas.new(width, height)
  canvas.fill(canvas.whole(), [120, 120, 125])
  canvas.fill(Rect { x: 1, y: 1, width: width - 2, height: height - 2 }, [246, 246, 246])
  is_light = rng.chance(0.5)
  bar = if is_light { any_color(edit rng, 205, 235) } else { any_color(edit rng, 30, 140) }
  canvas.fill(Rect { x: 1, y: 1, width: width - 2, height: 28 }, bar)
  title = Rect { x: 10, y: 8, width: width / 3, height: 13 }
  canvas.write(edit rng, title, if is_light { ink } else { white })
  canvas.place(icon(edit rng, 32, false), 14, 44)
  write_lines(edit rng, edit canvas, Rect { x: 60, y: 44, width: width - 80, height: height - 110 })
  answer = button(edit rng, rng.below(1000))
  canvas.place(answer, width - answer.width - 12, height - answer.height - 8)
  canvas
}

fn write_lines(edit rng: Rng, edit canvas: Canvas, box: Rect) {
  for y in box.y..box.y + box.height - 12 by 20 {
    if rng.chance(0.15) { continue }
    line = Rect { x: box.x, y, width: box.width * rng.between(40, 100) / 100, height: 12 }
    canvas.write(edit rng, line, ink)
  }
}

// A smooth surface through random heights from -0.5 to 0.5, which are `spacing` pixels apart.
fn hills(heights: [F64], x: Size, y: Size, spacing: Size) -> F64 {
  (across, down) = (F64(x % spacing) / F64(spacing), F64(y % spacing) / F64(spacing))
  at = (x / spacing + y / spacing * 331 + spacing * 77) % (heights.size - 332)
  upper = heights[at] + across * (heights[at + 1] - heights[at])
  lower = heights[at + 331] + across * (heights[at + 332] - heights[at + 331])
  upper + down * (lower - upper)
}

fn wallpaper(edit rng: Rng, width: Size, height: Size, is_photo: Bool) -> Canvas {
  var canvas = Canvas.new(width, height)
  (from, to) = (any_color(edit rng, 20, 110), any_color(edit rng, 110, 220))
  heights = List.filled_by(50_000, _ => rng.float() - 0.5)
  slant = [0.0, 0.4][rng.below(2)]
  for y in 0..height {
    for x in 0..width {
      var share = slant * F64(x) / F64(width) + (1.0 - slant) * F64(y) / F64(height)
      if is_photo {
        for (spacing, relief) in [(300, 0.8), (70, 0.5), (17, 0.25), (5, 0.12), (1, 0.06)] {
          share += relief * hills(heights, x, y, spacing)
        }
      }

      edit pixel = canvas.bytes.chunk(y * width + x, 4)
      for k in 0..3 {
        pixel[k] = to_level(F64(from[k]) + share * (F64(to[k]) - F64(from[k])))
      }

      pixel[3] = 255
    }
  }

  canvas
}

// Each row repeats the same two icons.
fn draw_table(edit rng: Rng, edit canvas: Canvas, box: Rect) {
  icons = [icon(edit rng, 16, false), icon(edit rng, 24, true)]
  for y in box.y..box.y + box.height - 30 by 30 {
    if y / 30 % 2 == 0 { canvas.fill(Rect { ..box, y, height: 30 }, [244, 246, 250]) }
    canvas.fill(Rect { ..box, y, height: 1 }, [218, 218, 222])
    canvas.place(icons[0], box.x + 8, y + 7)
    canvas.place(icons[1], box.x + 32, y + 3)
    for x in box.x + 70..box.x + box.width - 180 by 200 {
      canvas.write(edit rng, Rect { x, y: y + 9, width: rng.between(50, 170), height: 12 }, ink)
    }
  }
}

// A window on a wallpaper, with a toolbar, a side panel, text, a table and a row of buttons.
pub fn application(edit rng: Rng, width: Size, height: Size, is_photo: Bool) -> Canvas {
  var canvas = wallpaper(edit rng, width, height, is_photo)
  (wide, tall) = (width * rng.between(70, 92) / 100, height * rng.between(72, 92) / 100)
  (x, y) = (rng.below(width - wide), rng.below(height - tall))
  canvas.fill(Rect { x, y, width: wide, height: tall }, white)
  canvas.fill(Rect { x, y, width: wide, height: 30 }, any_color(edit rng, 40, 90))
  canvas.write(edit rng, Rect { x: x + 12, y: y + 8, width: 300, height: 13 }, white)

  canvas.fill(Rect { x, y: y + 30, width: wide, height: 60 }, [236, 236, 238])
  for left in x + 10..x + wide * 2 / 3 by 56 {
    side = 8 * rng.between(3, 6)
    canvas.place(icon(edit rng, side, rng.chance(0.5)), left, y + 60 - side / 2)
  }

  side = Rect { x, y: y + 90, width: wide / 6, height: tall - 90 }
  canvas.fill(side, [228, 231, 236])
  write_lines(edit rng, edit canvas, Rect { ..side, x: x + 14, y: y + 104, width: wide / 9 })

  page = Rect { x: x + wide / 5, y: y + 110, width: wide * 3 / 4, height: (tall - 200) / 2 }
  write_lines(edit rng, edit canvas, page)
  draw_table(edit rng, edit canvas, Rect { ..page, y: page.y + page.height })

  canvas.fill(Rect { x, y: y + tall - 80, width: wide, height: 80 }, [243, 243, 243])
  style = rng.below(1000)
  for k in 1..=4 {
    canvas.place(button(edit rng, style), x + wide - 250 * k, y + tall - 72)
  }

  canvas
}
