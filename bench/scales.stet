// Times a search at five scales against five searches, one at each, and checks that its best place
// is the best of theirs.
import iconfind { Match, Picture, Rect, Reference, Score, find_all, find_one }
import random { Rng }
import ./desktop { application, button, dialog, icon }
import ./measure { WrongAnswer, check_time, closest, ms_column, time_by_turns }
import ./paint { Canvas, gray_picture }

const scales = [100, 125, 150, 175, 200]

type Call = one | all(Score)

fn best_place(screen: Picture, reference: Reference, call: Call) -> Match? {
  match call {
    :one => match find_one(screen, reference) {
      :found(only) => only
      :ambiguous(all) => all[0]
      :missing(why) => closest(why)
    }
    :all(min_score) => match find_all(screen, reference, min_score) {
      :found(all) => all[0]
      :missing(why) => closest(why)
    }
  }
}

// If there's no match to raise the bar, the two ways take about as long, so `slack` leaves room for
// noise.
fn compare(title: Str, searches: [(Picture, Picture)], call: Call, runs: Size, slack: Size = 2) {
  var together = 0s, apart = 0s
  for (screen, target) in searches {
    reference = Reference.new(target)
    (all_five, singles) =
      (reference.with_scales(scales), scales.map(s => reference.with_scales([s])))
    least = time_by_turns(
      runs,
      first: () => best_place(screen, all_five, call),
      second: () => singles.filter_map(single => best_place(screen, single, call)),
      check: (best, bests) => {
        if best != bests.max_by(found => (found.score.units, found.scale)) {
          fail WrongAnswer { search: title, answer: best?.text() else "no place" }
        }
      },
    )

    (together, apart) = (together + least.0, apart + least.1)
  }

  columns = [together, apart].map(total => ms_column(total / searches.size, places: 1, width: 12))
  Console.print("{title.pad_end(36)}{columns.join("")}")
  check_time(title, together, limit: apart * slack)
}

// The same drawing at one of the scales, by the nearest pixel.
fn enlarged(target: Canvas, scale: Size) -> Canvas {
  var canvas = Canvas.new(target.width * scale / 100, target.height * scale / 100)
  for at in 0..canvas.width * canvas.height {
    (x, y) = ((at % canvas.width * 100 + 50) / scale, (at / canvas.width * 100 + 50) / scale)
    canvas.bytes.chunk(at, 4).copy_from(target.bytes.chunk(y * target.width + x, 4))
  }

  canvas
}

// Ten screens and targets. If they're there, two are at each scale.
fn searches(kind: Str, desktops: [Canvas], is_there: Bool) -> List<(Picture, Picture)> {
  var rng = random.new(2)
  List.filled_by(10, number => {
    target = match kind {
      "icon" => icon(edit rng, [16, 24, 32, 48][rng.below(4)], rng.chance(0.5))
      "button" => button(edit rng, rng.below(1000))
      else => dialog(edit rng)
    }

    var screen = copy desktops[number % 2]
    if is_there {
      screen.place(enlarged(target, scales[number / 2]), 50 * number, 300)
    }

    (screen.picture(), target.picture())
  })
}

fn corner(screen: Picture, side: Size) -> Picture {
  screen.crop(Rect { x: 0, y: 0, width: side, height: side }) else panic("it's on the screen")
}

fn main() {
  var rng = random.new(1)
  desktops = [true, false].map(is_photo => application(edit rng, 1920, 1080, is_photo))
  Console.print("{"mean ms at 1080p".pad_end(36)} five scales  five calls")
  for kind in ["icon", "button", "dialog"] {
    there = searches(kind, desktops, true)
    compare("{kind}, there, one", there, :one, 3, slack: 1)
    compare("{kind}, there, all", there, :all(0.9), 3, slack: 1)
    compare("{kind}, absent", searches(kind, desktops, false), :one, 3)
  }

  noise = gray_picture(1920, 1080, (_, _) => rng.below(256))
  blank = gray_picture(1920, 1080, (_, _) => 255)
  stripes = gray_picture(1920, 1080, (_, y) => y / 16 % 2 * 99)
  edge = stripes.crop(Rect { x: 0, y: 12, width: 32, height: 8 }) else panic("it's on the screen")
  compare("blank screen", [(blank, corner(noise, 32))], :one, 20)
  compare("lines that tie at each scale", [(stripes, edge)], :one, 5)
  compare("4x4 icon, every position a hit", [(noise, corner(noise, 4))], :all(-1), 2)
  compare("32x32 icon, every position a hit", [(noise, corner(noise, 32))], :all(-1), 2)
}
