// Times a search in a region of a 4K screen against one in a crop of that region, and checks that
// they give the same answer.
import iconfind { Match, NearMiss, Outcome, Picture, Rect, Reference, find_one }
import random
import ./desktop { application, button, dialog, icon }
import ./measure { WrongAnswer, check_time, ms_column, time_by_turns }

fn shifted(found: Match, region: Rect) -> Match {
  bounds = Rect { ..found.bounds, x: found.bounds.x + region.x, y: found.bounds.y + region.y }
  Match { ..found, x: found.x + region.x, y: found.y + region.y, bounds }
}

// Puts a crop's answer in the screen's pixels.
fn on_screen(outcome: Outcome, region: Rect) -> Outcome {
  match outcome {
    :found(only) => :found(shifted(only, region))
    :ambiguous(all) => :ambiguous(all.map(found => shifted(found, region)))
    :missing(:closest(near)) =>
      :missing(:closest(NearMiss { ..near, place: shifted(near.place, region) }))
    :missing(_) => outcome
  }
}

// The two ways take about as long, and the limit leaves room for noise.
fn compare(title: Str, screen: Picture, reference: Reference, region: Rect) {
  crop = screen.crop(region) else panic("it's on the screen")
  (in_region, in_crop) = time_by_turns(
    runs: 10,
    first: () => find_one(screen, reference, region: region),
    second: () => find_one(crop, reference),
    check: (answer, cropped) => {
      if answer != on_screen(cropped, region) {
        fail WrongAnswer { search: title, answer: answer.text() }
      }
    },
  )

  columns = [in_region, in_crop].map(time => ms_column(time, places: 2, width: 10))
  Console.print("{title.pad_end(36)}{columns.join("")}")
  check_time(title, in_region, limit: in_crop * 3 + 1ms)
}

fn main() {
  var rng = random.new(1)
  desktop = application(edit rng, 3840, 2160, is_photo: true)
  targets = [
    ("icon", icon(edit rng, 32, false)),
    ("button", button(edit rng, 1)),
    ("dialog", dialog(edit rng)),
  ]

  Console.print("{"ms at 4K".pad_end(36)}    region      crop")
  for (kind, target) in targets {
    var canvas = copy desktop
    canvas.place(target, 1500, 1005)
    screens = [("there", canvas.picture()), ("absent", (copy desktop).picture())]
    reference = Reference.new((copy target).picture())
    regions = [
      Rect { x: 3, y: 1001, width: 3800, height: target.height + 8 },
      Rect { x: 1333, y: 907, width: 960, height: 540 },
      Rect { x: 1, y: 1, width: 3839, height: 2159 },
    ]

    for (how, screen) in screens {
      for region in regions {
        compare("{kind}, {how}, in {region.width}x{region.height}", screen, reference, region)
      }
    }
  }
}
