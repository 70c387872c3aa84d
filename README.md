# iconfind
An interface test has to find a button before it can click it. This Stet package finds a small picture, called the *reference*, in a screenshot, even if the screen is brighter or darker than when the reference was cut. If two places match about equally well, it says so and doesn't guess. If nothing matches, it shows the place that came closest.

## A first search
Run these commands in the folder that holds this package's folder, which is called `iconfind` here.

```sh
stet new clicker tool empty
cd clicker
stet add ../iconfind you/iconfind
```

Replace src/main.stet with this program.

```stet
import you/iconfind { Picture, Rect, Reference, find_one }

fn main() {
  // Real pixels come from a screenshot tool and an image decoder.
  icon = Reference.new(Picture.new(2, 2, [0, 255, 255, 0], :gray))

  // A dim table of two rows, each two pixels tall, with the icon at its right end.
  row = [u8(60), 60, 20, 90, 60, 60, 90, 20]
  screen = Picture.new(4, 4, concat([row, row]), :gray)
  Console.print("{find_one(screen, icon)}")

  second_row = Rect { x: 0, y: 2, width: 4, height: 2 }
  match find_one(screen, icon, region: second_row) {
    :found(button) => Console.print("click at ({button.center().x}, {button.center().y})")
    :ambiguous(places) => Console.print("it could be any of {places.size} places")
    :missing(why) => Console.print("{why}")
  }
}
```

`stet run` then prints one line for the whole screen, and one for the second row.

```text
ambiguous: (2, 0) with score 1.000000, or (2, 2) with score 1.000000
click at (3, 3)
```

Real screenshots need an [optimized build](#time-and-memory), which `stet build` writes to tmp/main. Before you rely on an answer, read [how a search can mislead you](#how-a-search-can-mislead-you). For a longer example that also shows a miss, run `stet run demo/main.stet` in this package's folder.

## The calls
| Call | What it does |
|-|-|
| `Picture.new(width, height, bytes, format = :rgba)` | Wraps rows of `:gray`, `:rgb`, `:rgba`, `:bgra`, `:rgbx` or `:bgrx` pixels, with no padding. It fails if the sizes disagree. |
| `picture.crop(rect)` | Copies a part, such as an icon to use as a reference. |
| `Reference.new(picture, min_alpha = 255)` | Prepares a picture to look for. Pixels whose alpha is under `min_alpha` are transparent, and are ignored. It refuses the picture as *featureless* if the rest are flat, or there are none. |
| `find_one(screen, reference, min_score = 0.9, margin = 0.02, region = none)` | Returns `:found(match)` if the best place scores at least `min_score`, and `:missing(why)` if it doesn't. If a separate place scores within `margin` of that match, it returns `:ambiguous(matches)` instead. |
| `find_all(screen, reference, min_score = 0.9, region = none)` | Returns `:found(matches)` with every separate place that scores at least `min_score`, or else `:missing(why)`. Matches come best first, then the larger scale first, then in reading order. |
| `reference.with_scales(scales)` | Prepares it for a list of display scales, which both searches then use. |
| `reference.at_scale(scale)` | Gives the reference at one of its scales, or none if that wasn't listed. The result is a reference like any other, whose own scale is 100. |
| `reference.score_at(screen, x, y)` | Scores one position, at the size that the reference was cut. |

**A score** is the correlation of two patterns in gray. It's 1 for the same pattern at any brightness and contrast, about 0 for an unrelated one, and -1 for its negative. Pixels are *flat* if their standard deviation is under one gray level, and a flat part of the screen has no score.

**A match** has the `x` and `y` of the reference's top left corner, the `bounds` of its visible pixels, a `center()` to click, a `score` and a `scale`. Positions are always in the screen's pixels. Only the bounds have to be on the screen, so `x` and `y` are negative if a transparent border hangs off its left or top. That goes for `score_at` too.

**Two places are separate** if the exact middles of their bounds are at least half the smaller width apart across, or half the smaller height apart down, so they may share pixels. Closer positions are merged into the best one, even if their scales differ.

**A miss** is `:screen_too_small` if the bounds don't fit at any scale, `:blank_screen` if no position has a score, or else `:closest(near)`. `near.place` is the position that scored best. `near.difference` is a faded RGBA copy of the whole reference at that scale, with its transparency, that turns red where the screen differs by more than a change of brightness explains.

### Regions
Give either search a `region` to look in one part of the screen, such as a row of a table or an earlier match's `bounds`. A position is tried only if the reference's bounds are inside the region, though they may touch its edges. Other positions play no part in the answer, even in a miss. If a region reaches past the screen, only the part that's on the screen counts.

### Scales
Cut a reference once, and list the scales that your displays use, as in `icon.with_scales([100, 125, 150, 200])`. A scale is a whole percentage from 25 to 400, and the default is 100 alone. Order and repeats don't matter. A new list replaces any earlier one, and starts from the picture that was cut. The minimum and the margin apply across all the scales, and a scale that doesn't fit on the screen is passed over.

A list is refused with `:empty`, `:out_of_range(scale)` or `:featureless(scale)`, which names the smallest scale at fault. A scale under 100 also counts as featureless if it leaves fewer than 81 visible pixels. With fewer than that, icons can't be told apart: at 25, a 16×16 picture of a box would match a full stop with a score of 1. So a solid 16×16 icon can go down to 57, and a 32×32 one to 29. Scales of 100 and over have no such limit.

## How a search can mislead you
### It can find the wrong thing
- **Hue doesn't count.** A search for a red button finds a green one with the same pattern.
- **Twins that aren't separate count as one place,** so they aren't reported as ambiguous.
- **The center may not be on the icon.** It's the middle of the bounds, even where that's transparent, as in a ring.
- **A large reference can match when a small part of it differs.** A 400×180 dialog that says "Saved" scored 0.988 on one that says "Couldn't save", and 0.994 on one with no message. A button can match one with a similar label too.

If the words matter, cut them out closely, with their background, and look for them within the match's bounds. If two messages are nearly the same, cut just the part that tells them apart.

```stet
import you/iconfind { Picture, Reference, find_one }

fn shows_message(screen: Picture, dialog: Reference, message: Reference) -> Bool {
  :found(place) = find_one(screen, dialog) else return false
  find_one(screen, message, region: place.bounds) is :found(_)
}
```

### It can miss an icon that's there
A change of lighting is safe if it multiplies all three channels by one positive number and adds one number to them, unless it clips the icon's pattern away or leaves it too faint.

- **A faint icon can be lost.** A stroke of 245 on 255 is flat on a screen that's dimmed to 30%. Rounding can also take a nearly flat icon under the default minimum, though not if its grays have a standard deviation of at least 4 levels, both in the reference and on the screen.
- **A change of gamma, or one channel clipping, can hide an icon whose gray is near its ground's.** A disc of (255, 0, 0) has the gray 77, so it's lighter than a ground of 60. At a gamma of 0.7 the ground becomes 93 while the disc stays 77, and it scores -1. Multiplying by 1.5 does the same, since only red clips. Cut such a reference from a screen with the same settings.
- **Scores are lower at other scales, above all for text,** which a display draws anew. Resized from 100, one application's icons scored from 0.88 to 0.98, and its buttons from 0.64 to 0.88, so pass a lower `min_score` for them.
- **Nothing is rotated,** and only the scales that you list are tried.

### It can surprise you in other ways
- **A piece of a line is its own rival** if the line goes on for half the piece's length more.
- **A difference picture can be red in the wrong place** if about half of the icon or of its strokes is covered, since the change of brightness is guessed from the pixels that still match.
- **A glyph of one color on a transparent ground is featureless.** Crop it from a screenshot, with its background.
- **A reference's partly transparent pixels are ignored** unless you lower `min_alpha`. If your screenshot's fourth byte isn't an alpha, as when a tool leaves it 0, use `:rgbx` or `:bgrx`, so that a crop of it is opaque.

## Time and memory
**These times are for an optimized build, so run your tests with `stet test --optimized`.** A plain `stet test`, `stet run` and `stet build --dev` make a development build, which takes tens of times as long, or more. A missing 32×32 icon at 4K took 4 ms optimized, 270 ms in a development build, and about 1 s under a plain `stet test`, which uses one core. `--optimized` leaves out tests that use tasks, faults, the fake disk or a page, so do those searches in a program that you make with `stet build`.

These are the means of bench/suite.stet, whose screens are a quarter 4K and the rest 1080p. They're from a shared Xeon with AVX-512, and vary by a fifth from run to run. With only AVX2 and VNNI it takes about 40% longer, and without VNNI longer still.

| `find_one` for | Four cores | One core | If it isn't there: four cores | One core |
|-|-:|-:|-:|-:|
| An icon of 16×16 to 64×64 | 1.4 ms | 4.7 ms | 4.6 ms | 16 ms |
| A button of 80×24 to 240×64 | 1.1 ms | 3.4 ms | 7 ms | 26 ms |
| A dialog of 300×150 to 600×300 | 2.4 ms | 6.7 ms | 10 ms | 30 ms |

`find_all` takes up to about twice as long for an icon or a button that's there, and three times for a dialog. On four cores, these searches need about 28 MB at their peak.

- **Prepare a reference once.** That takes under a millisecond for an icon or a button, and about 5 ms for a dialog. Five scales add about 1 ms for an icon, and 80 ms for a dialog.
- **Each scale adds time.** Compared with five separate searches, one at five scales takes about half as long if the reference is there, 80% to 95% as long if it isn't, and up to 15% longer if millions of positions score well. All 376 scales take about 1 s for a 32×32 icon at 4K.
- **A region saves time,** since it takes about as long as a screen of its size. An icon takes 0.15 ms in one row of a 4K screen, and 7 ms in nearly all of it.
- **A ragged outline is slow, even when the reference is there.** Finding 600×300 of text at 4K took 9 ms when it was solid, and 790 ms with its ground transparent. Denser text can take several seconds, so leave the ground in if you can. With a tenth of its pixels transparent at random, a missing reference of that size takes 6 s, and up to 30 s if the screen ties too.
- **Ties are slow,** since each has to be scored. A bare gradient ties all over, so at 4K a miss on one takes up to 3 s for a detailed 600×300 reference, and 20 s for 1900×1000.
- **Ties also take memory, and nothing limits it.** A search keeps eight bytes for each position that may be a match or a rival. For a shaded button on a gradient, or with a very low minimum, that comes to 66 MB a scale at 4K, and 17 MB at 1080p. On such a screen, give a region or list fewer scales.

bench/ties.stet looks for a shaded 120×48 button on a 4K gradient. These are its peaks for either search, and a development build needs up to twice as much.

| Scales | Peak memory | Time on four cores |
|-|-:|-:|
| 100 alone | 0.12 GB | 0.2 s |
| Five, from 100 to 200 | 0.36 GB | 1.2 s |
| 21, from 100 to 200 | 1.4 GB | 5 s |

## What's proved
Each proof is about the calls that return, so none says that a call can't panic. They all take a pixel's gray and alpha, the score's formula and the resizing as given.

### References and scores
- A picture is refused if it has no visible pixel, or if those are flat. Any other is accepted.
- A reference's bounds are the smallest box around its visible pixels, and `center()` is in the middle of a match's bounds.
- Neither the color of transparent pixels nor what the screen shows behind them changes `score_at`. Nor does adding one number to every gray behind the visible pixels.
- `with_scales` gives the resized reference at each listed scale and at no other, and each under 100 has at least 81 visible pixels.
- A list is refused only if it's empty, or has a scale that's out of range, that shrinks the reference to fewer than 81 visible pixels, or that resizing turns down. The smallest scale with that fault is named.
- Neither a transparent border nor the order and repeats of the scales changes what's inside the bounds at any scale, or how that scores.

### The searches, if their vector arithmetic is right
A search is fast because vector arithmetic rules out most positions, and scores the rest 64 at a time. **That arithmetic is only tested, and everything in this list rests on it.** The searches are proved against a *plain scan*, which calls `score_at` for every position in the searched area, at every listed scale.

- Both searches give exactly a plain scan's positions, scales, scores and bounds, in order. A position that scores well enough is only left out for a match that's at least as good, and isn't separate from it.
- `find_one` gives a lone answer only if it reaches the minimum, and beats every separate position by more than the margin. That includes positions at other scales, and those under the minimum.
- If `find_one` is ambiguous, the best place reaches the minimum, and each rival is separate from it and within the margin.
- There's a miss only if no position reaches the minimum. Its reason and its closest place are a plain scan's.
- The bounds and the center of each match, and of the closest miss, are on the screen and in the region.
- Neither a transparent border nor the order and repeats of the scales changes the scales, bounds, scores or order of `find_all`'s matches.
- What the screen shows outside the region doesn't change the matches, the rivals, the closest place or the reason for a miss.

That `find_all`'s matches come best first, and that any two are separate, is proved whatever the arithmetic does.

## What's only tested
- **The vector arithmetic** has a generated test for each of the three things that the searches' proof assumes, which `arithmetic_is_right` in scan.stet states exactly. The vector scores equal `score_at`'s and lose no position that matters (shortlist.stet). Nor is one lost by a coarse sketch of the reference (cells.stet), or by an estimate from Fourier transforms (estimate.stet). Some of the 32-bit totals are proved right, but that doesn't add up to a proof of the whole.
- **Whole searches** are compared with an independent plain search on generated screens, at several scales and in regions, with the minimum and the margin exactly at a rival's score and just past it. The optimized build is also compared with a plain scan, and checked at 1080p and 4K.
- **The proofs' starting points** are only tested: grays and alphas, cropping, the score's formula, which windows are flat, and resizing, including which scales it turns down.
- **A change of contrast** is only tested, and so is lighting for colored icons.
- **The difference picture** is tested against known changes and a plain version. That nothing outside the region changes it is only tested too.
- **That a transparent border changes no refusal, ambiguity or miss** is only tested.
- **Time and memory** are tested for regions, five scales, blank screens and screens full of ties. The limits on time leave room for noise.

Indexes and arithmetic that the compiler can't prove safe are checked at run time, apart from the 32-bit totals, which wrap. To run every proof and test, use `stet prove --thorough` and then `stet test --thorough --scripts`.
