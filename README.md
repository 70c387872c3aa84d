# iconfind
Finds a small picture in a screenshot, despite changes in brightness, and tells an interface test when the match is ambiguous.

Add it with `stet add DIR you/iconfind`, where DIR is this folder.

```stet
import you/iconfind { Picture, Reference }

fn main() {
  // Real pixels come from a screenshot tool and an image decoder.
  icon = Reference.new(Picture.new(2, 2, [0, 255, 255, 0], :gray))
  screen = Picture.new(4, 2, [60, 60, 20, 90, 60, 60, 90, 20], :gray)

  match iconfind.find_one(screen, icon) {
    :found(button) => Console.print("click at ({button.center().x}, {button.center().y})")
    :ambiguous(places) => Console.print("it could be any of {places.size} places")
    :missing(why) => Console.print("{why}")
  }
}
```
That prints `click at (3, 1)`. demo/main.stet is a longer program, with a match, an ambiguity and a miss. Build it with `stet build demo/main.stet -o tmp/demo`.

| Call | What it does |
|-|-|
| `Picture.new(width, height, bytes, format = :rgba)` | Wraps rows of `:gray`, `:rgb`, `:rgba`, `:bgra`, `:rgbx` or `:bgrx` pixels, with no padding. It fails if the sizes disagree. |
| `picture.crop(rect)` | Copies a part, such as an icon to use as a reference. |
| `Reference.new(picture, min_alpha = 255)` | Prepares a picture to look for. A pixel whose alpha is under `min_alpha` is transparent, so a partly transparent one is ignored unless you lower that. It fails if the rest are featureless. |
| `reference.with_scales(scales)` | Prepares it for a list of display scales, which both searches then use. See [Scales](#scales). |
| `reference.at_scale(scale)` | Gives the reference at one of its scales, or none if that wasn't listed. |
| `find_one(screen, reference, min_score = 0.9, margin = 0.02, region = none)` | Returns `:found(match)`, `:missing(why)`, or `:ambiguous(matches)` if a separate place scores within the margin of the best. See [Regions](#regions) for searching a part of the screen. |
| `find_all(screen, reference, min_score = 0.9, region = none)` | Returns `:found(matches)`, best first, or `:missing(why)`. Of equal scores the larger scale is first, and then they go in reading order. |
| `reference.score_at(screen, x, y)` | Scores one position, at the size that it was cut. For another, use `at_scale` first. |

- **A match** has the `x` and `y` of the reference's top left corner, the `bounds` of its visible pixels, a `center()` to click, a `score` and a `scale`. The center is the middle of the bounds, even where that's transparent, as in a ring.
- **Two places are separate** if the exact middles of their bounds are at least half the smaller width apart across, or at least half the smaller height apart down. Nothing is rounded, so at one scale a width of 4 takes two pixels, and a width of 5 takes three. Matches' bounds may share pixels, as the rows of a table do. Hits that are closer than that both ways are merged into the best one, so twins that close aren't ambiguous. A piece of a line is its own rival if the line goes on for half the piece's length more.
- **Only the bounds have to be on the screen.** A transparent border may hang off any edge, so `x` and `y` may be negative, for `score_at` too. A match's bounds and center are always on the screen.
- **If your screenshot's fourth byte isn't an alpha,** as when a tool leaves it 0, use `:rgbx` or `:bgrx`. Every pixel is then opaque, in a crop too.
- **A score** is the correlation of the two patterns in gray. It's 1 for the same pattern at any brightness and contrast, about 0 for an unrelated one, and -1 for its negative. Hue doesn't count, so a search for a red button finds a green one with the same pattern. Nothing is rotated, and only the scales that you list are tried.
- **A brighter, darker or paler screen doesn't hide an icon,** colored or gray, if the change multiplies all three channels by one positive number and adds one number to them. That's as long as it doesn't leave the icon flat, or clip its pattern away. Rounding to whole levels can still take a nearly flat icon under the default minimum, but not if its grays have a standard deviation of at least 4 levels, before the change and after.
- **A change of gamma, or one channel clipping, can hide an icon whose gray is near its ground's,** however plain its color is to see. A disc of (255, 0, 0) has the gray 77, so it's lighter than a ground of 60. At a gamma of 0.7 the ground becomes 93 while the disc stays 77, and it scores -1. Multiplying by 1.5 does the same, since only red clips. Cut such a reference from a screen with the same settings.
- **Flat** means a standard deviation of under one gray level, whatever the reference's contrast. A flat part of the screen has no score, so a stroke of 245 on 255 isn't found on a screen that's dimmed to 30%. A flat reference is featureless. That includes a glyph of one color on a transparent ground, so crop such an icon from a screenshot, with its background.
- **A miss** is `:closest(near)`, `:blank_screen`, or `:screen_too_small` if the bounds don't fit at any scale. `near.place` is the position that scored best, and `near.difference` is a faded copy of the whole reference at that scale, in RGBA, which is transparent where the reference is, and turns red where the screen differs by more than a change of brightness explains. That change is guessed from the pixels that still match, so if about half of the icon or of its strokes is covered, the wrong part may be red.

## Scales
Cut a reference once, and list the scales that your displays use. A scale is a whole percentage of the reference's size, from 25 to 400. The default is 100 alone, and order and repeats don't matter.

```stet
import you/iconfind { Picture, Reference }

fn main() {
  cut = Reference.new(Picture.new(2, 2, [0, 255, 255, 0], :gray))
  icon = cut.with_scales([100, 125, 150, 175, 200])

  // The icon at twice its size.
  (upper, lower) = ([u8(20), 20, 90, 90], [u8(90), 90, 20, 20])
  screen = Picture.new(4, 4, concat([upper, upper, lower, lower]), :gray)
  Console.print("{iconfind.find_one(screen, icon)}")
}
```
That prints `found at (0, 0) at scale 200 with score 1.000000`. A match's corner, bounds and center are those of the reference at its scale, in the screen's pixels.

- **Expect lower scores, above all for text,** which a display draws anew at each scale. Resized from 100%, one application's toolbar icons scored from 0.88 to 0.98, and its buttons from 0.64 to 0.88. So the default minimum of 0.9 would miss all those buttons and some of the icons. Pass a lower `min_score` for them.
- **Hits of all scales are merged together,** from the best down. An icon that scores well at two neighboring scales is one place, and a small and a large copy side by side are two. The minimum and the margin apply across the scales. A scale whose bounds don't fit on the screen is passed over.
- **What's inside the bounds is resized,** once it's gray. Its width and height are multiplied by the scale and rounded down, and so is each side of a transparent border. Counting from the bounds' top left corner, a new pixel is the mean of the area that it covers, rounded with halves up. It's transparent if it covers any part of a transparent pixel.
- **A list is refused** with `:empty`, `:out_of_range(scale)`, or `:featureless(scale)` if the reference is featureless there. That's the smallest such scale.
- **Shrinking has to leave 81 visible pixels,** as a solid 9×9 has, or the reference is featureless at that scale. So few pixels can't tell icons apart: at 25, a 16×16 picture of a box would match a full stop with a score of 1. A solid 16×16 icon can go down to 57, and a 32×32 one to 29. Scales of 100 and over have no such limit, however small the reference is.
- **`with_scales` replaces any earlier list,** and always starts from the picture that was cut. What `at_scale` gives is a reference like any other, whose own scale is 100.

## Regions
Give either search a `region` to look in one part of the screen, such as a row of a table. It's a `Rect` in the screen's pixels, like the one that you crop with, or a match's `bounds`.

```stet
import you/iconfind { Picture, Rect, Reference }

fn main() {
  delete = Reference.new(Picture.new(2, 2, [0, 255, 255, 0], :gray))

  // A table of three rows, each two pixels tall, with the icon at its right end.
  row = [u8(60), 60, 20, 90, 60, 60, 90, 20]
  screen = Picture.new(4, 6, concat([row, row, row]), :gray)

  second_row = Rect { x: 0, y: 2, width: screen.width, height: 2 }
  Console.print("{iconfind.find_one(screen, delete, region: second_row)}")
}
```
That prints `found at (2, 2) with score 1.000000`. Every corner, bounds and center is still in the screen's pixels.

- **A position is tried only if the reference's bounds, at that scale, are inside the region.** They may touch its edges. A transparent border may hang out of it, as it may off the screen, so a match is found again in its own `bounds`.
- **Other positions play no part.** They aren't matches, rivals or the closest miss, and no hit is merged into them.
- **A region may reach past the screen's right or bottom.** Only the part that's on the screen counts.
- **A miss is about that part.** It's `:screen_too_small` if the bounds don't fit there at any scale, as when the region is empty or off the screen. It's `:blank_screen` if they fit and no position has a score.

## Checking a message or a label
**A large reference can match when a small part of it differs,** since every pixel counts alike. A 400×180 dialog that says "Saved" scored 0.988 on one that says "Couldn't save", and 0.994 on one with no message. A button can match one with a similar label too. So if the words matter, cut them out as a reference of their own, and look for that within the bounds of the match.

```stet
import you/iconfind { Picture, Reference }

fn shows_message(screen: Picture, dialog: Reference, message: Reference) -> Bool {
  :found(place) = iconfind.find_one(screen, dialog) else return false
  iconfind.find_one(screen, message, region: place.bounds) is :found(_)
}
```
Cut the words closely, with their background. If two messages or labels are nearly the same, cut just the part that tells them apart.

## Speed
**All the times here are for an optimized build, so run your tests with `stet test --optimized`.** A plain `stet test`, `stet run` and `stet build --dev` make a development build, where searches take tens of times as long, or more. A 32×32 icon that's missing at 4K took 4 ms optimized, and 270 ms in a development build. A plain `stet test` also uses one core, and took about 1 s. `--optimized` leaves out tests that use tasks, faults, the fake disk or a page, so do those searches in a program that you make with `stet build`, which optimizes.

A search scores few positions exactly. Summed-area tables rule out flat regions, and coarse sketches of the reference rule out places that can't beat the best so far. Where too many are left, as when the reference isn't there, Fourier transforms estimate their scores within a known error. Dot product instructions score the rest, 64 neighboring positions at once, and all cores share the work. None of that changes an answer.

bench/suite.stet times 600 searches on an application's screens, a quarter of them at 4K and the rest at 1080p. These are its means, on a shared Xeon with AVX-512, where times vary by a fifth from run to run. With only AVX2 and VNNI, the whole run takes about 40% longer, and a processor without VNNI is slower still.

| `find_one` for | Four cores | One core | If it isn't there: four cores | One core |
|-|-:|-:|-:|-:|
| An icon of 16×16 to 64×64 | 1.4 ms | 4.7 ms | 4.6 ms | 16 ms |
| A button of 80×24 to 240×64 | 1.1 ms | 3.4 ms | 7 ms | 26 ms |
| A dialog of 300×150 to 600×300 | 2.4 ms | 6.7 ms | 10 ms | 30 ms |

`find_all` takes up to about twice as long for an icon or a button that's there, and three times for a dialog. For comparison, a plain scan for a 32×32 icon at 1080p takes 7 s.

- **Prepare a reference once.** `Reference.new` takes under a millisecond for an icon or a button, and about 5 ms for a dialog. Five scales from 100 to 200 take about 1 ms more for an icon, and 80 ms for a dialog.
- **Five scales take no longer than five searches,** since each scale starts from the best score so far. In bench/scales.stet they take about half as long if the reference is there, and 80% to 95% as long if it isn't. A blank screen takes the same either way. A screen with millions of hits can take up to 15% longer. All 376 scales take about 1 s for a 32×32 icon at 4K.
- **A search's time goes by its region's size.** It takes about as long as searching a screen of that size. In bench/regions.stet, an icon in one row of a 4K screen takes 0.15 ms, and in nearly all of it 7 ms.
- **Ties are slow,** since each has to be scored. bench/main.stet has such cases: a reference that matches half the positions of a 1080p screen takes about 30 ms. A bare gradient ties all over, so on a 4K screen of nothing else, a miss takes up to 3 s for a detailed 600×300 reference, and 20 s for 1900×1000.
- **So is a ragged outline, even when the reference is there.** Finding 600×300 of text at 4K took 9 ms when it was solid, and 790 ms with its ground transparent. Denser text can take several seconds, so leave the ground in if you can. With a tenth of its pixels transparent at random, a 600×300 reference that isn't there takes 6 s at 4K, and up to 30 s if the screen ties too. A blank screen is still quick.

## Memory
Each core works on a small part of the screen, whose size grows with the reference's. On four cores, the suite's searches need about 28 MB at their peak, for a dialog that isn't there.

**Ties take far more, and it grows with each scale.** Until they're merged, a search keeps eight bytes for each position that may be a match or a rival, at each scale. Most screens have few of those. But a shaded button scores well all over a gradient, and so does anything if the minimum is very low. That comes to 66 MB a scale at 4K, and 17 MB at 1080p. These are the peaks of the whole program in bench/ties.stet, which looks for a shaded 120×48 button on a 4K gradient. They're the same for both searches.

| Scales | Peak | Time on four cores |
|-|-:|-:|
| 100 alone | 0.12 GB | 0.2 s |
| Five, from 100 to 200 | 0.36 GB | 1.2 s |
| 21, from 100 to 200 | 1.4 GB | 5 s |

A development build needs up to twice as much, and took 0.57 GB for the five. Nothing limits the total, so on such a screen give a region, or list fewer scales.

## What's proved
Each proof is about the calls that return. None says that a call can't panic. They all take a pixel's gray and alpha, the score's formula and the resizing as given, and those are only tested.

**References and scores**
- A reference is refused if it has no visible pixel, or if their standard deviation is under one gray level. Any other is accepted.
- A reference's bounds are the smallest box around its visible pixels, and `center()` is in the middle of a match's bounds.
- Repainting a picture's transparent pixels gives the very same reference. What the screen shows behind them doesn't change `score_at`.
- `score_at` doesn't change if every gray behind the visible pixels goes up or down by the same amount. That a change of contrast doesn't hide an icon is only tested.
- `with_scales` gives the resized reference at each scale that's listed, and at no other. With no list, a reference has the scale 100 alone.
- At each of its scales under 100, a reference has at least 81 visible pixels. So the matches and the closest miss that are described below never come from one that was shrunk to fewer.
- A list of scales is refused only if it's empty, has a scale out of range, has one under 100 that leaves fewer than 81 visible pixels, or has one that resizing turns down. The smallest such scale is named. That resizing turns down just those that are flat, or have no visible pixel, is only tested.
- Adding a transparent border moves a reference's bounds within its picture. It doesn't change what's inside them at any scale, or how that scores anywhere on the screen. Nor do the order and repeats of a list of scales.
- `find_all`'s matches come best first, and any two are separate.

**The searches, provided that their vector arithmetic is right.** That arithmetic is only tested, as the next section says. The searches are proved against a *plain scan*, which calls `score_at` at each of the reference's scales, for each position that puts its bounds on the screen, and in the region if there is one. It passes over flat positions.
- `find_all` and `find_one` give exactly a plain scan's positions, scales, scores and bounds. Of equal scores the larger scale is first, and then they go in reading order. A position that scores well enough is only left out for a match that's at least as good, and isn't separate from it.
- `find_one` gives a lone answer only if it reaches the minimum, and beats every separate position by more than the margin. That includes positions at other scales, and those under the minimum.
- If `find_one` is ambiguous, the best place reaches the minimum, and each rival is separate from it and within the margin.
- There's a miss only if no position reaches the minimum. The closest miss is the position that scored best, with ties settled as for matches. The searched area is only called blank if no position has a score, or too small if the bounds don't fit at any scale.
- The bounds and the center of each match, and of the closest miss, are on the screen, and in the region.
- A transparent border, or the order and repeats of a list of scales, doesn't change the scales, bounds, scores or order of `find_all`'s matches. That a border changes no refusal, ambiguity or miss is only tested.
- What the screen shows outside the region doesn't change the matches, the rivals, the closest miss or the reason for a miss. That it doesn't change the difference picture is only tested.

**Parts of that arithmetic.** These stand alone, and don't add up to a proof of it.
- The 32-bit totals of the reference's dot products are exact, though the instruction wraps.
- Each step that adds a vector to a summed-area table, or adds up a shape's corners in one, is right in its low 32 bits. A shape is cut into pieces that hold each pixel once, and are small enough for their totals to fit.

## What's only tested
- **The three things that the searches' proof takes for granted,** which `arithmetic_is_right` in scan.stet states exactly. Each has a generated test. Other tests try the allowances for the error in rough totals, scaled products and transforms at their limits.
  1. A block's shortlist has each position that reaches the bar, and its scores are `score_at`'s (shortlist.stet). That includes converting rows to gray, finding a shape's corners, and putting the proved totals together.
  2. A sketch's rating never rules out a position that reaches the bar (cells.stet). That includes scaling its weights so that their totals don't wrap.
  3. Nor does an estimate by Fourier transforms (estimate.stet).
- **The searches from end to end.** They're compared with an independent plain one on generated screens, and so is each of the scan's methods. The optimized build is compared with a plain scan on parts of the suite's screens, for icons, buttons and dialogs. Each comparison is also made at several scales, for icons, and in regions. They put the minimum and the margin exactly at a rival's score, and just past it. The optimized build's answers are also checked at 1080p and 4K.
- **Resizing:** the grays, the transparent pixels, the size and border, and which scales are featureless. It's compared with an independent plain version.
- **That a border changes no whole answer,** including a refusal, a miss and its difference picture. Generated icons are searched for with a border and without, and at several scales are compared with the plain search.
- **The score's formula,** and which windows are too flat to have one.
- **That one multiplier and one addition for all three channels don't hide an icon.** Generated colored icons lose no more of their score than rounding explains.
- **A pixel's gray and alpha** in each format, which the proofs take as given. Also cropping.
- **The difference picture,** against known changes of lighting with a part of the icon covered, and against a plain version.
- **That repainting the screen outside a region changes no whole answer,** including a difference picture.
- **That a region takes about as long as a crop of it,** and gives the crop's answer, shifted. The test allows three times as long and a millisecond, for noise.
- **That five scales take no longer than five searches** if the reference is there. Otherwise the test allows twice as long, for noise.
- **Peak memory,** for the button on a gradient, and on generated 4K screens where every position is a hit.
- **That a blank screen is ruled out quickly,** for references of several sizes with ragged outlines.

Indexes and arithmetic that the compiler can't prove safe are checked at run time, apart from the totals of the summed-area tables and the dot products, which wrap.
