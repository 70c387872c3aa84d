# iconfind
Finds a small picture in a screenshot, despite changes in brightness, and tells an interface test when the match is ambiguous.

Add it with `stet add DIR you/iconfind`, where DIR is this folder.

```stet
import you/iconfind { Picture, Reference }

fn main() {
  // Real pixels come from a screenshot tool and an image decoder.
  icon = Reference.new(Picture.new(2, 2, [0, 255, 255, 0], :gray))
  screen = Picture.new(4, 2, [60, 60, 20, 90, 60, 60, 90, 20], :gray)

  match iconfind.find_one(screen, icon) {
    :found(button) => Console.print("click at ({button.center().x}, {button.center().y})")
    :ambiguous(places) => Console.print("it could be any of {places.size} places")
    :missing(why) => Console.print("{why}")
  }
}
```
That prints `click at (3, 1)`. demo/main.stet is a longer program, with a match, an ambiguity and a miss. Build it with `stet build demo/main.stet -o tmp/demo`.

| Call | What it does |
|-|-|
| `Picture.new(width, height, bytes, format = :rgba)` | Wraps rows of `:gray`, `:rgb`, `:rgba` or `:bgra` pixels, with no padding. It fails if the sizes disagree. |
| `picture.crop(rect)` | Copies a part, such as an icon to use as a reference. |
| `Reference.new(picture, min_alpha = 255)` | Prepares a picture to look for. A pixel whose alpha is under `min_alpha` is transparent. It fails if the rest are featureless. |
| `find_one(screen, reference, min_score = 0.9, margin = 0.02)` | Returns `:found(match)`, `:missing(why)`, or `:ambiguous(matches)` if a separate place scores within the margin of the best. |
| `find_all(screen, reference, min_score = 0.9)` | Returns `:found(matches)`, best first and with ties in reading order, or `:missing(why)`. |
| `reference.score_at(screen, x, y)` | Scores one position. |

- **A match** has the `x` and `y` of the reference's top left corner, the `bounds` of its visible pixels, a `center()` to click and a `score`. Hits whose bounds overlap are merged into the best one.
- **A score** is the correlation of the two patterns in gray. It's 1 for the same pattern at any brightness and contrast, about 0 for an unrelated one, and -1 for its negative. Hue doesn't count, and nothing is scaled or rotated.
- **Flat** means a standard deviation of under one gray level. A flat part of the screen has no score, and a flat reference is featureless. That includes a glyph of one color on a transparent ground, so crop such an icon from a screenshot, with its background.
- **A miss** is `:closest(near)`, `:blank_screen` or `:screen_too_small`. `near.place` is the position that scored best, and `near.difference` is a faded copy of the reference in RGBA, which turns red where the screen differs.

## Speed
Dot product instructions score 64 neighboring positions at once, summed-area tables rule out flat regions, and each core takes a band of the screen. The time grows with the area of the screen times that of the reference. These are from bench/main.stet, on a Xeon with AVX-512 VNNI. A processor without VNNI is slower.

| Search | Four cores | One core |
|-|-:|-:|
| 32×32 icon on a 1080p desktop | 5 ms | 13 ms |
| The same on noise, where nothing is flat | 12 ms | 32 ms |
| 200×48 button on a 1080p desktop | 30 ms | 82 ms |
| Round 64×64 icon on a 4K desktop | 65 ms | 220 ms |
| 300×150 panel on a 4K desktop | 430 ms | 1,230 ms |
| 32×32 icon at 1080p, by a plain scan | | 6,800 ms |

## What's proved
- Of the hits that the scan hands over, a lone answer beats every separate one by more than the margin. Each rival that's reported is separate from the best and within the margin, and there's no answer only if no hit reaches the minimum.
- Merging only drops a hit for an overlapping one that's at least as good.
- `find_all`'s matches come best first, and their bounds never overlap.
- Repainting a picture's transparent pixels gives the very same reference, so their colors can't affect a score.
- A reference whose visible pixels are all one gray is refused.

## What's only tested
- That the scan finds exactly a plain scan's positions, scores and closest miss, and that `find_one` asks it for the rivals under the minimum too. Both searches are compared with an independent plain one on generated screens, and the optimized build's answers are checked at 1080p and 4K.
- The score itself, and that neither brightness nor what's behind a transparent pixel changes it.
- Which references are accepted, the order of ties, a match's bounds, pixel formats, cropping and the difference picture.

Indexes and arithmetic that the compiler can't prove safe are checked at run time.
