# Notes

## Open questions
- **Should rule 5 also leave out icons that are nearly flat?** Channels and grays are rounded to whole levels, which can hide such an icon though it isn't flat and nothing clips. Three colors whose grays are 113, 113 and 110 become 84, 86 and 83 on a screen that's dimmed to 75%, and score 0.76. Scores have to stay as they are, so README.md warns of it. It can't happen at the default minimum if the grays' standard deviation is at least 4 levels, in the reference and on the screen.

## Rules that always hold
The searched area is the part of my region that's on the screen, or the whole screen if I give no region. A position is in it if the reference's bounds are, at that scale.

1. I'm never given one match when a separate place in the searched area, at any of my scales, scores within the margin of it, even if that place is just under my minimum score, or at the area's edge.
2. My answers are exactly those of a plain scan of every position in the searched area, at every scale that I list, in whatever order I list them.
3. Transparent pixels never affect a score: neither their color in the reference, nor what the screen shows behind them.
4. A featureless reference is refused, and so is a list of scales if the reference is featureless at any of them. At a scale under 100, that includes having fewer than 81 visible pixels there, so I'm never given a match from a reference that was shrunk to fewer.
5. A change that multiplies all three of the screen's channels by one positive number, and adds one number to them, doesn't hide my icon, whatever its colors, as long as that doesn't leave it flat, or clip its pattern away. A change of gamma isn't covered, and nor is one channel clipping.
6. Matches come best first, then the larger scale first, then in reading order. Any two are separate: the exact middles of their bounds are at least half the smaller width apart across, or half the smaller height apart down. A hit is only dropped for a match that's closer than that, and at least as good.
7. If nothing matches, I'm shown the place that came closest in the searched area, at any of my scales.
8. A transparent border around my reference only shifts `x` and `y`, and pads the difference picture. It changes no outcome, scale, score, bounds or order.
9. A match's bounds and its center are always in the searched area, and are given in the screen's pixels.
10. What the screen shows outside my region never changes my answer.

## Other rules
- A color's gray is (77 red + 150 green + 29 blue) / 256, rounded. A screenshot's alpha is ignored.
- Scores are rounded to six places before they're compared. A score that equals the minimum is enough, and a rival that's exactly the margin away counts.
- Merging goes from the best hit down, with the hits of all scales together, so a hit that was dropped doesn't join the places on either side of it.
- Of equally close misses, the one at the largest scale is reported, and then the first in reading order.
- A list that has a scale out of range is refused for that, before any is tried, and I'm told the smallest such number.
- A picture that's featureless as it was cut is refused, even if I only want it at other scales.
- The two misses that have no place read "no match: the searched area is smaller than the reference" and "no match: the searched area is blank", with or without a region.
