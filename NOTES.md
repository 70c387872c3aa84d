# Notes

## Rules that always hold
The searched area is the part of my region that's on the screen, or the whole screen if I give no region. A position is in it if the reference's bounds are, at that scale. Two places are separate if the exact middles of their bounds are at least half the smaller width apart across, or half the smaller height apart down.

1. I'm never given one match when a separate place in the searched area, at any of my scales, scores within the margin of it, even if that place is just under my minimum score, or at the area's edge.
2. My answers are exactly those of a plain scan of every position in the searched area, at every scale that I list, in whatever order I list them.
3. Transparent pixels never affect a score: neither their color in the reference, nor what the screen shows behind them.
4. A picture that's featureless as it was cut is refused, whatever scales I want it at. So is a list of scales if the reference is featureless at any of them. At a scale under 100, that includes having fewer than 81 visible pixels there, so I'm never given a match from a reference that was shrunk to fewer.
5. A change that multiplies all three of the screen's channels by one positive number, and adds one number to them, doesn't hide my icon, whatever its colors, unless its pattern is clipped away or it's nearly flat. At the default minimum, it's enough that its grays have a standard deviation of at least 4 levels, in the reference and on the screen. A change of gamma isn't covered, and nor is one channel clipping.
6. The searched area's positions are ranked with all my scales together: the best score first, then the larger scale, then in reading order. Matches come in that order, and any two are separate. A position that reaches my minimum is only dropped for an earlier match that it isn't separate from, so one that was dropped doesn't join the places on either side of it. If nothing matches, I'm shown the first in that order as the closest miss.
7. A transparent border around my reference only shifts `x` and `y`, and pads the difference picture. It changes no outcome, scale, score, bounds or order.
8. A match's bounds and its center are always in the searched area, and are given in the screen's pixels.
9. What the screen shows outside my region never changes my answer.

## Other rules
- A color's gray is (77 red + 150 green + 29 blue) / 256, rounded.
- A screenshot's alpha is ignored.
- Scores are rounded to six places before they're compared. A score that equals the minimum is enough, and a rival that's exactly the margin away counts.
- Resizing works on the grays inside a reference's bounds. Their width and height are multiplied by the scale and rounded down, and so is each side of a transparent border. Counting from the bounds' top left corner, a new pixel is the mean of the area that it covers, rounded with halves up. It's transparent if it covers any part of a transparent pixel.
- A list that has a scale out of range is refused for that, before any is tried, and I'm told the smallest such number.
- The two misses that have no place read "no match: the searched area is smaller than the reference" and "no match: the searched area is blank".
