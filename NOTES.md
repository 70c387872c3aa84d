# Notes

## Open questions
None.

## Rules that always hold
1. I'm never given one match when a separate place scores within the margin of it, even if that place is just under my minimum score, or at the screen's edge.
2. The positions and scores that I get are exactly those of a plain scan.
3. Transparent pixels never affect a score: neither their color in the reference, nor what the screen shows behind them.
4. A featureless reference is refused.
5. A brighter, darker or paler screen doesn't hide my icon, as long as that doesn't leave it flat, or clip its pattern away.
6. Matches come best first, and any two are separate: at least half the bounds' width apart across, or half their height apart down. A hit is only dropped for a match that's closer than that, and at least as good.
7. If nothing matches, I'm shown the place that came closest.
8. A transparent border around my reference only shifts `x` and `y`, and pads the difference picture. It changes no outcome, score, bounds or order.
9. A match's bounds and its center are always on the screen.

## Other rules
- A color's gray is (77 red + 150 green + 29 blue) / 256, rounded. A screenshot's alpha is ignored.
- Scores are rounded to six places before they're compared. A score that equals the minimum is enough, and a rival that's exactly the margin away counts.
- Merging goes from the best hit down, so a hit that was dropped doesn't join the places on either side of it.
- Of equally close misses, the first in reading order is reported.
