# Notes

## Open questions
- **Should color count?** SPEC.md speaks of patterns and brightness, so pictures are compared in gray. A red and a green button with the same pattern match each other, and are ambiguous if both are on screen.
- **Is a partly transparent pixel transparent?** What it looks like on screen depends on what's behind it, so it's ignored, unless the caller lowers `min_alpha`.
- **When are two places separate?** When the smallest boxes around their visible pixels share no pixel. So a reference that was cut out with so much opaque border that it reaches into its twin next door is merged with that twin.

## Rules that always hold
1. I'm never given one match when a separate place scores within the margin of it, even if that place is just under my minimum score.
2. The positions and scores that I get are exactly those of a plain scan.
3. Transparent pixels never affect a score: neither their color in the reference, nor what the screen shows behind them.
4. A featureless reference is refused.
5. A brighter, darker or paler screen doesn't hide my icon.
6. Matches come best first and never overlap, and a hit is only dropped for an overlapping match that's at least as good.
7. If nothing matches, I'm shown the place that came closest.

## Other rules
- Only positions where the whole reference is on the screen are tried, and that includes its transparent border.
- A color's gray is (77 red + 150 green + 29 blue) / 256, rounded. A screenshot's alpha is ignored.
- Scores are rounded to six places before they're compared. A score that equals the minimum is enough, and a rival that's exactly the margin away counts.
- Merging goes from the best hit down, so a hit that was dropped doesn't join the places on either side of it.
- Of equally close misses, the first in reading order is reported.
