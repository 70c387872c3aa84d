# Reviews

The owner has settled every question in the two reviews of 2027-01-07. README.md and NOTES.md say what holds now.

## 2027-01-07, of a29ce2f
**No bug was found.** Everything was run in the optimized build, on a processor with AVX-512 and VNNI. The code for other processors wasn't run.

### What was tried
- **Both searches against a plain scan and a resizer written for this review,** on 100,000 scenes. All 2.7 million answers agreed, with long lists compared as far as their 300th match. So did the refusals.
  - References were 1 to 1,030 pixels a side, solid or shaped as discs, rings, frames, separate parts or with holes. Screens were up to 2,000 wide, in all six formats, with noise, tiles, lines, gradients and nearly flat parts, and with faint, negative and cut-off copies.
  - Scales were from 25 to 400, and regions from exactly the reference's size to 2^56 a side. Minimums were from -1 to 1, and the minimum and the margin were also put exactly at a rival's score.
- **Known answers.** Crops of a 4K screen, from 3000×1 to the whole screen, were each found where they were cut, in under 0.3 s. Matches were found again in their own bounds. 200 searches at once gave what they gave one at a time.
- **Lighting.** Of 130,000 dimmed or paled icons and buttons that weren't left flat, none scored under 0.9. Nor did any at a gamma of 0.45 or 2.2.
- **Odd arguments,** such as the largest and smallest integers as sizes, positions and scales. None panicked.
- **README.md's three examples,** from a new project after `stet add`, and the demo.

### For the owner to decide
None of these breaks a rule, but each could hurt a user. The worst is first.

1. **Should a scale be refused if it leaves only a few pixels?** I looked for 100 icons of 16×16 on a 1080p application that had none of them. At scale 100, all were missed. At scales 25, 50, 100 and 200, 6 were `:found` and 42 were ambiguous. One was found with a score of 0.988 in bounds of 3×3, so a test would click on it. At 50 and 100, one was found. Icons of 32×32 were always missed. The last ticket keeps the rules for refusing scales, but README.md only warns that scores get lower.
2. **Should ties have a limit on memory?** README.md says that they're slow, and its only figure for memory is 28 MB. The screen was a bare 4K gradient, `220 - y * 180 / 2160`. The reference was a 120×48 button shaded `200 - 2 * y`, with a white mark of 8×4. `find_one` took 0.4 GB at one scale, 1.6 GB at five, and 4.4 GB and 10 s at the 21 scales from 100 to 200 in steps of 5. A longer list could use up a test machine's memory.
3. **Is a ragged outline too slow at several scales?** README.md's 6 s and 30 s are for one. With a tenth of a 600×300 reference transparent at random, a miss at five scales took 19 s on a 4K application, and 51 s on a gradient.
4. **Must a transparent border be inside the region?** This is the open question in NOTES.md. The ticket's button with a border of 2 is found at (18, 5) in the region (20, 7, 6, 5), so its corner is outside. Its bounds and center are inside, so no click can go astray.
5. **Should a region's place on the screen affect its time?** On a 1280×60,000 capture of a whole page, finding an icon in a 60-pixel row took 0.03 ms at the top and 0.21 ms at the bottom. At 41 scales it took 1.1 ms and 8 ms. At 4K there's no difference to speak of.

Two gaps that README.md already describes were as it says. A search for a red button found a green one with a score of 1. In 23,000 difference pictures of a partly covered icon or button, 3 were red in the wrong place, each with about half of its strokes covered, or more.

## 2027-01-07, of 9a26394
**No bug was found,** though the first question below comes close to one. The code is the same as in the review above, so this one looked where that one didn't. All of it was run from a new project, after `stet add`.

### What was tried
- **The code for other processors.** Both searches were compared with a plain scan written in C, on 4,190 scenes, with the minimum and the margin also put exactly at a rival's score. All 80,000 answers agreed, whole lists included, with AVX-512, with AVX2 and VNNI, and with AVX2 alone. Without AVX2, 4,060 of those scenes were run, and agreed. One machine ran them all, with features hidden from the program. Nothing was run on ARM.
- **Other builds.** A release agreed on 1,043 more scenes, and Wasm and JavaScript builds on 300.
- **Larger and fainter pictures,** in those scenes. References were up to 4000×2400, or were strips over 130,000 pixels long. Screens were up to 5K. Many copies were only just too flat to score, or only just not, beside full contrast. A 3840×2160 crop of an 8K screen was found where it was cut, in 4 s.
- **References that are mostly transparent:** a window's frame alone, and an icon in a layer as large as the screen, with and without a stray pixel far from it.
- **Difference pictures** of 1900×1000 and 3840×2160, on dimmed screens. Only the covered part was red.
- **Searches stopped part of the way through** by a limit on processor time, 132 times. The searches that finished gave the usual answer.
- **Brightening until the light parts clip,** by adding up to 80 or multiplying by 1.5. An icon, a button and a dialog each still scored over 0.95.

### For the owner to decide
The worst is first.

1. **Does rule 5 in NOTES.md cover a change of gamma, for a colored icon?** If so, it's broken. The reference was 24×24, with a disc of (255, 0, 0) and radius 7 on a ground of 60. The screen was brightened by taking each channel `v` to `255 * (v / 255) ^ 0.7`. The disc is still plain to see, and nothing is flat or clipped, but it's missed, with a score of -1 at its own place. The disc's gray stays 77, while the ground's goes from 60 to 93. On a ground of 100, darkening with a power of 1.4 does the same. So does multiplying the first screen by 1.5, where only red clips. Dimming to half, paling and adding 40 were all fine. I haven't called it a bug, since a plain scan of grays gives that answer, and you've chosen both. But neither the rule nor README.md warns of it.
2. **Should README.md warn that a large reference can be found with the wrong contents?** I looked for 100 of the suite's dialogs, at the default minimum. With another message in the dialog, 9 were `:found`, with scores up to 0.93. With the message wiped out, 33 were. So a test that waits for "Saved" could accept "Couldn't save", and click its button. On a screen with no dialog, all 100 were missed, and so were 100 buttons with another label.
3. **Should README.md tell users to run `stet test --optimized`?** This package is for tests, but its times are for an optimized build, and it doesn't say so. A plain `stet test` doesn't optimize, and nor does `stet build --dev`. In the latter, a miss at 4K took 0.6 s for an icon, where an optimized build took 17 ms. A dialog on a bare gradient took 42 s, against 0.3 s. The 600×300 search of the next item took 69 s, and under `stet test` it ran out of time. A JavaScript build is slower still: a miss for an icon at 1080p took 7 s.
4. **Is a ragged outline too slow when the reference is there?** README.md only times one that isn't. Ordinary text is enough to make one. I cut 600×300 of a page of text from a 4K screen, and made its white transparent. Finding it took 3.5 s, against 17 ms with the white left in. At 1900×1000 it took 25 s, against 0.5 s.
