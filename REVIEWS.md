# Reviews

## 2027-01-07, of a29ce2f
**No bug was found.** Everything was run in the optimized build, on a processor with AVX-512 and VNNI. The code for other processors wasn't run.

### What was tried
- **Both searches against a plain scan and a resizer written for this review,** on 100,000 scenes. All 2.7 million answers agreed, with long lists compared as far as their 300th match. So did the refusals.
  - References were 1 to 1,030 pixels a side, solid or shaped as discs, rings, frames, separate parts or with holes. Screens were up to 2,000 wide, in all six formats, with noise, tiles, lines, gradients and nearly flat parts, and with faint, negative and cut-off copies.
  - Scales were from 25 to 400, and regions from exactly the reference's size to 2^56 a side. Minimums were from -1 to 1, and the minimum and the margin were also put exactly at a rival's score.
- **Known answers.** Crops of a 4K screen, from 3000×1 to the whole screen, were each found where they were cut, in under 0.3 s. Matches were found again in their own bounds. 200 searches at once gave what they gave one at a time.
- **Lighting.** Of 130,000 dimmed or paled icons and buttons that weren't left flat, none scored under 0.9. Nor did any at a gamma of 0.45 or 2.2.
- **Odd arguments,** such as the largest and smallest integers as sizes, positions and scales. None panicked.
- **README.md's three examples,** from a new project after `stet add`, and the demo.

### For the owner to decide
None of these breaks a rule, but each could hurt a user. The worst is first.

1. **Should a scale be refused if it leaves only a few pixels?** I looked for 100 icons of 16×16 on a 1080p application that had none of them. At scale 100, all were missed. At scales 25, 50, 100 and 200, 6 were `:found` and 42 were ambiguous. One was found with a score of 0.988 in bounds of 3×3, so a test would click on it. At 50 and 100, one was found. Icons of 32×32 were always missed. The last ticket keeps the rules for refusing scales, but README.md only warns that scores get lower.
2. **Should ties have a limit on memory?** README.md says that they're slow, and its only figure for memory is 28 MB. The screen was a bare 4K gradient, `220 - y * 180 / 2160`. The reference was a 120×48 button shaded `200 - 2 * y`, with a white mark of 8×4. `find_one` took 0.4 GB at one scale, 1.6 GB at five, and 4.4 GB and 10 s at the 21 scales from 100 to 200 in steps of 5. A longer list could use up a test machine's memory.
3. **Is a ragged outline too slow at several scales?** README.md's 6 s and 30 s are for one. With a tenth of a 600×300 reference transparent at random, a miss at five scales took 19 s on a 4K application, and 51 s on a gradient.
4. **Must a transparent border be inside the region?** This is the open question in NOTES.md. The ticket's button with a border of 2 is found at (18, 5) in the region (20, 7, 6, 5), so its corner is outside. Its bounds and center are inside, so no click can go astray.
5. **Should a region's place on the screen affect its time?** On a 1280×60,000 capture of a whole page, finding an icon in a 60-pixel row took 0.03 ms at the top and 0.21 ms at the bottom. At 41 scales it took 1.1 ms and 8 ms. At 4K there's no difference to speak of.

Two gaps that README.md already describes were as it says. A search for a red button found a green one with a score of 1. In 23,000 difference pictures of a partly covered icon or button, 3 were red in the wrong place, each with about half of its strokes covered, or more.
