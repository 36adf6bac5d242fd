# Reviews

## 2027-01-08, at 953bd53
Two bugs were found, and both are small. Neither breaks a rule that must always hold. Settings below are the defaults unless they're given, every cell is in the mask, and columns and rows count from 0.

### What was tried
All of it ran from a separate project that added the package with `stet add`.
- 6,000 random drawings, each with a change of picture, and 24,000 requests for their plans, against a brute-force model written from NOTES.md and the tickets. They had ties, stacked pins, ragged and empty masks, huge densities, and increments from 0.01 to 1,000. Every share, hole, reason, refusal and open area agreed, every drawing settled, and every plan read back from JSON.
- README.md's two programs and its panel's figures, which are right. Rings, lines, slats, islands, a checkerboard and noise, each grown afresh and from another picture's dots. Extreme radii and increments, grids without cells, and odd JSON.
- About 100,000 dots on 12 million cells, as flat gray, a patch, a diagonal band, a checkerboard, a city and strips, with wide margins, 2,000 drills and new masks. Nothing panicked, and none took more than 17 s to settle.

### Bugs
1. **A new picture that's set just as patience runs out gives every dot its patience back.**
   - Input: 300 by 300 cells of density 1, with 100,000 where column % 60 and row % 60 are both 30. The amount is 10,000. Call `settle(max_rounds: 100)`, which uses all 100 rounds of patience. Set the same picture with cell (0, 0) raised to 2, and call `step`.
   - Right answer: no dot in the right half moves. README.md says that after those rounds "dots only split, or go if they're empty", and NOTES.md that such a dot gets more patience "only if its own place or cells have changed, or a neighbor's".
   - What it did: 124 of the 143 dots with x of 150 or more left their places in that round, and the drawing took 103 rounds to settle. None of them leaves if the picture isn't changed. If it's changed after 101 rounds, none there leaves, and settling takes 4.
   - A small case: one row of 128 cells of density 2, with amount 1, upper 1,000, patience 1, and free dots in the middles of columns 0, 1, 7, 17, 33 and 62. Step, raise the first cell to 3, and step. The last dot should stay at x = 88, and moves to 95.5.
2. **With a wide margin, a plan can take several times as long as settling.**
   - Input: 4,000 by 3,000 cells of density 0, with 100 in columns 1,750 to 2,249 of rows 1,250 to 1,749. With amount 250, it settles as 105,568 dots in about 1.1 s. Ask for a plan with drills of 0.5 and 1, gap 0 and margin 500.
   - Right answer: a plan in no more than that time, as README.md and the ticket say.
   - What it did: the plan took 2.4 s, and over 4 s with a margin of 900, in each of two runs. An increment of 0.25 made little difference. With a margin of 100 it took 0.7 s, and with 2 under 0.2 s, so an ordinary panel won't notice.

### For the owner to decide
- **Should a cell that's denser than `upper` gather specks?** README.md says that it gets a single large dot, and advises a larger amount. In the first picture of bug 1, the 25 towns do get one each. But the ground, which is worth 9 dots, settles as 314, with shares from 2 to 835 beside a lower limit of 6,667. Anyone who counts the dots, or draws them all one size, is misled.
- **Should a pin between stops refuse the plan?** NOTES.md asks this too. A pin at (5.37, 6.12) refuses it at 0.25, though the ticket rounds every hole. Settled dots are rarely on stops, so pinning one that's already there, as README.md shows, will nearly always cost you the rounded plan.
- **Should a dot's JSON refuse a field that it doesn't know?** `{"point":{"x":1,"y":2},"pinned":true}` reads as a free dot without a word, so a bolt that's mistyped by hand can move or go.
- **Should a grid without cells be refused?** The empty plan for 0 by 1,000,000 cells, with gap 0, took 4 s and 5.5 GB. A side may be ten times that, which wasn't tried. For 0 by 3,000 it took 17 MB.

Two gaps that you've already accepted are as NOTES.md says. Limits of 5% either way left 580 of a ramp's 750 dots below the lower one, and settling the towns' saved dots again shifted 142 of the 181 in the right half.
