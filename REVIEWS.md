# Reviews

## 2027-01-08, at 953bd53
Two bugs were found, and both are small. Neither breaks a rule that must always hold. Settings below are the defaults unless they're given, every cell is in the mask, and columns and rows count from 0.

### What was tried
All of it ran from a separate project that added the package with `stet add`.
- 6,000 random drawings, each with a change of picture, and 24,000 requests for their plans, against a brute-force model written from NOTES.md and the tickets. They had ties, stacked pins, ragged and empty masks, huge densities, and increments from 0.01 to 1,000. Every share, hole, reason, refusal and open area agreed, every drawing settled, and every plan read back from JSON.
- README.md's two programs and its panel's figures, which are right. Rings, lines, slats, islands, a checkerboard and noise, each grown afresh and from another picture's dots. Extreme radii and increments, grids without cells, and odd JSON.
- About 100,000 dots on 12 million cells, as flat gray, a patch, a diagonal band, a checkerboard, a city and strips, with wide margins, 2,000 drills and new masks. Nothing panicked, and none took more than 17 s to settle.

### Bugs
1. **A new picture that's set just as patience runs out gives every dot its patience back.**
   - Input: 300 by 300 cells of density 1, with 100,000 where column % 60 and row % 60 are both 30. The amount is 10,000. Call `settle(max_rounds: 100)`, which uses all 100 rounds of patience. Set the same picture with cell (0, 0) raised to 2, and call `step`.
   - Right answer: no dot in the right half moves. README.md says that after those rounds "dots only split, or go if they're empty", and NOTES.md that such a dot gets more patience "only if its own place or cells have changed, or a neighbor's".
   - What it did: 124 of the 143 dots with x of 150 or more left their places in that round, and the drawing took 103 rounds to settle. None of them leaves if the picture isn't changed. If it's changed after 101 rounds, none there leaves, and settling takes 4.
   - A small case: one row of 128 cells of density 2, with amount 1, upper 1,000, patience 1, and free dots in the middles of columns 0, 1, 7, 17, 33 and 62. Step, raise the first cell to 3, and step. The last dot should stay at x = 88, and moves to 95.5.
2. **With a wide margin, a plan can take several times as long as settling.**
   - Input: 4,000 by 3,000 cells of density 0, with 100 in columns 1,750 to 2,249 of rows 1,250 to 1,749. With amount 250, it settles as 105,568 dots in about 1.1 s. Ask for a plan with drills of 0.5 and 1, gap 0 and margin 500.
   - Right answer: a plan in no more than that time, as README.md and the ticket say.
   - What it did: the plan took 2.4 s, and over 4 s with a margin of 900, in each of two runs. An increment of 0.25 made little difference. With a margin of 100 it took 0.7 s, and with 2 under 0.2 s, so an ordinary panel won't notice.

### For the owner to decide
- **Should a cell that's denser than `upper` gather specks?** README.md says that it gets a single large dot, and advises a larger amount. In the first picture of bug 1, the 25 towns do get one each. But the ground, which is worth 9 dots, settles as 314, with shares from 2 to 835 beside a lower limit of 6,667. Anyone who counts the dots, or draws them all one size, is misled.
- **Should a pin between stops refuse the plan?** NOTES.md asks this too. A pin at (5.37, 6.12) refuses it at 0.25, though the ticket rounds every hole. Settled dots are rarely on stops, so pinning one that's already there, as README.md shows, will nearly always cost you the rounded plan.
- **Should a dot's JSON refuse a field that it doesn't know?** `{"point":{"x":1,"y":2},"pinned":true}` reads as a free dot without a word, so a bolt that's mistyped by hand can move or go.
- **Should a grid without cells be refused?** The empty plan for 0 by 1,000,000 cells, with gap 0, took 4 s and 5.5 GB. A side may be ten times that, which wasn't tried. For 0 by 3,000 it took 17 MB.

Two gaps that you've already accepted are as NOTES.md says. Limits of 5% either way left 580 of a ramp's 750 dots below the lower one, and settling the towns' saved dots again shifted 142 of the 181 in the right half.

## 2027-01-08, second review, at edcffb9
Two more bugs were found. The first puts a town in the wrong place on a dot map, and the second is very small. Neither breaks a rule that must always hold. The defaults are as in the review above.

### What was tried
All of it ran from separate projects that added the package with `stet add`.
- Pictures with a known answer: towns on blank and on faint ground, with and without pins, and towns that move. A dark disc moved in 90 steps, fades to as little as 1/250, one-bit pictures with amounts from 1 to 20, and lopsided limits.
- A change after a preview has idled past its patience, how far a small change spreads, and one drawing settled by four tasks. These were all as README.md says.
- 7 million tiny drawings with ragged masks, pins near cells' edges and middles, and little or no patience, in search of a split that repeats forever. All settled within 11 rounds.
- This version against b55ae65, from before increments, on 3,000 drawings and 15,000 requests for plans. The dots, JSON and refusals were the same to the byte, with no increment and with 0.01, and all 10,901 of the old version's plans read back.
- On 12 million cells: saved dots with a tenth of the amount and with 1,000 times it, 100,000 pins, 100,000 dots in one place, a crop to 40 by 30 and back, towns of very uneven sizes, a gap of 500 and an increment of 200. Nothing panicked, and none took more than 31 s to settle, even as a million dots.

### Bugs
1. **A pin can swallow a distant town, which is then drawn at the pin.**
   - Input: 200 by 100 cells of density 0, with 50,000 in cell (60, 40), 20,000 in (150, 30) and 8,000 in (180, 80). The amount is 1,000. Start from one pin at (10, 10), and settle.
   - Right answer: a dot on each town, and a small pin that holds nothing. README.md says that a cell which is denser than `upper` "gets a single large dot". That's just what comes back if the pin is added after settling.
   - What it did: `settle` returned true, with no dot on the largest town. The pin, 59 cells away on blank paper, holds all 50,000, beside an upper limit of 1,333, and has a radius of 7.07 in place of 0.82. With drills of 1, 3, 5 and 7, and no gap, margin or pin drill, the plan cuts a hole of 7 at the pin and none at the town.
   - It's common on such maps. With 12 towns of 2,000 to 50,000 in random cells, and a pin 10 cells in from each corner, 158 of 200 maps had a town with no dot within 10 cells. With ground of density 1, the three towns above all got their dots.
   - NOTES.md does let a dot stay above the limit if all its share is in one cell. This is listed as a bug because the map is wrong without warning, and no cell would have to be divided to get it right.
2. **A plan for a tight patch takes longer than settling it, even with an ordinary margin.**
   - Input: 4,000 by 3,000 cells of density 0, with 1 in columns 1,800 to 2,116 of rows 1,300 to 1,616. With amount 1 and radius 0.5, it settles as 100,489 dots in 0.16 to 0.18 s. Ask for a plan with drills of 0.1, 0.2, 0.3, 0.4 and 0.5, gap 0.1 and margin 2.
   - Right answer: a plan in no more than that time, as README.md and the ticket say.
   - What it did: the plan took 0.24 to 0.28 s in three runs, and 0.36 to 0.43 s with the 50 drills from 0.01 to 0.5. Nobody is likely to notice the wait.

### For the owner to decide
- **Should a dot follow a town that moves across faint ground?** README.md says that the tolerance is up to 21 times wider at a hard edge. That's 42% of the share's width, faint ground included. Take 500 by 400 cells of density 1, with 10,000 where column % 100 is 33 to 36 and row % 100 is 48 to 51. With amount 170,000, it settles as one dot for each of the 20 towns. Set the picture with every town 30 cells to the right, and `settle` returns true after one round, with no dot moved. So the drawing still shows the old map. With a tolerance of 0.001, they all follow. Fresh drawings can be off too: with the same towns placed at random, the worst in each of four maps was 6 to 36 cells from any dot, and 2 with no tolerance.
