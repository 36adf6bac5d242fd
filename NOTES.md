# Notes

## Open questions
None.

## Rules that must always hold
1. My dots' shares add up to exactly the total density inside the mask.
2. A dot's share is the density of the cells that are nearest to it.
3. A dot splits only when it holds more than the upper limit.
4. A dot is removed only when it holds less than the lower limit.
5. A dot that I pinned never moves and never disappears.
6. No dot lies outside the mask.
7. In a settled drawing, no free dot is in the same place as another dot.
8. In a settled drawing, a dot is above the upper limit only if all its share is in one cell. For a pin, that's the cell where it stands.
9. With the default tolerance or less, if at least nine tenths of a free dot's share lies within a square of cells, the dot rests no further from its share's weighted center than that square's side. It's excused only if it has run out of patience, or that center is outside the mask.
10. Setting the same picture, at any point, makes no difference to anything that follows.
11. In a cutting plan, no two holes are closer than the gap, and no hole is closer than the margin to anything outside the mask.
12. Every pin has a hole exactly where I put it, or there's no plan.
13. A plan lists each dot exactly once, so the listed shares add up to exactly the total density inside the mask.
14. With an increment, the x and y of every hole are whole multiples of it. Without one, every hole is exactly on its dot.
15. Asking for a plan changes nothing in the drawing.

## Other rules of a drawing
These are the ones that neither SPEC.md nor README.md gives.
- The limits must satisfy 1 <= lower <= amount <= upper. A negative density inside the mask is refused.
- A radius is refused if it would give any share from 1 to the largest Int a size that's infinite or 0.
- A pin is never drawn smaller than a dot that holds the lower limit, so it shows on blank paper.
- A cell belongs to its nearest dot even across a gap in the mask.
- A dot whose center is outside the mask heads for the middle of the mask's nearest cell.
- A dot's neighbors are those whose cells share an edge with its own.
- An overloaded dot splits into as many dots as its share is worth, and at least two. One that's worth less than two waits a round if a neighbor splits or is removed.
- A starved dot that holds something waits in the same way. It's spared if its share would overload a neighbor, or if it's the heaviest dot.
- A removal is judged by itself, by handing each cell to the nearest neighbor where it stands. So a dot can still be overloaded by two removals at once, or on a coarse grid by one that isn't its neighbor, and then it splits.
- Whether an unknown field in a saved dot is refused is up to the program that reads it.
- The same picture, settings and starting dots, followed by the same calls, always give the same drawing.

## Other rules of a cutting plan
- Only the first fault is named, in this order: no drills, a drill, the pin drill, the gap, the margin, the increment, a pin that doesn't fit where it is, and a pin between stops. Of several such pins, the first is named, by its index among all the drawing's dots.
- The drills' order and repeats don't matter.
- The margin is kept from the whole square of each cell that the mask leaves out. Exactly the gap or the margin is enough.
- To choose the drill that a dot wants, its radius is rounded half up to two places, as it prints, so 1.255 becomes 1.26. A tie goes to the smaller drill.
- That rounded radius also decides whether a free dot is too small, which comes before any other reason. The pin drill doesn't count as a drill for that, and a pin is never too small.
- Pins take their turns in order. Among free dots with equal shares, the leftmost goes first, then the topmost and then the first.
- An increment changes neither a dot's turn nor the drill that it wants, so that tie goes by the dots' own places. Only the nearest stop is tried.
- A dot that's left out keeps its share. Its neighbors don't grow to make up for it.
- The open area of the dots' own sizes counts every dot, with or without a hole, at its unrounded radius. Overlaps count twice, so it can be above 1. Both open areas are 0 for an empty mask.
