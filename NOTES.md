# Notes

## Open questions
None.

## Rules that must always hold
1. My dots' shares add up to exactly the total density inside the mask.
2. A dot's share is the density of the cells that are nearest to it.
3. A dot splits only when it holds more than the upper limit.
4. A dot is removed only when it holds less than the lower limit.
5. A dot that I pinned never moves and never disappears.
6. No dot lies outside the mask.
7. In a settled drawing, no free dot is in the same place as another dot.
8. Setting the same picture, at any point, makes no difference to anything that follows.
9. In a cutting plan, no two holes are closer than the gap, and no hole is closer than the margin to anything outside the mask.
10. Every pin has a hole exactly where I put it, or there's no plan.
11. A plan lists each dot exactly once, so the listed shares add up to exactly the total density inside the mask.
12. Asking for a plan changes nothing in the drawing.
13. With an increment, the x and y of every hole in a plan are whole multiples of it.
14. Without one, every hole is exactly on its dot, and the rules of an increment make no difference to the plan.
15. In a settled drawing, a pin is above the upper limit only if all its share is in the cell where it stands.
16. With the default tolerance or less, if at least nine tenths of a free dot's share lies within a square of cells, the dot rests no further from its share's weighted center than that square's side. It's excused only if it has run out of patience, or that center is outside the mask.
17. The same dots, picture and tooling get the same plan from one version to the next.

## Other rules
- A cell belongs to the dot nearest to its middle, even across a gap in the mask. A tie goes to the leftmost dot and then the topmost, pinned or not.
- Among dots in the very same place, the cells go to the first pin, or to the first dot if none is pinned. Any other free dot there holds nothing, and goes in the next round. Two pins in one place both stay.
- A dot's position is what has to be inside the mask. Its disc may reach past the edge, or overlap another.
- A dot whose center is outside the mask heads for the middle of the mask's nearest cell.
- A free dot that's given outside the mask, or left there by a new picture, is moved to that cell. If the mask is empty, all free dots go, as each holds 0.
- A pin outside the mask is refused, at the start or with a new picture, and nothing changes.
- A pin may split. It stays where it is, and the new dots appear around it. If all its share is in one cell that it doesn't stand in, one free dot appears in the middle of that cell.
- Otherwise, an overloaded dot splits into as many dots as its share is worth, and at least two. One that's worth less than two waits a round if a neighbor splits or is removed.
- A starved dot waits in the same way. It's spared if its share would overload a neighbor, or if it's the heaviest dot. A free dot that holds nothing always goes, with or without patience.
- A dot's neighbors are those whose cells share an edge with its own. A removal is judged by itself, by handing each cell to the nearest neighbor where it stands. So a dot can still be overloaded by two removals at once, or on a coarse grid by one that isn't its neighbor, and then it splits.
- A dot may end up outside the limits, since a cell is never divided and some dot has to hold the total. Narrow limits make that common: on a smooth ramp, 10% either way left 28% of the dots below the lower one, and 5% left 80%.
- In a settled drawing, a dot is above the upper limit only if all its share is in one cell.
- A dot's size is a radius, with its area in proportion to its share.
- A pin is never drawn smaller than a dot that holds the lower limit, so it shows on blank paper.
- The limits must satisfy 1 <= lower <= amount <= upper. A negative density inside the mask is refused.
- A radius is refused if it would give any share from 1 to the largest Int a size that's infinite or 0.
- Patience has run out as soon as its last round has been run. A dot that has run out gets more from a new picture only if its own place or cells have changed, or a neighbor's. The dots that it splits into have none either.
- Whether an unknown field in a saved dot is refused is up to the program that reads it.
- Saved dots get full patience, as do any that are given to `Drawing.new`.
- The same picture, settings and starting dots, followed by the same calls, always give the same drawing.

## Rules of a cutting plan
- No drills, a drill or pin drill of 0 or less, a negative gap and a negative margin are refused, and the first of those faults is named. The drills' order and repeats don't matter.
- The margin is kept from the whole square of each cell that the mask leaves out, and from everything beyond the grid. Exactly the gap or the margin is enough.
- A dot wants the drill that's nearest to its radius, rounded half up to two places, or the smaller on a tie. The radius is rounded as it prints, so 1.255 becomes 1.26.
- A free dot whose rounded radius is at most half the smallest drill is too small. The pin drill doesn't count as a drill for that. A pin is never too small.
- Pins take their turns first, in order. Free dots follow from the largest share down, and a tie goes to the leftmost, the topmost and then the first.
- Each dot in turn gets the smallest drill, at its hole's place. If that breaks the margin it's at the edge, and otherwise if it breaks the gap it's crowded. Then for each larger drill, from small to large, each hole in turn grows to it if it fits and the dot wants that much.
- With a pin drill, every pin has that size from the start, and never grows.
- A pin whose first hole doesn't fit refuses the plan. The first such pin is named by its index among all the drawing's dots.
- Of pins in the very same place, the first gets the hole and the others are duplicates.
- A dot that's left out keeps its share. Its neighbors don't grow to make up for it.
- The open area of the dots' own sizes counts every dot, with or without a hole, at its unrounded radius. Overlaps count twice, so it can be above 1. Both open areas are 0 for an empty mask.

## Rules of an increment
- An increment of 0 or less is refused. A fault in the tooling is named before that, and a pin's after it.
- A hole's place is its dot's, with x and y each rounded to the nearest whole multiple of the increment, counted from (0, 0). Exactly halfway goes to the larger.
- The gap and the margin are judged at the rounded places. A dot whose place is outside the mask or off the grid is at the edge, and one whose place already has a hole is crowded, unless it's too small. No other place is tried.
- A dot's index, share, wanted drill and turn are as they are without an increment, so a tie in turns goes by the dots' own places. A dot without a hole is listed at its own place.
- A pin whose x or y isn't a whole multiple refuses the plan, and the first such pin is named. A pin that doesn't fit where it is gets named before that, just as without an increment.
