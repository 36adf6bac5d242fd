# Notes

## Open questions
- **Must every dot end up within the limits?** SPEC.md only says when a dot *may* split or be removed, and some pictures have no such drawing: a cell is never divided, and the last dot has to hold the total however small it is. So the total wins, and a dot can stay outside the limits. Narrow limits make that common: on a smooth ramp, limits of 10% either way left 28% of the dots below the lower one, and limits of 5% left 80% there, with 12% more dots than the picture is worth.
- **May a pinned dot split?** Taken as yes: it stays where it is, and new dots appear around it. Otherwise a drawing that starts from one pin could never grow.
- **What if a pin is outside the mask?** It can neither stay, move nor go, so the call is refused and nothing changes.
- **What is a dot's size?** Taken as a radius, with the dot's area in proportion to its share.
- **Should saved dots remember that they ran out of patience?** Taken as no: `Drawing.new` knows neither the picture nor the settings that they had, so it gives every dot its full patience, and restless ones set off again. Only `set_picture` keeps them still. On a dot map of 20,000 dots, settling the saved dots on the same picture moved a fifth of them. Adding a pin also goes through `Drawing.new`. To stop that, a saved drawing would have to hold its picture and each dot's patience.

## Rules that must always hold
1. My dots' shares add up to exactly the total density inside the mask.
2. A dot's share is the density of the cells that are nearest to it.
3. A dot splits only when it holds more than the upper limit.
4. A dot is removed only when it holds less than the lower limit.
5. A dot that I pinned never moves and never disappears.
6. No dot lies outside the mask.
7. In a settled drawing, no free dot is in the same place as another dot.
8. Setting the same picture, at any point, makes no difference to anything that follows.

## Other rules
- A cell belongs to the dot nearest to its middle, even across a gap in the mask. A tie goes to the leftmost dot and then the topmost, pinned or not.
- Among dots in the very same place, the cells go to the first pin, or to the first dot if none is pinned. Any other free dot there holds nothing, and goes in the next round. Two pins in one place both stay.
- A dot's position is what has to be inside the mask. Its disc may reach past the edge, or overlap another.
- A dot whose center is outside the mask heads for the middle of the mask's nearest cell.
- A free dot that's given outside the mask, or left there by a new picture, is moved to that cell. If the mask is empty, all free dots go, as each holds 0.
- An overloaded dot splits into as many dots as its share is worth, and at least two. One that's worth less than two waits a round if a neighbor splits or is removed.
- A starved dot waits in the same way. It's spared if its share would overload a neighbor, or if it's the heaviest dot. A free dot that holds nothing always goes, with or without patience.
- A dot's neighbors are those whose cells share an edge with its own. A removal is judged by itself, by handing each cell to the nearest neighbor where it stands. So a dot can still be overloaded by two removals at once, or on a coarse grid by one that isn't its neighbor, and then it splits.
- In a settled drawing, a dot is above the upper limit only if all its share is in one cell.
- A pin is never drawn smaller than a dot that holds the lower limit, so it shows on blank paper.
- The limits must satisfy 1 <= lower <= amount <= upper. A negative density inside the mask is refused.
- A radius is refused if it would give any share from 1 to the largest Int a size that's infinite or 0.
- A dot that has run out of patience gets more from a new picture only if its own place or cells have changed, or a neighbor's. The dots that it splits into have none either.
- The same picture, settings and starting dots, followed by the same calls, always give the same drawing.
