# Notes

## Open questions
- **Must every dot end up within the limits?** SPEC.md only says when a dot *may* split or be removed, and some pictures have no such drawing: a cell is never divided, and the last dot has to hold the total however small it is. So the total wins, and a dot can stay outside the limits.
- **May a pinned dot split?** Taken as yes: it stays where it is, and new dots appear around it. Otherwise a drawing that starts from one pin could never grow.
- **What if a pin is outside the mask?** It can neither stay, move nor go, so the call is refused and nothing changes.
- **What is a dot's size?** Taken as a radius, with the dot's area in proportion to its share.

## Rules that must always hold
1. My dots' shares add up to exactly the total density inside the mask.
2. A dot's share is the density of the cells that are nearest to it.
3. A dot splits only when it holds more than the upper limit.
4. A dot is removed only when it holds less than the lower limit.
5. A dot that I pinned never moves and never disappears.
6. No dot lies outside the mask.
