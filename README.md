# stipple
A Stet package that grows a stipple drawing from a grid of densities, for dot maps, pen portraits and perforated panels. Each round gives every cell to its nearest dot, moves the dots toward the weighted centers of their shares, splits those that hold too much and removes those that hold too little.

Add it to your project with `stet add PATH/TO/THIS/FOLDER local/stipple`, and then:

```stet
import local/stipple { Dot, Drawing, Picture, Point, Settings }

fn main() {
  // A grid of 200 by 100 cells, row by row, that darkens to the right. Dots may lie where the mask is true.
  densities = List.filled_by(200 * 100, cell => cell % 200)
  mask = List.filled_by(200 * 100, cell => cell / 200 >= 10)
  picture = Picture.new(200, 100, densities, mask)

  pin = Dot.pinned(Point { x: 20.5, y: 50.5 })
  var drawing = Drawing.new(picture, Settings.new(amount: 3000, radius: 1.8), from: [pin])
  if not drawing.settle() { Log.line("the dots are still moving") }
  for dot in drawing.dots { Console.print("{dot.point.x} {dot.point.y} {dot.radius} {dot.share}") }

  // When the picture changes, the same dots adapt to it.
  drawing.set_picture(Picture.new(200, 100, densities.map(density => 2 * density), mask))
  if drawing.settle() { Log.line("now there are {drawing.dots.size} dots") }
}
```

demo/main.stet draws a shaded ball, moves the light, and prints both drawings:

    stet build demo/main.stet -o tmp/demo && tmp/demo > tmp/ball.svg

## Calls
| Call | What it does |
|-|-|
| `Picture.new(width, height, densities, mask)` | Makes a picture. Densities outside the mask are ignored. `Picture.unmasked` takes no mask. |
| `Settings.new(amount, …)` | Says how much density one dot should represent. Its options are below. |
| `Drawing.new(picture, settings, from: dots)` | Starts from any dots, such as pins or those of an earlier drawing, or from one dot if you give none. |
| `drawing.settle(max_rounds: 500)` | Runs rounds until one changes nothing, and says whether it got there. |
| `drawing.step()` | Runs one round, and says whether each dot stayed, moved, split or was removed. |
| `drawing.set_picture(picture)` | Swaps the picture and keeps the dots. See below for which of them then move. |
| `drawing.dots` | Has each dot's `point`, `radius`, `share` and `is_pinned`. Dots can be saved as JSON. |

| Setting | Default | What it is |
|-|-|-|
| `radius` | 1.0 | The radius, in cells, of a dot that holds exactly `amount`. A dot's area is in proportion to its share. |
| `lower`, `upper` | `amount` less or plus a third | The limits on a share. The narrower they are, the more dots end up below `lower`. |
| `tolerance` | 0.02 | How far a dot may rest from its center, as a fraction of its share's width. It's up to 21 times that at a hard edge in the picture. |
| `patience` | 100 | The rounds that a picture gets, counted from the last time that it changed. After those, dots only split, or go if they're empty, so that the drawing comes to rest. |

Positions are exact decimals with two places, measured in cells, so the middle of the first cell is (0.5, 0.5). A side can have up to 10 million cells, and the total has to fit in an Int.

**A cell is never divided.** One that's denser than `upper` gets a single large dot. For even spacing, make `amount` about ten times your largest density or more, and use a finer grid if that leaves too few dots.

**Setting the same picture changes nothing at all,** whether or not the drawing has settled: not its dots, their patience or its count of rounds. So a live preview can set its picture before every round. Two pictures are the same if they have the same width, height and mask, and the same densities inside the mask. Any other picture restarts the count, so a picture that keeps changing can keep dots moving.

**A new picture stirs the dots around what has changed.** Movement spreads out from the change and usually fades within a few dots, though narrow limits can carry it much further. If the drawing had run out of patience, only the dots whose cells changed and their neighbors get more. `Drawing.new` gives all its dots full patience, so settling saved dots again can move them anywhere that they were still restless.

**To pin a dot that's already there,** set its `is_pinned` in the list that you give to `Drawing.new`, or add a pin in the very same place. The pin takes its cells, and the free dot goes in the next round. Two pins in one place both stay.

With 100,000 dots on 12 million cells, a round takes about 0.1 seconds on one core. Rows cost more than columns, so a very thin strip is faster on its side. Most pictures settle in 30 to 100 rounds, though dot maps and thin lines often use up their patience.

## What's proved
These hold for every drawing, from the moment it's made and after each call that returns:
- The shares add up to exactly the total of the densities that you gave inside the mask.
- Each dot's share is the sum of those densities over the cells whose middles are nearest to it, so it's never negative. A tie goes to the leftmost dot and then the topmost. Among dots in the very same place, the cells go to the first pin, or to the first dot if none is pinned.
- Every dot is in a cell of the mask.
- The pinned dots are the ones that you gave, where you put them. A start or a new picture is refused just when a pin is outside its mask, and a refused picture changes nothing.
- Setting the same picture leaves the whole drawing exactly as it was. Any other picture that's accepted restarts the count of rounds.
- A start or a new picture keeps all the dots, in order, unless its mask is empty. It moves only those that are outside the mask. It adds one only if there were none and the picture isn't blank.
- In a round, a dot splits only if its share is above `upper`, and is removed only if its share is below `lower`. The new dots are exactly those that `step` reports.
- A free dot that holds nothing goes in the next round, with or without patience.
- After a round in which every dot stays, and so whenever `settle` returns true, no free dot is in the same place as another dot.
- `settle` does just what repeated calls of `step` would. It returns true at the first round in which every dot stays, and false only after `max_rounds` rounds without one.
- A dot's size is always worked out from the share that it has now. The formula itself is only tested.

These are only tested:
- That dots move to their centers, that they do split, that drawings settle and stay settled, and that the number of dots follows the shading.
- That a starved dot goes just when its neighbors have room for its share, unless it's the heaviest or is waiting for one of them.
- That a free dot outside a new mask lands in the mask's *nearest* cell.
- That a change at one end leaves the dots at the other, on flat gray, a ramp and a dot map.
- That a dot's area is in proportion to its share, and that a radius which is accepted gives only finite sizes.
- That no call panics. Indexes and arithmetic are checked at run time, as is the place of each dot that a split makes.
