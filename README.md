# stipple
stipple is a Stet package that turns a grid of densities into dots, for dot maps, pen portraits and perforated panels. Where the picture is darker, the dots are closer together.

You give it a picture, and the amount of density that one dot should represent. It then works in rounds. Each round gives every cell to its nearest dot, and the density of those cells is that dot's *share*. Dots move toward the weighted centers of their shares, split if they hold too much, and are removed if they hold too little. The drawing has *settled* when a round changes nothing. You can then change the picture and carry on from the same dots, or turn them into a plan that a machine can cut.

## Making a drawing
Add the package to your project with `stet add PATH/TO/THIS/FOLDER local/stipple`. Save this program as dots.stet, and run it with `stet run dots.stet`.

```stet
import local/stipple { Dot, Drawing, Picture, Point, Settings }

fn main() {
  // A grid of 200 by 100 cells, row by row, that darkens to the right. Dots may lie where the mask is true.
  densities = List.filled_by(200 * 100, cell => cell % 200)
  mask = List.filled_by(200 * 100, cell => cell / 200 >= 10)
  picture = Picture.new(200, 100, densities, mask)

  // A pin is a dot that never moves or disappears.
  pin = Dot.pinned(Point { x: 20.5, y: 50.5 })
  var drawing = Drawing.new(picture, Settings.new(amount: 3000, radius: 1.8), from: [pin])
  if not drawing.settle() { Log.line("the dots are still moving") }
  for dot in drawing.dots { Console.print("{dot.point.x} {dot.point.y} {dot.radius} {dot.share}") }

  // When the picture changes, the same dots adapt to it.
  drawing.set_picture(Picture.new(200, 100, densities.map(density => 2 * density), mask))
  if drawing.settle() { Log.line("now there are {drawing.dots.size} dots") }
}
```

It prints a line for each of 600 dots, and then says that there are 1,154 for the darker picture. To see what a drawing looks like, run the demo from this folder. It draws a shaded ball, moves the light, and prints both drawings as one SVG.

    stet build demo/main.stet -o tmp/demo && tmp/demo > tmp/ball.svg

| Call | What it does |
|-|-|
| `Picture.new(width, height, densities, mask)` | Makes a picture. Densities outside the mask are ignored. `Picture.unmasked` takes no mask. |
| `Settings.new(amount, …)` | Says how much density one dot should represent. Its options are below. |
| `Drawing.new(picture, settings, from: dots)` | Starts from any dots, such as pins or those of an earlier drawing, or from one dot if you give none. |
| `drawing.settle(max_rounds: 500)` | Runs rounds until one changes nothing, and says whether it got there. |
| `drawing.step()` | Runs one round, and says whether each dot stayed, moved, split or was removed. |
| `drawing.set_picture(picture)` | Swaps the picture and keeps the dots. |
| `drawing.dots` | Has each dot's `point`, `radius`, `share` and `is_pinned`. Dots can be saved as JSON. |

Positions are exact decimals with two places, measured in cells, so the middle of the first cell is (0.5, 0.5). Only a dot's position has to be inside the mask, so its disc may reach past the edge, or overlap another.

### Choosing the settings
| Setting | Default | What it is |
|-|-|-|
| `radius` | 1.0 | This is the radius, in cells, of a dot that holds exactly `amount`. A dot's area is in proportion to its share. |
| `lower`, `upper` | `amount` less or plus a third | A dot is removed only below `lower`, and splits only above `upper`. |
| `tolerance` | 0.02 | This is how far a dot may rest from its center, as a fraction of its share's width. It's up to 21 times that at a hard edge in the picture. |
| `patience` | 100 | This is how many rounds the dots get on a picture. After those, they only split, or go if they're empty, so that the drawing comes to rest. |

For even spacing, make `amount` about ten times your largest density or more, and use a finer grid if that leaves too few dots. A cell is never divided, so one that's denser than `upper` gets a single large dot.

A dot can also end up below `lower`, and narrow limits make that common. On a smooth ramp, limits of 10% either way left 28% of the dots below it, and 5% left 80%.

### Mapping towns
A cell that's denser than `upper` may gather specks from the ground around it, which are dots that hold far less than `lower`. With an `amount` of 10,000, a map of 25 cells of 100,000 on a ground of 1 gets 314 of them. To avoid that, raise `amount` or `upper` until one dot can hold the densest cell along with the ground around it, or make the ground 0. Spreading each town over enough cells to bring them well below `upper` leaves only a few.

Keep `tolerance` at its default or less if your towns lie on faint ground. Then, if at least nine tenths of a free dot's share lies within a square of cells, the dot rests no further from its share's weighted center than that square's side. It's excused only if it has run out of patience, or that center is outside the mask. A larger tolerance has no such limit, and a town that's less of the share may need a smaller one to draw its dot.

A pin that isn't above `upper` keeps its share, however far away the cells are. So a small town on blank paper may get no dot of its own if a pin is nearest to it.

### Pinning dots
Give `Drawing.new` a `Dot.pinned` for each dot that has to stay where it is. A pin outside the mask is refused with `PinOutsideMask`.

A pin that's above `upper` splits, with or without patience, unless all its share is in the cell where it stands. It stays in its place, and the new dots appear around it. If its share is all in one other cell, one free dot appears in the middle of that cell.

To pin a dot that's already there, set its `is_pinned` in the list that you give to `Drawing.new`, or add a pin in the very same place. The pin then takes the cells, and the free dot goes in the next round. Two pins in one place both stay. If you'll [cut in increments](#cutting-in-increments), round the dot's `point` to multiples of the increment as you pin it, or you will nearly always lose the plan.

### Changing the picture
`set_picture` keeps the dots, and `settle` then adapts them. A free dot that's outside the mask, then or at the start, is moved to the middle of the mask's nearest cell, and an empty mask removes them all. If a pin is outside the new mask, the picture is refused and nothing changes.

Movement spreads out from the change and usually fades within a few dots, though narrow limits can carry it much further. A new picture restarts the count of rounds, so a picture that keeps changing can keep dots moving.

Patience has run out as soon as its last round has been run. From then on, a new picture gives a dot more only if its own place or cells have changed, or a neighbor's. If a dot without patience splits, the new dots have none either. `Drawing.new` gives all its dots full patience, so settling saved dots again can move them anywhere that they were still restless.

A live preview can set its picture before every round, since setting the same picture changes nothing at all, whether or not the drawing has settled. Two pictures are the same if they have the same width, height and mask, and the same densities inside the mask.

## Cutting a panel
A drawing's dots come in every size, and may touch each other or the edge. A cutting plan gives each one a hole of a drill that you have, with enough metal around it, or says why it has none.

```stet
import json
import local/stipple { Dot, Drawing, Picture, Point, Settings, Tooling }

fn main() {
  // A panel of 500 by 300 cells that darkens to the right, with a round window and two bolts.
  densities = List.filled_by(500 * 300, cell => 20 + 47 * (cell % 500) / 100)
  mask = List.filled_by(500 * 300, cell => {
    (cell % 500 - 380).pow(2) + (cell / 500 - 150).pow(2) >= 45 * 45
  })

  picture = Picture.new(500, 300, densities, mask)
  bolts = [Dot.pinned(Point { x: 25, y: 25 }), Dot.pinned(Point { x: 475, y: 25 })]

  var drawing = Drawing.new(picture, Settings.new(amount: 14_000, radius: 3.1), from: bolts)
  if not drawing.settle() { Log.line("the dots are still moving") }

  tooling = Tooling.new(drills: [1.5, 2, 2.5, 3, 3.5], gap: 1.5, margin: 2, pin_drill: 4)
  plan = drawing.cutting_plan(tooling)
  for drill in plan.drills { Log.line("{drill.count} holes of radius {drill.radius}") }
  Log.line("{plan.left_out.count(dot => dot.reason is :crowded)} dots are crowded")
  Log.line("the open area is {plan.open_area.to_fixed(4)}, beside {plan.dot_area.to_fixed(4)}")
  Console.print(json.encode(plan))
}
```

Of its 1,376 dots, 1,336 get a hole and 40 are at the edge. The open area is 0.2490, beside 0.2891.

`Tooling.new` says what your machine can cut. Lengths are in cells, exact to two places, and drills are radii. `gap` is the least metal between two holes' rims. `margin` is the least between a rim and anything outside the mask or the grid. `pin_drill` is optional, and is the size of every pin's hole. The call fails with a `ToolingError` if there are no drills, a radius is 0 or less, or the gap or margin is negative.

`cutting_plan` returns the holes for the dots as they are now, and changes nothing. Each dot wants the drill that's nearest to its radius. Pins take their turns first, and then the free dots from the largest share down. Each gets the smallest drill if that fits, and then the holes grow in turn, one drill at a time, toward what they want. If a pin's hole doesn't fit, the call fails with `PinDoesNotFit`, which has the pin's `index`, `point` and `reason`. NOTES.md has the finer points, such as ties.

| A plan's field | What it has |
|-|-|
| `holes` | It has each hole's `index`, `point`, `share` and `is_pinned`, which are its dot's, its `radius`, and the radius that it `wanted`. They're in the dots' order. |
| `left_out` | It has each other dot's `index`, `point`, `share` and `reason`, in order. The reason is `too_small` (at most half the smallest drill), `at_edge`, `crowded` or `duplicate` (a later pin in the very same place). |
| `drills` | It has each `radius` that's used, from small to large, with its `count` of holes. |
| `open_area`, `dot_area` | These are the holes' total area as a fraction of the mask's, and the same for all the dots' own sizes. |

### Mending crowded areas
When the dots in a dark area are too close together for your drills, it loses holes and comes out too light. Dots there are about √(`amount` / density) cells apart, and two holes need twice the smallest drill plus the gap. Aim for a quarter more than that, since the spacing is uneven. With an `amount` of 4,000, the panel above has 1,317 crowded dots. There are three ways to mend that:
- Raise `amount`, and settle a new drawing, which has fewer dots that are further apart. To keep the same tone, multiply `radius` by the square root of the same factor. At 8,000, only 7 dots are crowded.
- Add a smaller drill, or narrow the gap, which only takes a new plan.
- Lighten the darkest part of the picture.

Lowering `radius` doesn't make room for a crowded dot, since every hole starts at the smallest drill anyway. It does help when dark areas keep their holes, but those are smaller than they `wanted`, and `open_area` falls well short of `dot_area`.

### Cutting in increments
If your machine's table only stops at multiples of an increment, give that along with the tooling. For a quarter of a cell, change the plan's line above to this one:

```stet
plan = drawing.rounded_cutting_plan(tooling, increment: 0.25)
```

Each hole's x and y are then rounded to the nearest whole multiple of the increment, counted from (0, 0), or to the larger from exactly halfway. The increment needn't divide a cell evenly, and 0.01 rounds nothing. One of 0 or less fails with `BadIncrement`. The drawing's dots aren't rounded, and nor are those in `left_out`.

The gap and the margin are kept at the rounded places, which rounding a finished plan wouldn't do. So a hole may change size, and a dot may gain or lose one. The panel above gets 1,342 holes, and an open area of 0.2505. A dot that rounds to a place outside the mask or off the grid is at the edge, and one that rounds onto another's hole is crowded.

Put your pins on multiples of the increment. A pin's hole is never moved, so one that's in between fails with `PinBetweenStops`, which has the pin's `index` and `point`, and the `increment`. A settled dot is rarely on a multiple, so round any that you pin.

## Working at large sizes
A side of the grid can have up to 10 million cells, and the total density has to fit in an Int. For a large picture, build your program with `stet build`, since `stet run` doesn't optimize.

With 100,000 dots on 12 million cells, a round takes about 0.1 seconds on one core. Most pictures settle in 30 to 100 rounds, though dot maps and thin lines often use up their patience. Rows cost more than columns, so a very thin strip is faster on its side.

At that size, a plan usually takes about as long as one or two rounds, whatever the margin, or up to ten with thousands of drills. If most dots want a very wide drill, such as one that spans the panel, it can take a few seconds. A grid without cells gets its empty plan at once, however long its other side is.

## What's proved
The compiler proves these for every drawing, from the moment it's made and after each call that returns:
- The shares add up to exactly the total of the densities that you gave inside the mask.
- Each dot's share is the sum of those densities over the cells whose middles are nearest to it, so it's never negative. A tie goes to the leftmost dot and then the topmost, pinned or not. Among dots in the very same place, the cells go to the first pin, or to the first dot if none is pinned.
- Every dot's position is in a cell of the mask, though its disc may reach outside. For the dots that a split makes, that's checked on every call, which would panic if it weren't so.
- The pinned dots are the ones that you gave, where you put them. A start or a new picture is refused just when a pin is outside its mask, and a refused picture changes nothing.
- Setting the same picture leaves the whole drawing exactly as it was. Any other picture that's accepted restarts the count of rounds.
- A start or a new picture keeps all the dots, in order, unless its mask is empty. It moves only those that are outside the mask. It adds one only if there were none and the picture isn't blank.
- In a round, a dot splits only if its share is above `upper`, and is removed only if its share is below `lower`. What `step` reports is exactly what happened to the dots.
- A free dot that holds nothing goes in the next round, with or without patience.
- After a round in which every dot stays, and so whenever `settle` returns true, no free dot is in the same place as another dot.
- `settle` does just what repeated calls of `step` would. It returns true at the first round in which every dot stays, and false only after `max_rounds` rounds without one.
- A dot's size is always worked out from the share that it has now. The formula itself is only tested.

It proves these whenever you ask for a cutting plan, with or without an increment, and whether or not the drawing has settled:
- No two holes are closer than the gap, and no hole is closer than the margin to a cell outside the mask, or to anything beyond the grid.
- Every pin has a hole exactly in its place, or there's no plan. Pins in the very same place share one hole.
- A plan is refused just when a pin doesn't fit, the increment is 0 or less, or a pin isn't on its multiples. A pin fits if it keeps the margin, and the gap to the pins in other places, when they all have the pin drill, or the smallest drill if you gave no pin drill.
- With an increment, each hole's x and y are the whole multiples of it that are nearest to its dot's, or the larger on a tie. Without one, each hole is exactly on its dot.
- Each dot is listed exactly once, in order, with its own share, and the listed shares add up to exactly the total density inside the mask. A dot without a hole is listed at its own place.
- Each hole is of a drill that you gave, and no larger than its `wanted`. With a pin drill, each pin's hole is of that one.
- A dot is at the edge only if the smallest drill would break the margin where its hole would go. It's crowded only if that would keep the margin, but break the gap to one of the plan's holes.

## What's only tested
Tests check these, on chosen and random inputs, and no proof covers them:
- That dots move to their centers, that they do split, that drawings settle and stay settled, and that the number of dots follows the shading.
- That in a settled drawing, a dot is above `upper` only if all its share is in one cell, which for a pin is the cell where it stands.
- That faint ground doesn't keep a dot from its town. Dots that rest are checked against every square, on random maps.
- That a starved dot goes just when its neighbors have room for its share, unless it's the heaviest or is waiting for one of them.
- That a free dot outside a new mask lands in the mask's *nearest* cell.
- That a change at one end leaves the dots at the other, on flat gray, a ramp and a dot map, and which dots get more patience from a new picture.
- That a dot's area is in proportion to its share, and that a radius which is accepted gives only finite sizes.
- That a free dot which has room gets a hole, and of the right size. The proofs don't say which dots are too small, which drill a dot wants, or how far each hole grows.
- The rest of a plan: the order of turns, which pin and which fault a refusal names, the counts and open areas, and that it reads back from JSON. Plans are compared with a plain model that tries every hole and every cell.
- That a plan for 100,000 dots on 12 million cells takes no longer than settling them, with or without an increment. That's timed on one shaded panel, and doesn't hold if most dots want a very wide drill. A patch that settles quickly is allowed a second, and is timed with margins of up to a million cells, in masks of five shapes.
- That the plan for a grid without cells needs next to no memory.
- That no call panics. Indexes and arithmetic are checked at run time.
