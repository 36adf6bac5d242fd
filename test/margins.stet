// Holds plans with wide margins to the time that it takes to settle the dots, or a second if that's
// more. The dots are in patches that settle quickly.

import stipple { Cells, Drawing, Picture, Plan, Settings, Tooling }

data Broken { plan: Text, rule: Text }

const width = 4000
const height = 3000

type Shape = rectangle | circle | diamond | specks | slats

// Each shape leaves at least 600 cells around the patch. A circle's edge is about as near in every
// row, a diamond's comes nearer with each, and the last two have thousands of edges in a row.
fn Shape.covers(self, cell: Int) -> Bool {
  (x, y) = (cell % width - width / 2, cell / width - height / 2)
  match self {
    :rectangle => true
    :circle => x * x + y * y < 1450 * 1450
    :diamond => x.abs() + y.abs() < 1500
    :specks => x * x + y * y < 1000 * 1000 or cell * cell % 1009 < 700
    :slats => x.abs() < 1000 or x % 2 == 0
  }
}

fn timed_plan(
  drawing: Drawing,
  margin: Cells,
  increment: Cells?,
  allowed: Duration,
  drills: [Cells] = [0.5, 1],
) -> Plan {
  tooling = Tooling.new(drills, gap: 0, margin: margin)
  start = Clock.monotonic()
  plan = if increment is some(length) {
    drawing.rounded_cutting_plan(tooling, length)
  } else {
    drawing.cutting_plan(tooling)
  }

  time = Clock.monotonic() - start
  name = "a margin of {margin}, in increments of {increment else 0.01}"
  Console.print("{name}: {plan.holes.size} holes, {time}")
  if time > allowed {
    fail Broken { plan: name, rule: "it takes no longer than {allowed}" }
  }

  plan
}

// Settles a drawing, and returns the time that a plan for it is allowed.
fn timed_settle(edit drawing: Drawing) -> Duration {
  start = Clock.monotonic()
  _ = drawing.settle()
  max(Clock.monotonic() - start, 1s)
}

fn check_middle_patch() {
  densities = List.filled_by(width * height, cell => {
    if 1750 <= cell % width < 2250 and 1250 <= cell / width < 1750 { 100 } else { 0 }
  })

  var drawing = Drawing.new(Picture.unmasked(width, height, densities), Settings.new(250))
  allowed = timed_settle(edit drawing)

  increments: List<Cells?> = [none, 0.25]
  for increment in increments {
    narrow = timed_plan(drawing, 2, increment, allowed)
    for margin in [500, 900] {
      wide = timed_plan(drawing, Cells(margin), increment, allowed)
      if wide != narrow or wide.holes.size < 90_000 {
        fail Broken { plan: "a margin of {margin}", rule: "it has the holes of a narrow margin" }
      }
    }
  }

  // The margins go from one that leaves every hole to one that leaves none.
  for shape in Shape.all {
    Console.print(shape.name)
    mask = List.filled_by(width * height, cell => shape.covers(cell))
    drawing.set_picture(Picture.new(width, height, densities, mask))
    for margin in [500, 900, 1250, 1440, 1_000_000] {
      _ = timed_plan(drawing, Cells(margin), none, allowed)
    }
  }
}

// Two far corners of a larger grid have a dot on every cell, and the rest has none.
fn check_tight_patches() {
  (side, patch) = (7000, 225)
  densities = List.filled_by(side * side, cell => {
    (x, y) = (cell % side, cell / side)
    Int(max(x, y) < patch or min(x, y) >= side - patch)
  })

  var drawing = Drawing.new(Picture.unmasked(side, side, densities), Settings.new(1, radius: 0.5))
  allowed = timed_settle(edit drawing)
  _ = timed_plan(drawing, 2, none, allowed, List.filled_by(50, index => Cells.units(index + 1)))
}

fn main() {
  check_middle_patch()
  check_tight_patches()
}
