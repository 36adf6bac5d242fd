// Times plans with wide margins, for a patch of dots in the middle of masks of several shapes.

import stipple { Cells, Drawing, Picture, Plan, Settings, Tooling }
import ./helpers/checks { check, timed_plan, timed_settle }

const width = 4000
const height = 3000

type Shape = rectangle | circle | diamond | specks | slats

// Each shape leaves at least 600 cells around the patch. A circle's edge is about as near in every
// row, a diamond's comes nearer with each, and the last two have thousands of edges in a row.
fn Shape.covers(self, cell: Int) -> Bool {
  (x, y) = (cell % width - width / 2, cell / width - height / 2)
  match self {
    :rectangle => true
    :circle => x * x + y * y < 1450 * 1450
    :diamond => x.abs() + y.abs() < 1500
    :specks => x * x + y * y < 1000 * 1000 or cell * cell % 1009 < 700
    :slats => x.abs() < 1000 or x % 2 == 0
  }
}

fn plan_with_margin(drawing: Drawing, margin: Cells, increment: Cells?, allowed: Duration) -> Plan {
  name = "a margin of {margin}, in increments of {increment else 0.01}"
  timed_plan(name, drawing, Tooling.new([0.5, 1], gap: 0, margin: margin), increment, allowed)
}

fn main() {
  densities = List.filled_by(width * height, cell => {
    if 1750 <= cell % width < 2250 and 1250 <= cell / width < 1750 { 100 } else { 0 }
  })

  var drawing = Drawing.new(Picture.unmasked(width, height, densities), Settings.new(250))
  allowed = timed_settle(edit drawing)

  increments: List<Cells?> = [none, 0.25]
  for increment in increments {
    narrow = plan_with_margin(drawing, 2, increment, allowed)
    for margin in [500, 900] {
      wide = plan_with_margin(drawing, Cells(margin), increment, allowed)
      is_same = wide == narrow and wide.holes.size >= 90_000
      check("a margin of {margin}", "it has the holes of a narrow margin", is_same)
    }
  }

  // The margins go from one that leaves every hole to one that leaves none.
  for shape in Shape.all {
    Console.print(shape.name)
    mask = List.filled_by(width * height, cell => shape.covers(cell))
    drawing.set_picture(Picture.new(width, height, densities, mask))
    for margin in [500, 900, 1250, 1440, 1_000_000] {
      _ = plan_with_margin(drawing, Cells(margin), none, allowed)
    }
  }
}
