// Makes cutting plans for 100,000 dots on 12 million cells, checks them, and compares the time that
// each takes with the time to settle the dots.

import stipple { Cells, Dot, Drawing, Hole, Picture, Point, Settings, Tooling }
import ./helpers/checks { check, picture_of, timed_plan }

const width = 4000
const height = 3000

// This increment puts hundreds of dots on each stop.
const coarsest: Cells = 250

// A shaded panel, with a square window that reaches from (100, 100) to (500, 500).
fn panel() -> Picture {
  picture_of(width, height, (x, y) => {
    if 100 <= x < 500 and 100 <= y < 500 { none } else { 20 + x / 20 }
  })
}

fn are_closer(a: Point, b: Point, least: Cells) -> Bool {
  (a.x - b.x).units.pow(2) + (a.y - b.y).units.pow(2) < least.units.pow(2)
}

// Says that the holes keep the gap, and the margin from the window and the sides of the grid.
fn have_room(holes: [Hole], tooling: Tooling) -> Bool {
  from_left = holes.sorted_by(hole => hole.point.x - hole.radius)
  for at, hole in from_left {
    Point { x, y } = hole.point
    by_window = Point { x: x.clamp(100, 500), y: y.clamp(100, 500) }
    reach = hole.radius + tooling.margin
    if [x, y, Cells(width) - x, Cells(height) - y].any(room => room < reach) { return false }
    if are_closer(hole.point, by_window, reach) { return false }

    for other in from_left[at + 1..] {
      least = hole.radius + tooling.gap + other.radius
      if other.point.x - x >= least { break }
      if are_closer(hole.point, other.point, least) { return false }
    }
  }

  true
}

fn are_on_stops(holes: [Hole], increment: Cells) -> Bool {
  holes.all(hole => [hole.point.x, hole.point.y].all(at => at.units % increment.units == 0))
}

fn check_plan(
  name: Str,
  drawing: Drawing,
  tooling: Tooling,
  increment: Cells?,
  time_to_settle: Duration,
) {
  plan = timed_plan(name, drawing, tooling, increment, allowed: time_to_settle)

  // A wide margin leaves only five stops of the coarsest increment.
  fewest = if increment == coarsest { 5 } else { 51 }
  listed = plan.holes.sum(hole => hole.share) + plan.left_out.sum(dot => dot.share)
  check(name, "the holes have room", plan.holes.size >= fewest and have_room(plan.holes, tooling))
  check(name, "the holes are on stops", are_on_stops(plan.holes, increment else 0.01))
  check(name, "each dot is listed", plan.holes.size + plan.left_out.size == drawing.dots.size)
  check(name, "the shares add up", listed == drawing.picture.total())
}

// On the widest grid, a dot's nearest stop can be further out than any Point.
fn check_widest_grid() {
  picture = Picture.unmasked(10_000_000, 1, List.filled(10_000_000, 1))
  dot = Dot { point: Point { x: 9_999_999.9, y: 0.5 } }
  drawing = Drawing.new(picture, Settings.new(picture.total()), [dot])
  plan = drawing.rounded_cutting_plan(Tooling.new([0.1], gap: 0, margin: 0), increment: 0.25)
  is_at_edge = plan.left_out.any(left => left.point == dot.point and left.reason is :at_edge)
  check("the widest grid", "a stop off the grid is at the edge", is_at_edge)
}

fn main() {
  picture = panel()
  settings = Settings.new(picture.total() / 100_000, radius: 3.5)
  start = Clock.monotonic()
  var drawing = Drawing.new(picture, settings, [Dot.pinned(Point { x: 2000, y: 1500 })])
  _ = drawing.settle()
  time_to_settle = Clock.monotonic() - start
  Console.print("{drawing.dots.size} dots, {drawing.rounds} rounds, {time_to_settle}")

  drills: List<Cells> = [1.5, 2, 2.5, 3, 3.5]

  increments: List<Cells> = [0.25, 10, coarsest]
  every_size = List.filled_by(2000, index => Cells.units(index + 1))
  for (name, tooling) in [
    ("five drills", Tooling.new(drills, gap: 1.5, margin: 2)),
    ("a wide gap", Tooling.new(drills, gap: 300, margin: 2)),
    ("a wide margin", Tooling.new(drills, gap: 1.5, margin: 1400)),
    ("a huge pin drill", Tooling.new(drills, gap: 1.5, margin: 2, pin_drill: 1000)),
    ("2000 drills", Tooling.new(every_size, gap: 0, margin: 0)),
  ] {
    check_plan(name, drawing, tooling, none, time_to_settle)
    for increment in increments {
      check_plan(
        "{name}, in increments of {increment}",
        drawing,
        tooling,
        increment,
        time_to_settle,
      )
    }
  }

  check_widest_grid()
}
