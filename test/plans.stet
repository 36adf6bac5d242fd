// Makes cutting plans for 100,000 dots on 12 million cells, checks them, and compares the time that
// each takes with the time to settle the dots.

import stipple { Cells, Dot, Drawing, Hole, Picture, Point, Settings, Tooling }

data Broken { plan: Text, rule: Text }

const width = 4000
const height = 3000

// A shaded panel, with a square window that reaches from (100, 100) to (500, 500).
fn panel() -> Picture {
  densities = List.filled_by(width * height, cell => 20 + cell % width / 20)
  mask = List.filled_by(width * height, cell => {
    not (100 <= cell % width < 500 and 100 <= cell / width < 500)
  })

  Picture.new(width, height, densities, mask)
}

fn are_closer(a: Point, b: Point, least: Cells) -> Bool {
  (a.x - b.x).units.pow(2) + (a.y - b.y).units.pow(2) < least.units.pow(2)
}

// Says that the holes keep the gap, and the margin from the window and the sides of the grid.
fn have_room(holes: [Hole], tooling: Tooling) -> Bool {
  from_left = holes.sorted_by(hole => hole.point.x - hole.radius)
  for at, hole in from_left {
    Point { x, y } = hole.point
    by_window = Point { x: x.clamp(100, 500), y: y.clamp(100, 500) }
    reach = hole.radius + tooling.margin
    if [x, y, Cells(width) - x, Cells(height) - y].any(room => room < reach) { return false }
    if are_closer(hole.point, by_window, reach) { return false }

    for other in from_left[at + 1..] {
      least = hole.radius + tooling.gap + other.radius
      if other.point.x - x >= least { break }
      if are_closer(hole.point, other.point, least) { return false }
    }
  }

  true
}

fn check_plan(name: Str, drawing: Drawing, tooling: Tooling, time_to_settle: Duration) {
  start = Clock.monotonic()
  plan = drawing.cutting_plan(tooling)
  time = Clock.monotonic() - start
  Console.print("{name}: {plan.holes.size} holes of {plan.drills.size} sizes, {time}")

  listed = plan.holes.sum(hole => hole.share) + plan.left_out.sum(dot => dot.share)
  for (rule, holds) in [
    ("it takes no longer than settling", time <= time_to_settle),
    ("the holes have room", plan.holes.size > 50 and have_room(plan.holes, tooling)),
    ("each dot is listed", plan.holes.size + plan.left_out.size == drawing.dots.size),
    ("the shares add up", listed == drawing.picture.total()),
  ] {
    if not holds { fail Broken { plan: name, rule } }
  }
}

fn main() {
  picture = panel()
  settings = Settings.new(picture.total() / 100_000, radius: 3.5)
  start = Clock.monotonic()
  var drawing = Drawing.new(picture, settings, [Dot.pinned(Point { x: 2000, y: 1500 })])
  _ = drawing.settle()
  time_to_settle = Clock.monotonic() - start
  Console.print("{drawing.dots.size} dots, {drawing.rounds} rounds, {time_to_settle}")

  drills: List<Cells> = [1.5, 2, 2.5, 3, 3.5]
  every_size = List.filled_by(2000, index => Cells.units(index + 1))
  for (name, tooling) in [
    ("five drills", Tooling.new(drills, gap: 1.5, margin: 2)),
    ("a wide gap", Tooling.new(drills, gap: 300, margin: 2)),
    ("a wide margin", Tooling.new(drills, gap: 1.5, margin: 1400)),
    ("a huge pin drill", Tooling.new(drills, gap: 1.5, margin: 2, pin_drill: 1000)),
    ("2000 drills", Tooling.new(every_size, gap: 0, margin: 0)),
  ] {
    check_plan(name, drawing, tooling, time_to_settle)
  }
}
