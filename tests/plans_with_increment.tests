// Checks plans with an increment that can be worked out by hand.

import json
import stipple {
  BadIncrement, Cells, Dot, Drawing, Hole, LeftOut, Picture, PinBetweenStops, PinDoesNotFit, Plan,
  Point, Settings, ToolingError,
}
import ./helpers/drawings { free, gray, pin }
import ./helpers/panels { owners_panel, owners_tooling, tooling }

fn square(dots: [Dot], radius: F64 = 2.0) -> Drawing {
  Drawing.new(gray(12, 12), Settings.new(144, radius), dots)
}

// Returns each hole's x, y and radius.
fn circles(plan: Plan) -> List<(Cells, Cells, Cells)> {
  plan.holes.map(hole => (hole.point.x, hole.point.y, hole.radius))
}

test "a hole goes to the nearest stop, and its dot stays where it is" {
  cases: List<(Cells, Cells, Cells)> = [
    (0.25, 5.25, 6),
    (0.1, 5.4, 6.1),
    (1, 5, 6),
    (0.07, 5.39, 6.09),
  ]
  (increment, x, y) = each(cases)
  drawing = square([free(5.37, 6.12)])
  plan = drawing.rounded_cutting_plan(tooling(), increment)
  expect plan.holes == [
    Hole { index: 0, point: Point { x, y }, share: 144, is_pinned: false, radius: 2, wanted: 2 },
  ]
  expect plan.open_area.to_fixed(4) == "0.0873"
  expect drawing.dots[0].point == Point { x: 5.37, y: 6.12 }
}

test "exactly halfway goes to the larger multiple" {
  expect circles(square([free(5.25, 6.75)]).rounded_cutting_plan(tooling(), 0.5)) == [(5.5, 7, 2)]
  expect circles(square([free(5.24, 6.74)]).rounded_cutting_plan(tooling(), 0.5)) == [(5, 6.5, 2)]
  expect circles(square([free(6, 5)]).rounded_cutting_plan(tooling(), 4)) == [(8, 4, 2)]
}

test "a pin on a stop has its hole there, and the plan reads back" {
  dots = [pin(5, 5), free(15.4, 4.9), free(24.4, 5.3)]
  drawing = Drawing.new(gray(30, 10), Settings.new(100, radius: 1.5), dots)
  plan = drawing.rounded_cutting_plan(tooling(gap: 1, margin: 1, pin_drill: 3), increment: 1)
  expect circles(plan) == [(5, 5, 3), (15, 5, 1.5), (24, 5, 1.5)]
  expect plan.holes.map(hole => hole.share) == [100, 100, 100]
  expect plan.open_area.to_fixed(4) == "0.1414"
  expect json.decode<Plan>(json.encode(plan)) == plan
}

test "a dot that's too small is listed at its own place, even if its stop is off the grid" {
  dot = free(each(5.37, 11.99), 6.12)
  plan = square([dot], radius: 0.5).rounded_cutting_plan(tooling(), 0.25)
  expect plan.holes.is_empty()
  expect plan.left_out == [LeftOut { index: 0, point: dot.point, share: 144, reason: :too_small }]
}

fn plan_with(margin: Cells, increment: Cells) -> Plan {
  square([free(5.37, 6.12)]).rounded_cutting_plan(tooling(margin: margin), increment)
}

test "an increment of 0 or less is refused, after any fault in the tooling" {
  expect plan_with(margin: 0, increment: 0) fails BadIncrement { increment: 0 }
  expect plan_with(margin: 0, increment: -0.25) fails BadIncrement { increment: -0.25 }
  expect plan_with(margin: -0.01, increment: 0) fails ToolingError.negative_margin(-0.01)
  refusal = BadIncrement { increment: -0.25 }
  expect "{refusal}" == "the increment must be above 0, but it's -0.25"
}

test "a pin between stops refuses the plan, and the first is named" {
  between = each(pin(5.37, 6), pin(5.25, 6.12))
  drawing = square([free(2.01, 9), pin(2, 2), between, pin(9.01, 9)])
  expect drawing.rounded_cutting_plan(tooling(), 0.25) fails PinBetweenStops { index: 2, .. }
  message = { "{drawing.rounded_cutting_plan(tooling(), 0.25).holes.size}" } catch e { "{e}" }
  expect message
    == "dot 2, which is pinned at ({between.point.x}, {between.point.y}), can't have a hole: "
      + "the machine only stops at multiples of 0.25"
}

test "a pin that doesn't fit where it is gets named first" {
  expect square([pin(5.37, 6), pin(0.99, 6)])
    .rounded_cutting_plan(tooling(), 1) fails PinDoesNotFit { index: 1, reason: :at_edge, .. }
}

test "the gap is kept between the rounded places, whether they're closer or further apart" {
  closer = square([free(3.6, 6), free(7.4, 6)], radius: 3.0)
  expect circles(closer.rounded_cutting_plan(tooling(), 1)) == [(4, 6, 1.5), (7, 6, 1.5)]
  further = square([free(4.4, 6), free(7.6, 6)], radius: 3.0)
  expect circles(further.rounded_cutting_plan(tooling(), 1)) == [(4, 6, 2), (8, 6, 2)]
}

test "the margin is kept from the rounded place" {
  expect circles(square([free(2.4, 6)]).rounded_cutting_plan(tooling(margin: 0.4), 1))
    == [(2, 6, 1.5)]
  expect circles(square([free(0.6, 6)]).rounded_cutting_plan(tooling(), 1)) == [(1, 6, 1)]
}

test "of two equal dots that round to one stop, the leftmost gets the hole" {
  dots = [free(6.2, 6), free(5.8, 6)]
  plan = square(dots).rounded_cutting_plan(tooling(), 1)
  expect plan.holes.map(hole => (hole.index, hole.share)) == [(1, 72)]
  expect plan.left_out == [LeftOut { index: 0, point: dots[0].point, share: 72, reason: :crowded }]
}

test "a dot whose stop is outside the mask or off the grid is at the edge" {
  picture = Picture.new(12, 12, List.filled(144, 1), List.filled_by(144, cell => cell != 130))
  dot = free(7, 7)
  increment: Cells = each(10, 12, 14, 14.01, Cells.units(Int.max_value()))
  plan = Drawing.new(picture, Settings.new(143), [dot]).rounded_cutting_plan(tooling(), increment)
  expect plan.left_out == [LeftOut { index: 0, point: dot.point, share: 143, reason: :at_edge }]
}

// This stops compiling if either call gains a way to fail.
test "a program that gives no increment has no more refusals to handle" {
  drills = tooling() catch e {
    match e {
      :no_drills | :bad_drill(_) | :bad_pin_drill(_) => panic("the drills are good")
      :negative_gap(_) | :negative_margin(_) => panic("the lengths are good")
    }
  }

  drawing = square([pin(0.5, 6)])
  outcome = {
    "{drawing.cutting_plan(drills).holes.size} holes"
  } catch e {
    match e.reason {
      :at_edge => "pin {e.index} is at the edge"
      :too_small | :crowded | :duplicate => "something else"
    }
  }

  expect outcome == "pin 0 is at the edge"
}

fn count_between_quarters(plan: Plan) -> Int {
  plan.holes.count(hole => hole.point.x.units % 25 != 0 or hole.point.y.units % 25 != 0)
}

test "the owner's panel is the same in hundredths, and has every hole on a stop in quarters" {
  drawing = owners_panel(Settings.new(14_000, radius: 3.1))
  plan = drawing.cutting_plan(owners_tooling())
  expect (plan.holes.size, plan.left_out.size, plan.open_area.to_fixed(4)) == (1336, 40, "0.2490")
  expect count_between_quarters(plan) == 1332
  expect drawing.rounded_cutting_plan(owners_tooling(), 0.01) == plan

  rounded = drawing.rounded_cutting_plan(owners_tooling(), 0.25)
  expect count_between_quarters(rounded) == 0
  expect rounded.left_out.all(dot => dot.reason is :at_edge)
  expect (rounded.holes.size, rounded.open_area.to_fixed(4)) == (1342, "0.2505")
}
