// Checks cutting plans that can be worked out by hand.

import json
import stipple {
  Cells, Dot, Drawing, LeftOut, Picture, PinDoesNotFit, Plan, Point, Reason, Settings, Tooling,
}
import ./helpers/drawings { free, gray, pin }
import ./helpers/panels { owners_panel, owners_tooling, tooling }
import ./helpers/scene { Scene }

fn strip(dots: [Dot]) -> Drawing {
  Drawing.new(gray(12, 4), Settings.new(16, radius: 2.0), dots)
}

fn radii(plan: Plan) -> List<Cells> { plan.holes.map(hole => hole.radius) }
fn reasons(plan: Plan) -> List<Reason> { plan.left_out.map(dot => dot.reason) }

test "holes grow in turn, as far as the gap and the margin let them" {
  drawing = strip([free(2), free(6), free(10)])
  plan = drawing.cutting_plan(tooling())
  expect plan.holes.map(hole => (hole.index, hole.point.x, hole.share, hole.radius, hole.wanted))
    == [(0, 2, 16, 2, 2), (1, 6, 16, 2, 2), (2, 10, 16, 2, 2)]
  expect plan.left_out.is_empty()
  expect radii(drawing.cutting_plan(tooling(gap: 0.5))) == [2, 1.5, 2]
  expect radii(drawing.cutting_plan(tooling(gap: 0.51))) == [1.5, 1.5, 1.5]
  expect radii(drawing.cutting_plan(tooling(margin: 0.5))) == [1.5, 1.5, 1.5]
}

test "a dot without room for the smallest drill is crowded, and a pin goes first" {
  plan = strip([free(2), free(6), free(10)]).cutting_plan(tooling(gap: 2.5))
  expect plan.holes.map(hole => (hole.index, hole.radius)) == [(0, 2), (2, 2)]
  expect plan.left_out == [LeftOut { index: 1, point: free(6).point, share: 16, reason: :crowded }]

  pinned = strip([free(2), pin(6), free(10)]).cutting_plan(tooling(gap: 2.5))
  expect pinned.holes.map(hole => (hole.index, hole.is_pinned, hole.radius)) == [(1, true, 2)]
  expect pinned.left_out.map(dot => (dot.index, dot.reason)) == [(0, :crowded), (2, :crowded)]
}

test "the larger share goes first" {
  picture = Scene.of(8, 4, (x, _) => if x < 4 { 1 } else { 2 }).picture()
  drawing = Drawing.new(picture, Settings.new(16, radius: 2.0), [free(2), free(6)])
  expect drawing.dots.map(dot => dot.share) == [16, 32]
  expect radii(drawing.cutting_plan(tooling(gap: 0.5))) == [1.5, 2]
  plan = drawing.cutting_plan(tooling(gap: 2.5))
  expect plan.holes.map(hole => (hole.index, hole.radius)) == [(1, 2)]
  expect plan.left_out.map(dot => (dot.index, dot.reason)) == [(0, :crowded)]
}

test "pins grow in their own order, whatever their shares and places" {
  expect radii(strip([pin(2), pin(6), pin(10)]).cutting_plan(tooling(gap: 0.5))) == [2, 1.5, 2]
  expect radii(strip([pin(6), pin(2), pin(10)]).cutting_plan(tooling(gap: 0.5))) == [2, 1.5, 1.5]
  expect radii(strip([pin(2), pin(6)]).cutting_plan(tooling(gap: 0.5))) == [2, 1.5]
}

test "with a drill of every size, two holes meet halfway, and the first gets the odd hundredth" {
  drawing = Drawing.new(gray(12, 12), Settings.new(72, radius: 9.0), [pin(7.51, 6), pin(4.5, 6)])
  drills = List.filled_by(400, index => Cells.units(index + 1))
  expect radii(drawing.cutting_plan(Tooling.new(drills, gap: 1, margin: 0))) == [1.01, 1]
}

fn lone_plan(dot: Dot, radius: F64) -> Plan {
  drawing = Drawing.new(gray(4, 4), Settings.new(16, radius), [dot])
  drawing.cutting_plan(Tooling.new([1.5, 1, 1], gap: 0, margin: 0))
}

test "a dot gets the nearest drill, unless it's free and too small" {
  expect radii(lone_plan(free(2), 1.25)) == [1]
  expect radii(lone_plan(free(2), 1.26)) == [1.5]
  expect radii(lone_plan(free(2), 0.51)) == [1]
  expect reasons(lone_plan(free(2), 0.5)) == [:too_small]
  expect radii(lone_plan(pin(2), 0.5)) == [1]
}

fn beside_a_missing_cell(dot: Dot) -> Drawing {
  picture = Picture.new(10, 10, List.filled(100, 1), List.filled_by(100, cell => cell != 66))
  Drawing.new(picture, Settings.new(99, radius: 2.0), [dot])
}

test "the margin is kept from the corner of a cell that's left out, until the mask changes" {
  var drawing = beside_a_missing_cell(free(4.5, 4))
  expect radii(drawing.cutting_plan(tooling(margin: 0.5))) == [2]
  expect radii(drawing.cutting_plan(tooling(margin: 0.51))) == [1.5]
  expect reasons(drawing.cutting_plan(tooling(margin: 1.51))) == [:at_edge]
  expect beside_a_missing_cell(pin(4.5, 4))
    .cutting_plan(tooling(margin: 1.51)) fails PinDoesNotFit { index: 0, reason: :at_edge, .. }

  drawing.set_picture(gray(10, 10))
  expect radii(drawing.cutting_plan(tooling(margin: 1.51))) == [2]
}

fn slats_plan(margin: Cells) -> Plan {
  picture = Picture.new(5, 4, List.filled(20, 1), List.filled_by(20, cell => cell % 5 % 2 == 0))
  drawing = Drawing.new(picture, Settings.new(4, radius: 0.5), [free(0.5), free(2.5), free(4.5)])
  drawing.cutting_plan(Tooling.new([0.25, 0.5], gap: 0, margin: margin))
}

test "the margin is kept from both sides of a slat that's one cell wide" {
  expect radii(slats_plan(margin: 0)) == [0.5, 0.5, 0.5]
  expect slats_plan(margin: 0).open_area.to_fixed(4) == "0.1963"
  expect radii(slats_plan(margin: each(0.01, 0.25))) == [0.25, 0.25, 0.25]
  expect reasons(slats_plan(margin: 0.26)) == [:at_edge, :at_edge, :at_edge]
}

test "the margin is kept from one cell that's left out of a large mask, to the hundredth" {
  mask = List.filled_by(1600, cell => cell != 15 * 40 + 23)
  picture = Picture.new(40, 40, List.filled(1600, 1), mask)
  drawing = Drawing.new(picture, Settings.new(1599, radius: 2.0), [free(20, 20)])
  expect radii(drawing.cutting_plan(tooling(margin: 3))) == [2]
  expect radii(drawing.cutting_plan(tooling(margin: 3.01))) == [1.5]
  expect radii(drawing.cutting_plan(tooling(margin: 4))) == [1]
  expect reasons(drawing.cutting_plan(tooling(margin: 4.01))) == [:at_edge]
}

test "pins get the pin drill, once in each place, or there's no plan" {
  drawing = strip([pin(2), pin(2), pin(6)])
  plan = drawing.cutting_plan(tooling(gap: 0.5, pin_drill: 1.75))
  expect plan.holes.map(hole => (hole.index, hole.radius, hole.wanted))
    == [(0, 1.75, 1.75), (2, 1.75, 1.75)]
  expect plan.left_out == [LeftOut { index: 1, point: pin(2).point, share: 0, reason: :duplicate }]
  expect drawing.cutting_plan(tooling(gap: 0.51, pin_drill: 1.75)) fails PinDoesNotFit {
    index: 2,
    point: Point { x: 6, y: 2 },
    reason: :crowded,
  }

  expect drawing.cutting_plan(tooling(pin_drill: 2.01)) fails PinDoesNotFit {
    index: 0,
    point: Point { x: 2, y: 2 },
    reason: :at_edge,
  }
}

test "a hole of the pin drill neither grows nor shrinks" {
  drill: Cells = each(0.25, 1.75)
  expect radii(strip([pin(2), free(10)]).cutting_plan(tooling(pin_drill: drill))) == [drill, 2]
}

test "a refusal names the pin by its index among all the dots, and says why" {
  dots = [free(10), pin(2), pin(3)]
  message = { "{strip(dots).cutting_plan(tooling()).holes.size}" } catch e { "{e}" }
  expect message == "dot 2, which is pinned at (3.00, 2.00), can't have a hole: it's crowded"
}

test "the largest lengths leave dots out, and nothing overflows" {
  most = Cells.units(Int.max_value())
  drawing = Drawing.new(gray(12, 4), Settings.new(16, radius: 1e290), [free(2), free(6)])
  expect radii(drawing.cutting_plan(Tooling.new([1, most], gap: most, margin: 0))) == [1]
  plan = drawing.cutting_plan(Tooling.new([each(1, most)], gap: most, margin: most))
  expect reasons(plan) == [:at_edge, :at_edge]
  expect strip([pin(2)]).cutting_plan(tooling(pin_drill: most)) fails PinDoesNotFit {
    reason: :at_edge,
    ..,
  }
}

fn counts(plan: Plan) -> List<(Cells, Int)> {
  plan.drills.map(drill => (drill.radius, drill.count))
}

fn areas(plan: Plan) -> Text {
  "{plan.open_area.to_fixed(4)} beside {plan.dot_area.to_fixed(4)}"
}

test "a plan counts the holes of each radius, and gives the open area beside the dots' own" {
  drawing = strip([free(2), free(6), free(10)])
  expect areas(drawing.cutting_plan(tooling())) == "0.7854 beside 0.7854"
  plan = drawing.cutting_plan(tooling(gap: 0.5))
  expect counts(plan) == [(1.5, 1), (2, 2)]
  expect areas(plan) == "0.6709 beside 0.7854"
}

test "the dots' own area counts what reaches beyond the grid" {
  drawing = Drawing.new(gray(4, 4), Settings.new(16, radius: 3.0), [free(2)])
  expect areas(drawing.cutting_plan(tooling())) == "0.7854 beside 1.7671"
}

test "a blank picture or an empty mask gives a plan with nothing in it" {
  (width, is_inside) = each((4, true), (4, false), (0, true))
  picture = Picture.new(width, 4, List.filled(width * 4, 0), List.filled(width * 4, is_inside))
  expect Drawing.new(picture, Settings.new(16)).cutting_plan(tooling())
    == Plan { holes: [], left_out: [], drills: [], open_area: 0.0, dot_area: 0.0 }
}

test "a plan is saved as JSON, and reads back" {
  plan = strip([pin(2), free(3)]).cutting_plan(tooling(margin: 0.5))
  expect json.encode(Plan { ..plan, open_area: 0.25, dot_area: 0.5 })
    == `{"holes":[{"index":0,"point":{"x":2.00,"y":2.00},"share":12,"is_pinned":true,`
      + `"radius":1.50,"wanted":1.50}],`
      + `"left_out":[{"index":1,"point":{"x":3.00,"y":2.00},"share":36,"reason":"crowded"}],`
      + `"drills":[{"radius":1.50,"count":1}],"open_area":0.25,"dot_area":0.5}`
  expect json.decode<Plan>(json.encode(plan)) == plan
}

test "the owner's panel can be cut with five drills and a pin drill" {
  drawing = owners_panel(Settings.new(14_000, radius: 3.1))
  expect drawing.dots.size == 1376

  before = (copy drawing.dots, drawing.rounds)
  plan = drawing.cutting_plan(owners_tooling())
  expect counts(plan) == [(1.5, 37), (2, 48), (2.5, 185), (3, 957), (3.5, 107), (4, 2)]
  expect reasons(plan) == List.filled(40, Reason.at_edge)
  expect areas(plan) == "0.2490 beside 0.2891"
  expect (drawing.dots, drawing.rounds) == before
}

test "a larger amount mends crowding and a smaller radius doesn't, as the README says" {
  set_time_limit(120s)
  (amount, radius, crowded) = each((4000, 1.66, 1317), (4000, 1.2, 1317), (8000, 2.35, 7))
  plan = owners_panel(Settings.new(amount, radius)).cutting_plan(owners_tooling())
  expect plan.left_out.count(dot => dot.reason is :crowded) == crowded
}
