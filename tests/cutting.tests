// Checks cutting plans that can be worked out by hand.

import stipple {
  Cells, Dot, Drawing, LeftOut, Picture, PinDoesNotFit, Plan, Point, Settings, Tooling,
}
import ./scene { Scene }

fn tooling(gap: Cells = 0, margin: Cells = 0, pin_drill: Cells? = none) -> Tooling {
  Tooling.new([1, 1.5, 2], gap, margin, pin_drill)
}

fn free(x: Cells, y: Cells = 2) -> Dot { Dot { point: Point { x, y } } }
fn pin(x: Cells, y: Cells = 2) -> Dot { Dot.pinned(Point { x, y }) }

fn gray(width: Int, height: Int) -> Picture { Scene.of(width, height, (_, _) => 1).picture() }

fn strip(dots: [Dot]) -> Drawing {
  Drawing.new(gray(12, 4), Settings.new(16, radius: 2.0), dots)
}

fn radii(plan: Plan) -> List<Cells> { plan.holes.map(hole => hole.radius) }

test "holes grow in turn, as far as the gap and the margin let them" {
  drawing = strip([free(2), free(6), free(10)])
  plan = drawing.cutting_plan(tooling())
  expect plan.holes.map(hole => (hole.index, hole.point.x, hole.share, hole.radius, hole.wanted))
    == [(0, 2, 16, 2, 2), (1, 6, 16, 2, 2), (2, 10, 16, 2, 2)]
  expect plan.left_out.is_empty()
  expect radii(drawing.cutting_plan(tooling(gap: 0.5))) == [2, 1.5, 2]
  expect radii(drawing.cutting_plan(tooling(gap: 0.51))) == [1.5, 1.5, 1.5]
  expect radii(drawing.cutting_plan(tooling(margin: 0.5))) == [1.5, 1.5, 1.5]
}

test "a dot without room for the smallest drill is crowded, and a pin goes first" {
  plan = strip([free(2), free(6), free(10)]).cutting_plan(tooling(gap: 2.5))
  expect plan.holes.map(hole => (hole.index, hole.radius)) == [(0, 2), (2, 2)]
  expect plan.left_out == [LeftOut { index: 1, point: free(6).point, share: 16, reason: :crowded }]

  pinned = strip([free(2), pin(6), free(10)]).cutting_plan(tooling(gap: 2.5))
  expect pinned.holes.map(hole => (hole.index, hole.is_pinned, hole.radius)) == [(1, true, 2)]
  expect pinned.left_out.map(dot => (dot.index, dot.reason)) == [(0, :crowded), (2, :crowded)]
}

test "the larger share goes first" {
  picture = Scene.of(8, 4, (x, _) => if x < 4 { 1 } else { 2 }).picture()
  drawing = Drawing.new(picture, Settings.new(16, radius: 2.0), [free(2), free(6)])
  expect drawing.dots.map(dot => dot.share) == [16, 32]
  expect radii(drawing.cutting_plan(tooling(gap: 0.5))) == [1.5, 2]
  plan = drawing.cutting_plan(tooling(gap: 2.5))
  expect plan.holes.map(hole => (hole.index, hole.radius)) == [(1, 2)]
  expect plan.left_out.map(dot => (dot.index, dot.reason)) == [(0, :crowded)]
}

fn lone_plan(dot: Dot, radius: F64) -> Plan {
  drawing = Drawing.new(gray(4, 4), Settings.new(16, radius), [dot])
  drawing.cutting_plan(Tooling.new([1.5, 1, 1], gap: 0, margin: 0))
}

test "a dot gets the nearest drill, unless it's free and too small" {
  expect radii(lone_plan(free(2), 1.25)) == [1]
  expect radii(lone_plan(free(2), 1.26)) == [1.5]
  expect radii(lone_plan(free(2), 0.51)) == [1]
  expect lone_plan(free(2), 0.5).left_out.map(dot => dot.reason) == [:too_small]
  expect radii(lone_plan(pin(2), 0.5)) == [1]
}

fn beside_a_missing_cell(dot: Dot) -> Drawing {
  picture = Picture.new(10, 10, List.filled(100, 1), List.filled_by(100, cell => cell != 66))
  Drawing.new(picture, Settings.new(99, radius: 2.0), [dot])
}

test "the margin is kept from the corner of a cell that's left out, until the mask changes" {
  var drawing = beside_a_missing_cell(free(4.5, 4))
  expect radii(drawing.cutting_plan(tooling(margin: 0.5))) == [2]
  expect radii(drawing.cutting_plan(tooling(margin: 0.51))) == [1.5]
  expect drawing.cutting_plan(tooling(margin: 1.51)).left_out.map(dot => dot.reason) == [:at_edge]
  expect beside_a_missing_cell(pin(4.5, 4))
    .cutting_plan(tooling(margin: 1.51)) fails PinDoesNotFit { index: 0, reason: :at_edge, .. }

  drawing.set_picture(gray(10, 10))
  expect radii(drawing.cutting_plan(tooling(margin: 1.51))) == [2]
}

test "pins get the pin drill, once in each place, or there's no plan" {
  drawing = strip([pin(2), pin(2), pin(6)])
  plan = drawing.cutting_plan(tooling(gap: 0.5, pin_drill: 1.75))
  expect plan.holes.map(hole => (hole.index, hole.radius, hole.wanted))
    == [(0, 1.75, 1.75), (2, 1.75, 1.75)]
  expect plan.left_out == [LeftOut { index: 1, point: pin(2).point, share: 0, reason: :duplicate }]
  expect drawing.cutting_plan(tooling(gap: 0.51, pin_drill: 1.75)) fails PinDoesNotFit {
    index: 2,
    point: Point { x: 6, y: 2 },
    reason: :crowded,
  }

  expect drawing.cutting_plan(tooling(pin_drill: 2.01)) fails PinDoesNotFit {
    index: 0,
    point: Point { x: 2, y: 2 },
    reason: :at_edge,
  }
}

test "a hole of the pin drill neither grows nor shrinks" {
  drill: Cells = each(0.25, 1.75)
  expect radii(strip([pin(2), free(10)]).cutting_plan(tooling(pin_drill: drill))) == [drill, 2]
}

test "a refusal names the pin by its index among all the dots, and says why" {
  dots = [free(10), pin(2), pin(3)]
  message = { "{strip(dots).cutting_plan(tooling()).holes.size}" } catch e { "{e}" }
  expect message == "dot 2, which is pinned at (3.00, 2.00), can't have a hole: it's crowded"
}

test "the largest lengths leave dots out, and nothing overflows" {
  most = Cells.units(Int.max_value())
  drawing = Drawing.new(gray(12, 4), Settings.new(16, radius: 1e290), [free(2), free(6)])
  expect radii(drawing.cutting_plan(Tooling.new([1, most], gap: most, margin: 0))) == [1]
  plan = drawing.cutting_plan(Tooling.new([each(1, most)], gap: most, margin: most))
  expect plan.left_out.map(dot => dot.reason) == [:at_edge, :at_edge]
  expect strip([pin(2)]).cutting_plan(tooling(pin_drill: most)) fails PinDoesNotFit {
    reason: :at_edge,
    ..,
  }
}
