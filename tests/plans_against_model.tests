// Compares cutting plans with a plain model of the rules, which tries every hole and every cell.
// Its lengths are in hundredths of a cell.

import json
import math { pi }
import random { Rng }
import stipple {
  Cells, Dot, Drawing, PinBetweenStops, PinDoesNotFit, Plan, Point, Reason, Settings, Tooling,
}
import ./helpers/scene { Scene, random_settings }

data Order { drills: List<Int>, gap: Int, margin: Int, pin_drill: Int?, increment: Int? = none }

type Entry = hole(radius: Int, wanted: Int) | left_out(Reason)
type Answer = planned(List<Entry>) | refused(pin: Int, reason: Reason) | between_stops(pin: Int)

fn Order.smallest(self) -> Int { @drills.min() else panic("there is a drill") }

fn Order.wanted(self, dot: Dot) -> Int? {
  if dot.is_pinned and @pin_drill is not none { return @pin_drill }

  // No drill here is anywhere near 1000 cells.
  radius = Cells.from_float(min(dot.radius, 1000.0), :half_up) else panic("that fits")
  if not dot.is_pinned and 2 * radius.units <= @smallest() { return none }
  @drills.min_by(drill => ((drill - radius.units).abs(), drill))
}

fn Order.place(self, dot: Dot) -> Point {
  increment = @increment else return dot.point
  Point { x: nearest_multiple(dot.point.x, increment), y: nearest_multiple(dot.point.y, increment) }
}

// Counts up from 0 for as long as the next multiple is no further away.
fn nearest_multiple(at: Cells, increment: Int) -> Cells {
  var multiple = 0
  while (multiple + increment - at.units).abs() <= (multiple - at.units).abs() {
    multiple += increment
  }

  Cells.units(multiple)
}

fn is_inside(scene: Scene, point: Point, reach: Int) -> Bool {
  (x, y) = (point.x.units, point.y.units)
  [x, y, 100 * scene.width - x, 100 * scene.height - y].all(room => room >= reach)
    and every cell, is_open in scene.mask {
      (left, top) = (100 * (cell % scene.width), 100 * (cell / scene.width))
      is_open
        or (x.clamp(left, left + 100) - x).pow(2) + (y.clamp(top, top + 100) - y).pow(2)
          >= reach * reach
    }
}

fn are_apart(a: Point, b: Point, least: Int) -> Bool {
  (a.x - b.x).units.pow(2) + (a.y - b.y).units.pow(2) >= least * least
}

fn Order.misfit(
  self,
  scene: Scene,
  dots: [Dot],
  entries: [Entry],
  index: Int,
  radius: Int,
) -> Reason? {
  place = @place(dots[index])
  if not is_inside(scene, place, radius + @margin) { return :at_edge }
  for other, entry in entries {
    if other == index { continue }
    :hole(size, _) = entry else continue
    if not are_apart(place, @place(dots[other]), radius + @gap + size) { return :crowded }
  }

  none
}

fn Order.plain_answer(self, scene: Scene, dots: [Dot]) -> Answer {
  if dots.find_where(dot => dot.is_pinned and @place(dot) != dot.point) is some(pin) {
    unrounded = Order { ..self, increment: none }.plain_answer(scene, dots)
    return if unrounded is :refused(_, _) { unrounded } else { :between_stops(pin) }
  }

  turns = List.filled_by(dots.size, index => index).sorted_by(index => {
    Dot { point, is_pinned, share, .. } = dots[index]
    if is_pinned { (0, 0, 0, 0, index) } else { (1, -share, point.x.units, point.y.units, index) }
  })

  var entries = List.filled(dots.size, Entry.left_out(:too_small))
  for index in turns {
    dot = dots[index]
    wanted = @wanted(dot) else continue
    radius = if dot.is_pinned { @pin_drill else @smallest() } else { @smallest() }
    if dot.is_pinned and dots[..index].any(other => other.is_pinned and other.point == dot.point) {
      entries[index] = :left_out(:duplicate)
    } else if @misfit(scene, dots, entries, index, radius) is some(reason) {
      if dot.is_pinned { return :refused(index, reason) }
      entries[index] = :left_out(reason)
    } else {
      entries[index] = :hole(radius, wanted)
    }
  }

  for drill in @drills.filter(drill => drill > @smallest()).sorted() {
    for index in turns {
      :hole(_, wanted) = entries[index] else continue
      if dots[index].is_pinned and @pin_drill is not none { continue }
      if wanted >= drill and @misfit(scene, dots, entries, index, drill) is none {
        entries[index] = :hole(drill, wanted)
      }
    }
  }

  :planned(entries)
}

// Expects the rules that must hold, whatever the model says.
fn Order.expect_cuttable(self, scene: Scene, dots: [Dot], plan: Plan) {
  for at, hole in plan.holes {
    expect is_inside(scene, hole.point, hole.radius.units + @margin)
    if @increment is some(increment) {
      expect hole.point.x.units % increment == 0 and hole.point.y.units % increment == 0
    }

    for other in plan.holes[..at] {
      expect are_apart(hole.point, other.point, (hole.radius + other.radius).units + @gap)
    }
  }

  for dot in dots {
    expect not dot.is_pinned or plan.holes.any(hole => hole.point == dot.point)
  }

  expect plan.holes.sum(hole => hole.share) + plan.left_out.sum(dot => dot.share)
    == scene.picture().total()
}

fn expect_totals(scene: Scene, dots: [Dot], plan: Plan) {
  radii = plan.holes.map(hole => hole.radius)
  expect plan.drills.map(drill => (drill.radius, drill.count))
    == Set.of(radii).keys().sorted().map(radius => (radius, radii.count(other => other == radius)))

  cells = F64(scene.mask.count(is_open => is_open))
  var open_area = 0.0, dot_area = 0.0
  for radius in radii { open_area += pi * F64(radius).powi(2) / cells }
  for dot in dots { dot_area += pi * dot.radius.powi(2) / cells }
  for (found, due) in [(plan.open_area, open_area), (plan.dot_area, dot_area)] {
    expect found == due or (found / due - 1.0).abs() < 1e-12
  }
}

fn Order.plan(self, drawing: Drawing) -> Plan {
  drills = @drills.map(drill => Cells.units(drill))
  pin_drill = @pin_drill.map(drill => Cells.units(drill))
  tooling = Tooling.new(drills, Cells.units(@gap), Cells.units(@margin), pin_drill)
  increment = @increment else return drawing.cutting_plan(tooling)
  drawing.rounded_cutting_plan(tooling, Cells.units(increment))
}

fn Order.expect_plain_plan(self, scene: Scene, drawing: Drawing) {
  dots = drawing.dots
  answer = @plain_answer(scene, dots)
  plan = @plan(drawing) catch refusal {
    match refusal {
      PinDoesNotFit(e) =>
        expect answer == :refused(e.index, e.reason) and e.point == dots[e.index].point
      PinBetweenStops(e) =>
        expect answer == :between_stops(e.index) and e.point == dots[e.index].point
      else => fail refusal
    }

    return
  }

  var listed = List<(Int, Int, Entry)>()
  for hole in plan.holes {
    expect hole.is_pinned == dots[hole.index].is_pinned and hole.point == @place(dots[hole.index])
    listed.push((hole.index, hole.share, :hole(hole.radius.units, hole.wanted.units)))
  }

  for dot in plan.left_out {
    expect dot.point == dots[dot.index].point
    listed.push((dot.index, dot.share, :left_out(dot.reason)))
  }

  expect plan.holes.is_sorted_by(hole => hole.index)
    and plan.left_out.is_sorted_by(dot => dot.index)
  listed.sort_by(item => item.0)
  expect listed.map(item => (item.0, item.1))
    == List.filled_by(dots.size, index => (index, dots[index].share))
  expect answer == :planned(listed.map(item => item.2))

  @expect_cuttable(scene, dots, plan)
  expect_totals(scene, dots, plan)
  expect json.decode<Plan>(json.encode(plan)) == plan
}

// Lengths in steps of a quarter cell make ties and exact fits common.
fn Order.random(edit rng: Rng) -> Order {
  step = [1, 25][rng.below(2)]
  most = [50, 100, 300][rng.below(3)] / step
  Order {
    drills: List.filled_by(rng.between(1, [7, 60][rng.below(2)]), _ => step * rng.between(1, most)),
    gap: step * rng.below([1, most][rng.below(2)]),
    margin: step * rng.below([1, most][rng.below(2)]),
    pin_drill: if rng.chance(0.5) { step * rng.between(1, most) } else { none },
  }
}

// Compares the plans with no increment, with a round one, and with any at all.
fn Order.expect_plain_plans(self, scene: Scene, drawing: Drawing, edit rng: Rng) {
  @expect_plain_plan(scene, drawing)
  for increment in [
    [1, 10, 25, 50, 100, 200][rng.below(6)],
    rng.between(1, [40, 400, 4000][rng.below(3)]),
  ] {
    Order { ..self, increment }.expect_plain_plan(scene, drawing)
  }
}

test "any drawing's plan is the plain model's, settled or not" (seed: u32) {
  var rng = random.new(seed)
  scene = Scene.random(edit rng)
  var drawing = Drawing.new(scene.picture(), random_settings(edit rng), scene.random_dots(edit rng))
  for max_rounds in [0, 1, 500] {
    _ = drawing.settle(max_rounds)
    Order.random(edit rng).expect_plain_plans(scene, drawing, edit rng)
  }
}

test "so is the plan for dots that compete for room, with equal shares and stacked pins" (
  seed: u32,
) {
  var rng = random.new(seed)
  darkest = [1, 5][rng.below(2)]
  var scene = Scene.of(18, 14, (_, _) => rng.between(1, darkest))
  for _ in 0..rng.below(4) { scene.mask[rng.below(scene.mask.size)] = false }

  var dots = List<Dot>()
  for _ in 0..rng.between(2, 40) {
    point = Point { x: Cells(2 * rng.between(1, 8)), y: Cells(2 * rng.between(1, 6)) }
    dots.push(Dot { point, is_pinned: scene.covers(point) and rng.chance(0.15) })
    if rng.chance(0.1) { dots.push(dots[rng.below(dots.size)]) }
  }

  var drawing = Drawing.new(scene.picture(), Settings.new(8, radius: 0.5 + rng.float()), dots)
  for _ in 0..3 {
    Order.random(edit rng).expect_plain_plans(scene, drawing, edit rng)
    _ = drawing.step()
  }
}
