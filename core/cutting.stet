// Decides which dots get a hole, and of which drill.

import json { Json }
import ./clearance { clearance }
import ./dot { Dot }
import ./picture { Picture }
import ./point { Cells, Point }
import ./sheet { Sheet }
import ./tooling { Tooling }

// Why a dot has no hole.
pub type Reason = too_small | at_edge | crowded | duplicate
pub Reason is Json

pub type Cut = hole(radius: Cells, wanted: Cells) | left_out(Reason)

// The index is the pin's place among all the drawing's dots. The reason is at_edge or crowded.
pub data PinDoesNotFit { index: Int, point: Point, reason: Reason }

pub PinDoesNotFit is Shown {
  fn text(self) -> Text {
    why = if @reason is :at_edge { "at the edge" } else { "crowded" }
    "dot {@index}, which is pinned at ({@point.x}, {@point.y}), can't have a hole: it's {why}"
  }
}

// Returns what becomes of each dot.
pub fn cuts(picture: Picture, dots: [Dot], tooling: Tooling) -> List<Cut> fails PinDoesNotFit {
  proved require every dot in dots { picture.contains(dot.point) }

  wants = dots.map(dot => tooling.wanted_by(dot))
  limits = List.filled_by(dots.size, index => {
    limit_of(picture, dots[index].point, wants[index], tooling.margin)
  })

  places = dots.map(dot => dot.point)
  var sheet = Sheet.new(picture.width, picture.height, places, tooling.gap.units)
  pins = drill_pins(edit sheet, dots, limits, tooling.pin_drill else tooling.drills[0])

  // A dot drops out at the first drill that it can't have, since there's never more room later.
  var turns = if tooling.pin_drill is none { pins + free_turns(dots) } else { free_turns(dots) }
  turns = take_turns(edit sheet, turns, limits, tooling.drills[0])
  give_head_starts(edit sheet, turns, limits, tooling.drills)
  for drill in tooling.drills[1..] { turns = take_turns(edit sheet, turns, limits, drill) }

  List.filled_by(dots.size, index => {
    wanted = wants[index] else return :left_out(:too_small)
    if sheet.radii[index] > 0 { return :hole(Cells.units(sheet.radii[index]), wanted) }
    if dots[index].is_pinned { return :left_out(:duplicate) }
    :left_out(if limits[index] < tooling.drills[0] { :at_edge } else { :crowded })
  })
}

// Returns the largest radius that keeps the margin and is no more than the dot wants. It's 0 or
// less if there's none.
fn limit_of(picture: Picture, point: Point, wanted: Cells?, margin: Cells) -> Cells {
  radius = wanted else return 0
  Cells.units(clearance(picture, point, radius.units.saturating_add(margin.units))) - margin
}

// Gives a hole to the first pin in each place, and returns those pins in order.
fn drill_pins(edit sheet: Sheet, dots: [Dot], limits: [Cells], drill: Cells) -> List<Int>
    fails PinDoesNotFit {
  var pins = List<Int>(), taken = Set<Point>()
  for index, dot in dots {
    point = dot.point
    if not dot.is_pinned or taken.has(point) { continue }
    if drill > limits[index] { fail PinDoesNotFit { index, point, reason: :at_edge } }
    if not sheet.drill(index, drill.units) { fail PinDoesNotFit { index, point, reason: :crowded } }
    taken.add(point)
    pins.push(index)
  }

  pins
}

// Lists the free dots from the largest share down. A tie goes to the leftmost, the topmost and then
// the first.
fn free_turns(dots: [Dot]) -> List<Int> {
  var turns = List.filled_by(dots.size, index => index)
  turns.retain(index => not dots[index].is_pinned)
  turns.sort_by(index => (-dots[index].share, dots[index].point.x, dots[index].point.y))
  turns
}

// Offers one drill to each dot in turn, and returns those that got it.
fn take_turns(edit sheet: Sheet, turns: [Int], limits: [Cells], drill: Cells) -> List<Int> {
  var drilled = List<Int>()
  for index in turns {
    if drill <= limits[index] and sheet.drill(index, drill.units) { drilled.push(index) }
  }

  drilled
}

// Saves time when there are many drills, and never changes the outcome. Holes that all have the
// smallest drill can't hinder each other until they're halfway there, so each skips to that drill.
fn give_head_starts(edit sheet: Sheet, turns: [Int], limits: [Cells], drills: [Cells]) {
  starts = turns.map(index => {
    // Another hole may grow as much as this one, so this needs room to grow twice as much.
    last = drills[1..].partition_point(drill => {
      drill <= limits[index] and not sheet.is_crowded(index, (drill * 2 - drills[0]).units)
    })

    drills[last]
  })

  for at, index in turns {
    if not sheet.drill(index, starts[at].units) { panic("two head starts can't meet") }
  }
}
