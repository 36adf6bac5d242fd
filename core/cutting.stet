// Decides which dots get a hole, and of which drill.

part cutting_proof

import json { Json }
import ./band { Band }
import ./clearance { largest_hole, stays_inside }
import ./dot { Dot }
import ./mask { Mask }
import ./point { Cells, Point }
import ./sheet { Sheet, are_apart }
import ./tooling { Tooling }

// Why a dot has no hole.
pub type Reason = too_small | at_edge | crowded | duplicate
pub Reason is Json

pub type Cut = hole(radius: Cells, wanted: Cells) | left_out(Reason)

// The index is the pin's place among all the drawing's dots. The reason is at_edge or crowded.
pub data PinDoesNotFit { index: Int, point: Point, reason: Reason }

pub PinDoesNotFit is Shown {
  fn text(self) -> Text {
    why = if @reason is :at_edge { "at the edge" } else { "crowded" }
    "dot {@index}, which is pinned at ({@point.x}, {@point.y}), can't have a hole: it's {why}"
  }
}

// Returns what becomes of each dot. Its place is where its hole would go, or none off the grid.
pub fn cuts(mask: Mask, dots: [Dot], places: [Point?], tooling: Tooling) -> List<Cut>
    fails PinDoesNotFit {
  proved require every dot in dots { mask.contains(dot.point) }
  proved require are_places(mask, dots, places)
  claim succeeds == pins_fit(mask, dots, tooling)
  claim if succeeds { result.size == dots.size }
  claim if succeeds {
    every index in 0..result.size { is_fair(mask, dots, places, tooling, result, index) }
  }

  wants = dots.map(dot => tooling.wanted_by(dot))
  all_rows = Band.of(mask, 0, mask.height)
  limits = List.filled_by(dots.size, index => {
    limit_of(mask, all_rows, places[index], wants[index], tooling.margin)
  })

  proof first_pins_decide(mask, dots, places, tooling, wants, limits)

  // A dot without a place has a limit of 0, so its own point only fills its slot in the sheet.
  points = List.filled_by(dots.size, index => places[index] else dots[index].point)
  var sheet = Sheet.new(mask.width, mask.height, points, tooling.gap.units, usual_radius(limits))
  pins = drill_pins(edit sheet, dots, limits, tooling.pin_drill else tooling.drills[0])

  turns = if tooling.pin_drill is none { pins + free_turns(dots) } else { free_turns(dots) }
  drill_in_turn(edit sheet, turns, limits, tooling.drills)

  all = List.filled_by(dots.size, index => {
    cut_of(dots[index], wants[index], limits[index], sheet.radii[index], tooling)
  })

  prove is_finished(sheet, dots, places, tooling, limits)
  prove every index in 0..dots.size { is_fair(mask, dots, places, tooling, all, index) } by {
    finished_is_fair(mask, dots, places, tooling, wants, limits, sheet, all, index)
  }

  all
}

// Reads off what became of a dot from the radius that it's left with, which is 0 if it has no hole.
fn cut_of(dot: Dot, want: Cells?, limit: Cells, radius: Int, tooling: Tooling) -> Cut {
  wanted = want else return :left_out(:too_small)
  if radius > 0 { return :hole(Cells.units(radius), wanted) }
  if dot.is_pinned { return :left_out(:duplicate) }
  :left_out(if limit < tooling.drills[0] { :at_edge } else { :crowded })
}

// Returns the largest radius that keeps the margin and is no more than the dot wants. It's 0 or
// less if there's none.
fn limit_of(mask: Mask, all_rows: Band, place: Point?, wanted: Cells?, margin: Cells) -> Cells {
  proved require all_rows.is_all_of(mask)
  proved require if place is some(point) { point.row() < mask.height }
  proved require margin >= 0 and (wanted else 0) >= 0
  claim result <= (wanted else 0)
  claim every radius in 1..(wanted else 0).units + 1 {
    fits_mask(mask, place, radius + margin.units) == (radius <= result.units)
  }

  radius = wanted else return 0
  point = place else return 0
  Cells.units(largest_hole(mask, all_rows, point, margin.units, radius.units))
}

// Returns the radius, in hundredths, of a hole with the mean area that these limits allow.
fn usual_radius(limits: [Cells]) -> Size {
  if limits.is_empty() { return 0 }
  Int(limits.sum(limit => i128(max(limit.units, 0).pow(2))) / limits.size).isqrt()
}

// Gives a hole to the first pin in each place, and returns those pins in order.
fn drill_pins(edit sheet: Sheet, dots: [Dot], limits: [Cells], drill: Cells) -> List<Int>
    fails PinDoesNotFit {
  proved require drill > 0 and limits.size == dots.size and sheet.places.size == dots.size
  proved require every index, dot in dots { not dot.is_pinned or sheet.places[index] == dot.point }
  proved require every radius in sheet.radii { radius == 0 }
  claim sheet.gap == old sheet.gap and sheet.places == old sheet.places
  claim succeeds == first_pins_fit(dots, limits, drill, sheet.gap, dots.size)
  claim if succeeds { has_pin_holes(sheet, dots, drill, dots.size) }
  claim if succeeds {
    every index in result { is_first_pin(dots, index) }
  }

  var pins = List<Int>(), taken = Set<Point>()
  for index, dot in dots {
    invariant first_pins_fit(dots, limits, drill, sheet.gap, index)
    invariant has_pin_holes(sheet, dots, drill, index)
    invariant every place: Point {
      taken.has(place) == any at in 0..index { dots[at].is_pinned and dots[at].point == place }
    }

    point = dot.point
    prove is_first_pin(dots, index) == (dot.is_pinned and not taken.has(point))
    if not dot.is_pinned or taken.has(point) { continue }
    if drill > limits[index] { fail PinDoesNotFit { index, point, reason: :at_edge } }
    if not sheet.drill(index, drill.units) { fail PinDoesNotFit { index, point, reason: :crowded } }
    taken.add(point)
    pins.push(index)
  }

  pins
}

// Lists the free dots from the largest share down. A tie goes to the leftmost, the topmost and then
// the first.
fn free_turns(dots: [Dot]) -> List<Int> {
  claim every index in result { 0 <= index < dots.size and not dots[index].is_pinned }
  claim every index, dot in dots { dot.is_pinned or result.has(index) }

  var turns = List.filled_by(dots.size, index => index)
  turns.retain(index => not dots[index].is_pinned)
  turns.sort_by(index => (-dots[index].share, dots[index].point.x, dots[index].point.y))
  turns
}

// Offers each drill to each dot in turn, from small to large. A dot drops out at the first drill
// that it can't have, since there's never more room later.
fn drill_in_turn(edit sheet: Sheet, turns: [Int], limits: [Cells], drills: [Cells]) {
  proved require drills.size > 0 and every drill in drills { drill >= drills[0] > 0 }
  proved require can_take_turns(sheet, turns, limits)
  claim only_grew(old sheet, sheet, turns, limits, drills)
  claim every index in turns { had_offer(sheet, index, limits, drills[0]) }

  var growing = take_turns(edit sheet, turns, limits, drills[0])
  spec started = sheet
  give_head_starts(edit sheet, growing, limits, drills)
  for drill in drills[1..] {
    invariant every index in growing { turns.has(index) }

    growing = take_turns(edit sheet, growing, limits, drill)
  }

  prove every index in turns { had_offer(sheet, index, limits, drills[0]) } by {
    offer_stands(started, sheet, index, limits, drills[0])
  }
}

// Offers one drill to each dot in turn, and returns those that got it.
fn take_turns(edit sheet: Sheet, turns: [Int], limits: [Cells], drill: Cells) -> List<Int> {
  proved require drill > 0 and can_take_turns(sheet, turns, limits)
  claim only_grew(old sheet, sheet, turns, limits, [drill])
  claim every index in turns { had_offer(sheet, index, limits, drill) }
  claim every index in result { turns.has(index) and drill <= limits[index] }

  var drilled = List<Int>()
  for at, index in turns {
    spec before = sheet
    if drill <= limits[index] and sheet.drill(index, drill.units) { drilled.push(index) }
    prove every done in turns[..at] { had_offer(sheet, done, limits, drill) } by {
      offer_stands(before, sheet, done, limits, drill)
    }
  }

  drilled
}

// Saves time when there are many drills, and never changes the outcome. Holes that all have the
// smallest drill can't hinder each other until they're halfway there, so each skips to that drill.
fn give_head_starts(edit sheet: Sheet, turns: [Int], limits: [Cells], drills: [Cells]) {
  proved require drills.size > 0 and can_take_turns(sheet, turns, limits)
  proved require every index in turns { drills[0] <= limits[index] }
  claim only_grew(old sheet, sheet, turns, limits, drills)

  starts = turns.map(index => {
    // Another hole may grow as much as this one, so this needs room to grow twice as much.
    last = drills[1..].partition_point(drill => {
      drill <= limits[index] and not sheet.is_crowded(index, (drill * 2 - drills[0]).units)
    })

    drills[last]
  })

  for at, index in turns {
    if not sheet.drill(index, starts[at].units) { panic("two head starts can't meet") }
  }
}
