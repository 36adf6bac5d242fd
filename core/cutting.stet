// Decides which dots get a hole, and of which drill.

part cutting_proof

import json { Json }
import ./band { Band }
import ./clearance { stays_inside }
import ./dot { Dot }
import ./mask { Mask }
import ./point { Cells, Point }
import ./prospect { Prospect, fits_mask, usual_radius }
import ./sheet { Disc, Sheet, are_apart }
import ./stops { Increment, hole_place }
import ./tooling { Tooling }

// Why a dot has no hole.
pub type Reason = too_small | at_edge | crowded | duplicate
pub Reason is Json

pub type Cut = hole(place: Point, radius: Cells, wanted: Cells) | left_out(Reason)

// The index is the pin's place among all the drawing's dots. The reason is at_edge or crowded.
pub data PinDoesNotFit { index: Int, point: Point, reason: Reason }

pub PinDoesNotFit is Shown {
  fn text(self) -> Text {
    why = if @reason is :at_edge { "at the edge" } else { "crowded" }
    "dot {@index}, which is pinned at ({@point.x}, {@point.y}), can't have a hole: it's {why}"
  }
}

// A turn carries its dot's prospect. Turns jump around the dots, so looking it up would be slow.
data Turn { index: Int, prospect: Prospect }

// Returns what becomes of each dot.
pub fn cuts(mask: Mask, dots: [Dot], tooling: Tooling, increment: Increment) -> List<Cut>
    fails PinDoesNotFit {
  proved require every dot in dots { mask.contains(dot.point) }
  claim succeeds == pins_fit(mask, dots, tooling)
  claim if succeeds { result.size == dots.size }
  claim if succeeds {
    every index in 0..result.size { is_fair(mask, dots, tooling, increment, result, index) }
  }

  all_rows = Band.of(mask, 0, mask.height)
  prospects = dots.map(dot => Prospect.of(mask, all_rows, dot, tooling, increment))
  proof first_pins_decide(mask, dots, tooling, increment, prospects)

  var sheet =
    Sheet.new(mask.width, mask.height, dots.size, tooling.gap.units, usual_radius(prospects))
  pins = drill_pins(edit sheet, dots, prospects, tooling.first_drill(is_pinned: true))
  free = free_in_order(dots, prospects)
  order = if tooling.pin_drill is none { pins + free } else { free }
  turns = order.map(index => Turn { index, prospect: prospects[index] })
  drill_in_turn(edit sheet, turns, tooling.drills)

  all = List.filled_by(
    dots.size,
    index => cut_of(dots[index], prospects[index], sheet.holes[index]),
  )
  prove is_finished(sheet, dots, tooling, prospects)
  prove every index in 0..dots.size { is_fair(mask, dots, tooling, increment, all, index) } by {
    finished_is_fair(mask, dots, tooling, increment, prospects, sheet, all, index)
  }

  all
}

// Reads off what became of a dot from the hole that it's left with.
fn cut_of(dot: Dot, prospect: Prospect, hole: Disc?) -> Cut {
  match prospect {
    :too_small => :left_out(:too_small)
    :at_edge => :left_out(:at_edge)
    :fits(place, wanted, _) if hole is some(disc) => :hole(place, Cells.units(disc.radius), wanted)
    :fits(_, _, _) => :left_out(if dot.is_pinned { :duplicate } else { :crowded })
  }
}

// Gives a hole to the first pin in each place, and returns those pins in order.
fn drill_pins(edit sheet: Sheet, dots: [Dot], prospects: [Prospect], drill: Cells) -> List<Int>
    fails PinDoesNotFit {
  proved require drill > 0 and prospects.size == dots.size and is_as_allowed(sheet, prospects)
  proved require pins_are_in_place(dots, prospects) and every hole in sheet.holes { hole is none }
  claim sheet.keeps_holes_of(old sheet)
  claim succeeds == first_pins_fit(dots, prospects, drill, sheet.gap, dots.size)
  claim if succeeds { has_pin_holes(sheet, dots, drill, dots.size) }
  claim if succeeds {
    every index in result { is_first_pin(dots, index) }
  }

  var pins = List<Int>(), taken = Set<Point>()
  for index, dot in dots {
    invariant first_pins_fit(dots, prospects, drill, sheet.gap, index)
    invariant has_pin_holes(sheet, dots, drill, index)
    invariant every place: Point {
      taken.has(place) == any at in 0..index { dots[at].is_pinned and dots[at].point == place }
    }

    point = dot.point
    prove is_first_pin(dots, index) == (dot.is_pinned and not taken.has(point))
    if not dot.is_pinned or taken.has(point) { continue }
    hole = prospects[index].hole_of(drill)
      else fail PinDoesNotFit { index, point, reason: :at_edge }
    if not sheet.drill(index, hole) { fail PinDoesNotFit { index, point, reason: :crowded } }
    taken.add(point)
    pins.push(index)
  }

  pins
}

// Lists the free dots that fit, from the largest share down. A tie goes to the leftmost, the
// topmost and then the first.
fn free_in_order(dots: [Dot], prospects: [Prospect]) -> List<Int> {
  proved require prospects.size == dots.size
  claim every index in result { 0 <= index < dots.size and not dots[index].is_pinned }
  claim every index, dot in dots {
    if not dot.is_pinned and prospects[index] is :fits(_, _, _) { result.has(index) }
  }

  var order = List.filled_by(dots.size, index => index)
  order.retain(index => not dots[index].is_pinned and prospects[index] is :fits(_, _, _))
  order.sort_by(index => (-dots[index].share, dots[index].point.x, dots[index].point.y))
  order
}

// Gives each dot in turn the smallest drill if it has room, and then lets those holes grow.
fn drill_in_turn(edit sheet: Sheet, turns: [Turn], drills: [Cells]) {
  proved require drills.size > 0 and every drill in drills { drill >= drills[0] > 0 }
  proved require every turn in turns { turn.is_on(sheet) }
  claim only_grew(old sheet, sheet, turns, drills)
  claim every turn in turns { had_offer(sheet, turn, drills[0]) }

  drilled = start_holes(edit sheet, turns, drills[0])
  grow_holes(edit sheet, drilled, drills)
}

// Offers one drill to each dot in turn, and returns those that got it.
fn start_holes(edit sheet: Sheet, turns: [Turn], drill: Cells) -> List<Turn> {
  proved require drill > 0 and every turn in turns { turn.is_on(sheet) }
  claim only_grew(old sheet, sheet, turns, [drill])
  claim every turn in turns { had_offer(sheet, turn, drill) }
  claim every turn in result { turns.has(turn) }

  var drilled = List<Turn>()
  for at, turn in turns {
    spec before = sheet
    if offer(edit sheet, turn, drill) { drilled.push(turn) }
    prove every done in turns[..at] { had_offer(sheet, done, drill) } by {
      offer_stands(before, sheet, done, drill)
    }
  }

  drilled
}

// Offers each larger drill to each hole in turn, from small to large. A hole drops out at the first
// drill that it can't have, since there's never more room later.
fn grow_holes(edit sheet: Sheet, turns: [Turn], drills: [Cells]) {
  proved require drills.size > 0 and every drill in drills { drill > 0 }
  proved require every turn in turns { turn.is_on(sheet) }
  claim only_grew(old sheet, sheet, turns, drills)

  starts = turns.map(turn => head_start(sheet, turn, drills))
  for at, turn in turns {
    if not offer(edit sheet, turn, starts[at]) { panic("two head starts can't meet") }
  }

  var growing = List.filled_by(turns.size, at => at)
  for drill in drills[1..] {
    growing.retain(at => drill <= starts[at] or offer(edit sheet, turns[at], drill))
  }
}

// Saves time when there are many drills, and never changes the outcome. Holes that all have the
// smallest drill can't hinder each other until they're halfway there, so each skips to that drill.
fn head_start(sheet: Sheet, turn: Turn, drills: [Cells]) -> Cells {
  proved require drills.size > 0 and turn.is_on(sheet)
  claim drills.has(result)

  // Another hole may grow as much as this one, so this needs room to grow twice as much.
  last = drills[1..].partition_point(drill => {
    hole = turn.prospect.hole_of(drill) else return false
    not sheet.is_crowded(turn.index, Disc { ..hole, radius: (drill * 2 - drills[0]).units })
  })

  drills[last]
}

// Gives a dot this drill if it can have it, and says whether it could.
fn offer(edit sheet: Sheet, turn: Turn, drill: Cells) -> Bool {
  proved require drill > 0 and turn.is_on(sheet)
  claim only_grew(old sheet, sheet, [turn], [drill]) and had_offer(sheet, turn, drill)

  turn.prospect.hole_of(drill) is some(hole) and sheet.drill(turn.index, hole)
}
