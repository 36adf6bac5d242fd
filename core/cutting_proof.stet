// What has to be true of each dot's cut, and the steps on the way there. Only proofs use this.

part of cutting

// The radius of the hole that a pin starts with.
pub spec fn pin_radius(tooling: Tooling) -> Int { (tooling.pin_drill else tooling.drills[0]).units }

// Says that every pin's first hole keeps the margin, and the gap to the pins in other places.
pub spec fn pins_fit(mask: Mask, dots: [Dot], tooling: Tooling) -> Bool {
  every pin in dots {
    if pin.is_pinned {
      stays_inside(mask, pin.point, pin_radius(tooling) + tooling.margin.units)
        and every other in dots {
          if other.is_pinned and other.point != pin.point {
            are_apart(pin.point, other.point, 2 * pin_radius(tooling) + tooling.gap.units)
          }
        }
    }
  }
}

pub spec fn is_first_pin(dots: [Dot], index: Int) -> Bool {
  0 <= index < dots.size and dots[index].is_pinned and every at in 0..index {
    not dots[at].is_pinned or dots[at].point != dots[index].point
  }
}

// Says that a dot's hole can be cut, or that the reason why it has none is true.
pub spec fn is_fair(
  mask: Mask,
  dots: [Dot],
  tooling: Tooling,
  increment: Increment,
  cuts: [Cut],
  index: Int,
) -> Bool {
  if not (0 <= index < dots.size and cuts.size == dots.size) { return false }

  (dot, smallest) = (dots[index], tooling.drills[0].units)
  place = hole_place(mask, dot, increment)
  match cuts[index] {
    :hole(center, radius, wanted) => place == center
      and tooling.offers(radius, dot.is_pinned)
      and radius <= wanted
      and stays_inside(mask, center, radius.units + tooling.margin.units)
      and keeps_gap(center, tooling, cuts, index, radius.units)
    :left_out(:too_small) => not dot.is_pinned
    :left_out(:duplicate) => dot.is_pinned and not is_first_pin(dots, index)
    :left_out(:at_edge) =>
      not dot.is_pinned and not fits_mask(mask, place, smallest + tooling.margin.units)
    :left_out(:crowded) => not dot.is_pinned
      and place is some(center)
      and stays_inside(mask, center, smallest + tooling.margin.units)
      and not keeps_gap(center, tooling, cuts, index, smallest)
  }
}

pub spec fn keeps_gap(
  center: Point,
  tooling: Tooling,
  cuts: [Cut],
  index: Int,
  radius: Int,
) -> Bool {
  every other, cut in cuts {
    if other != index and cut is :hole(place, size, _) {
      are_apart(center, place, radius + tooling.gap.units + size.units)
    }
  }
}

// Each pin is the first in its place, or comes after one that is.
pub proof fn has_first_pin(dots: [Dot], index: Int) {
  require 0 <= index < dots.size, dots[index].is_pinned
  claim any first in 0..index + 1 {
    is_first_pin(dots, first) and dots[first].point == dots[index].point
  }

  decreases index

  if dots[..index].find_where(dot => dot.is_pinned and dot.point == dots[index].point) is some(at) {
    has_first_pin(dots, at)
  }
}

spec fn are_true(
  mask: Mask,
  dots: [Dot],
  tooling: Tooling,
  increment: Increment,
  prospects: [Prospect],
) -> Bool {
  prospects.size == dots.size and every index, prospect in prospects {
    prospect.is_true_to(mask, dots[index], tooling, increment)
  }
}

spec fn pins_are_in_place(dots: [Dot], prospects: [Prospect]) -> Bool {
  prospects.size == dots.size and every index, dot in dots {
    if dot.is_pinned and prospects[index] is :fits(place, _, _) { place == dot.point }
  }
}

// Says that among the first count dots, the first pins in each place can all have this drill.
spec fn first_pins_fit(
  dots: [Dot],
  prospects: [Prospect],
  drill: Cells,
  gap: Int,
  count: Int,
) -> Bool {
  count <= prospects.size and every index in 0..count {
    if is_first_pin(dots, index) {
      prospects[index].hole_of(drill) is not none and every other in 0..index {
        if is_first_pin(dots, other) {
          are_apart(dots[index].point, dots[other].point, 2 * drill.units + gap)
        }
      }
    }
  }
}

// Says that those pins have it, and that there are no other holes.
spec fn has_pin_holes(sheet: Sheet, dots: [Dot], drill: Cells, count: Int) -> Bool {
  every index, hole in sheet.holes {
    if index < count and is_first_pin(dots, index) {
      hole is some(disc) and disc.center == dots[index].point and disc.radius == drill.units
    } else {
      hole is none
    }
  }
}

// Says that each dot's place is on the sheet, and that any hole is one that its dot is allowed.
spec fn is_as_allowed(sheet: Sheet, prospects: [Prospect]) -> Bool {
  prospects.size == sheet.holes.size and every index, prospect in prospects {
    Turn { index, prospect }.is_on(sheet)
      and if sheet.holes[index] is some(hole) { prospect.allows(hole) }
  }
}

spec fn Turn.is_on(self, sheet: Sheet) -> Bool {
  0 <= @index < sheet.holes.size and if @prospect is :fits(place, _, _) { sheet.has_place(place) }
}

// Says that only dots with a turn have changed, each to a larger drill that it's allowed.
spec fn only_grew(before: Sheet, after: Sheet, turns: [Turn], drills: [Cells]) -> Bool {
  after.keeps_holes_of(before) and every index, hole in after.holes {
    hole == before.holes[index]
      or (hole is some(disc)
        and drills.has(Cells.units(disc.radius))
        and any turn in turns { turn.index == index and turn.prospect.allows(disc) })
  }
}

// Says that a dot has at least this drill, unless it can't.
spec fn had_offer(sheet: Sheet, turn: Turn, drill: Cells) -> Bool {
  if turn.prospect.hole_of(drill) is some(hole) {
    sheet.has_at_least(turn.index, drill.units) or not sheet.has_room(turn.index, hole)
  }
}

// Holes only grow, so there's never more room later.
proof fn offer_stands(before: Sheet, after: Sheet, turn: Turn, drill: Cells) {
  require drill > 0, had_offer(before, turn, drill), after.keeps_holes_of(before)
  claim had_offer(after, turn, drill)
}

// A duplicate fits just when the first pin in its place does.
proof fn first_pins_decide(
  mask: Mask,
  dots: [Dot],
  tooling: Tooling,
  increment: Increment,
  prospects: [Prospect],
) {
  require are_true(mask, dots, tooling, increment, prospects)
  claim pins_are_in_place(dots, prospects)
  claim pins_fit(mask, dots, tooling)
    == first_pins_fit(dots, prospects, tooling.first_drill(true), tooling.gap.units, dots.size)

  prove every index, dot in dots {
    if dot.is_pinned {
      any first in 0..index + 1 { is_first_pin(dots, first) and dots[first].point == dot.point }
    }
  }
}

// Says that the pins have their holes, every free dot has had its chance, and each hole is of a
// drill that it's allowed.
spec fn is_finished(sheet: Sheet, dots: [Dot], tooling: Tooling, prospects: [Prospect]) -> Bool {
  sheet.gap == tooling.gap.units
    and prospects.size == dots.size
    and is_as_allowed(sheet, prospects)
    and every index, dot in dots {
      hole = sheet.holes[index]
      (if hole is some(disc) { tooling.offers(Cells.units(disc.radius), dot.is_pinned) })
        and if dot.is_pinned {
          (hole is not none) == is_first_pin(dots, index)
        } else {
          had_offer(sheet, Turn { index, prospect: prospects[index] }, tooling.drills[0])
        }
    }
}

proof fn finished_is_fair(
  mask: Mask,
  dots: [Dot],
  tooling: Tooling,
  increment: Increment,
  prospects: [Prospect],
  sheet: Sheet,
  cuts: [Cut],
  index: Int,
) {
  require are_true(mask, dots, tooling, increment, prospects), pins_fit(mask, dots, tooling)
  require is_finished(sheet, dots, tooling, prospects),
    cuts.size == dots.size,
    0 <= index < dots.size
  require every at, cut in cuts { cut == cut_of(dots[at], prospects[at], sheet.holes[at]) }
  claim is_fair(mask, dots, tooling, increment, cuts, index)

  if prospects[index] is :fits(center, _, _) {
    disc = sheet.holes[index] else Disc { center, radius: tooling.drills[0].units }
    prove every other, cut in cuts {
      sheet.clears(index, disc, other)
        == if other != index and cut is :hole(place, size, _) {
          are_apart(center, place, disc.radius + tooling.gap.units + size.units)
        }
    }
  }
}
