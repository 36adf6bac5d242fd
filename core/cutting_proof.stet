// What has to be true of each dot's cut, and the steps on the way there. Only proofs use this.

part of cutting

// Says that the places are on the grid, and that each pin's is its own.
pub spec fn are_places(mask: Mask, dots: [Dot], places: [Point?]) -> Bool {
  places.size == dots.size and every index, dot in dots {
    (not dot.is_pinned or places[index] == dot.point)
      and if places[index] is some(place) {
        place.column() < mask.width and place.row() < mask.height
      }
  }
}

// Says that a place is on the grid, and that a disc around it stays inside the mask.
pub spec fn fits_mask(mask: Mask, place: Point?, radius: Int) -> Bool {
  place is some(point) and stays_inside(mask, point, radius)
}

// The radius of the hole that a pin starts with.
pub spec fn pin_radius(tooling: Tooling) -> Int { (tooling.pin_drill else tooling.drills[0]).units }

// Says that every pin's first hole keeps the margin, and the gap to the pins in other places.
pub spec fn pins_fit(mask: Mask, dots: [Dot], tooling: Tooling) -> Bool {
  every pin in dots {
    if pin.is_pinned {
      stays_inside(mask, pin.point, pin_radius(tooling) + tooling.margin.units)
        and every other in dots {
          if other.is_pinned and other.point != pin.point {
            are_apart(pin.point, other.point, 2 * pin_radius(tooling) + tooling.gap.units)
          }
        }
    }
  }
}

pub spec fn is_first_pin(dots: [Dot], index: Int) -> Bool {
  0 <= index < dots.size and dots[index].is_pinned and every at in 0..index {
    not dots[at].is_pinned or dots[at].point != dots[index].point
  }
}

// Says that a dot's hole can be cut, or that the reason why it has none is true.
pub spec fn is_fair(
  mask: Mask,
  dots: [Dot],
  places: [Point?],
  tooling: Tooling,
  cuts: [Cut],
  index: Int,
) -> Bool {
  if not (0 <= index < dots.size and cuts.size == dots.size and places.size == dots.size) {
    return false
  }

  (dot, smallest) = (dots[index], tooling.drills[0].units)
  match cuts[index] {
    :hole(radius, wanted) => tooling.offers(radius, dot.is_pinned)
      and radius <= wanted
      and fits_mask(mask, places[index], radius.units + tooling.margin.units)
      and keeps_gap(places, tooling, cuts, index, radius.units)
    :left_out(:too_small) => not dot.is_pinned
    :left_out(:duplicate) => dot.is_pinned and not is_first_pin(dots, index)
    :left_out(:at_edge) =>
      not dot.is_pinned and not fits_mask(mask, places[index], smallest + tooling.margin.units)
    :left_out(:crowded) => not dot.is_pinned
      and fits_mask(mask, places[index], smallest + tooling.margin.units)
      and not keeps_gap(places, tooling, cuts, index, smallest)
  }
}

pub spec fn keeps_gap(
  places: [Point?],
  tooling: Tooling,
  cuts: [Cut],
  index: Int,
  radius: Int,
) -> Bool {
  0 <= index < places.size and cuts.size == places.size and every other, cut in cuts {
    if other != index and cut is :hole(size, _) {
      are_places_apart(places[index], places[other], radius + tooling.gap.units + size.units)
    }
  }
}

pub spec fn are_places_apart(first: Point?, second: Point?, least: Int) -> Bool {
  first is some(a) and second is some(b) and are_apart(a, b, least)
}

// Each pin is the first in its place, or comes after one that is.
pub proof fn has_first_pin(dots: [Dot], index: Int) {
  require 0 <= index < dots.size, dots[index].is_pinned
  claim any first in 0..index + 1 {
    is_first_pin(dots, first) and dots[first].point == dots[index].point
  }

  decreases index

  if dots[..index].find_where(dot => dot.is_pinned and dot.point == dots[index].point) is some(at) {
    has_first_pin(dots, at)
  }
}

// Says that among the first count dots, the first pins in each place can all have this drill.
spec fn first_pins_fit(dots: [Dot], limits: [Cells], drill: Cells, gap: Int, count: Int) -> Bool {
  count <= limits.size and every index in 0..count {
    if is_first_pin(dots, index) {
      drill <= limits[index] and every other in 0..index {
        if is_first_pin(dots, other) {
          are_apart(dots[index].point, dots[other].point, 2 * drill.units + gap)
        }
      }
    }
  }
}

// Says that those pins have it, and that there are no other holes.
spec fn has_pin_holes(sheet: Sheet, dots: [Dot], drill: Cells, count: Int) -> Bool {
  every index, radius in sheet.radii {
    radius == if index < count and is_first_pin(dots, index) { drill.units } else { 0 }
  }
}

spec fn can_take_turns(sheet: Sheet, turns: [Int], limits: [Cells]) -> Bool {
  limits.size == sheet.places.size and every index in turns { 0 <= index < limits.size }
}

// Says that only dots with a turn have changed, each to a larger drill that's within its limit.
spec fn only_grew(
  before: Sheet,
  after: Sheet,
  turns: [Int],
  limits: [Cells],
  drills: [Cells],
) -> Bool {
  after.gap == before.gap
    and after.places == before.places
    and limits.size == after.places.size
    and every index, radius in after.radii {
      radius == before.radii[index]
        or (turns.has(index)
          and before.radii[index] < radius <= limits[index].units
          and drills.has(Cells.units(radius)))
    }
}

// Says that a dot has at least this drill, unless it can't.
spec fn had_offer(sheet: Sheet, index: Int, limits: [Cells], drill: Cells) -> Bool {
  0 <= index < min(limits.size, sheet.radii.size)
    and (sheet.radii[index] >= drill.units
      or drill > limits[index]
      or not sheet.has_room(index, drill.units))
}

// Holes only grow, so there's never more room later.
proof fn offer_stands(before: Sheet, after: Sheet, index: Int, limits: [Cells], drill: Cells) {
  require drill > 0, had_offer(before, index, limits, drill)
  require after.gap == before.gap, after.places == before.places
  require every at, radius in before.radii { radius <= after.radii[at] }
  claim had_offer(after, index, limits, drill)
}

// Says that each dot wants a drill of the machine's, and that its limit is what the margin leaves.
spec fn are_limits(
  mask: Mask,
  dots: [Dot],
  places: [Point?],
  tooling: Tooling,
  wants: [Cells?],
  limits: [Cells],
) -> Bool {
  places.size == dots.size
    and wants.size == dots.size
    and limits.size == dots.size
    and every index, dot in dots {
      wanted = wants[index] else 0
      (if wants[index] is none { not dot.is_pinned } else { tooling.offers(wanted, dot.is_pinned) })
        and limits[index] <= wanted
        and every radius in 1..wanted.units + 1 {
          fits_mask(mask, places[index], radius + tooling.margin.units)
            == (radius <= limits[index].units)
        }
    }
}

// A duplicate fits just when the first pin in its place does.
proof fn first_pins_decide(
  mask: Mask,
  dots: [Dot],
  places: [Point?],
  tooling: Tooling,
  wants: [Cells?],
  limits: [Cells],
) {
  require are_places(mask, dots, places), are_limits(mask, dots, places, tooling, wants, limits)

  spec drill = tooling.pin_drill else tooling.drills[0]
  claim pins_fit(mask, dots, tooling)
    == first_pins_fit(dots, limits, drill, tooling.gap.units, dots.size)

  prove every index, dot in dots {
    if dot.is_pinned {
      any first in 0..index + 1 { is_first_pin(dots, first) and dots[first].point == dot.point }
    }
  }
}

// Says that the pins have their holes, every free dot has had its chance, and each hole is of a
// drill that's within its limit.
spec fn is_finished(
  sheet: Sheet,
  dots: [Dot],
  places: [Point?],
  tooling: Tooling,
  limits: [Cells],
) -> Bool {
  sheet.gap == tooling.gap.units
    and sheet.places.size == dots.size
    and places.size == dots.size
    and limits.size == dots.size
    and every index, dot in dots {
      radius = sheet.radii[index]
      sheet.places[index] == (places[index] else dot.point)
        and (radius == 0
          or (radius <= limits[index].units and tooling.offers(Cells.units(radius), dot.is_pinned)))
        and if dot.is_pinned {
          (radius > 0) == is_first_pin(dots, index)
        } else {
          had_offer(sheet, index, limits, tooling.drills[0])
        }
    }
}

proof fn finished_is_fair(
  mask: Mask,
  dots: [Dot],
  places: [Point?],
  tooling: Tooling,
  wants: [Cells?],
  limits: [Cells],
  sheet: Sheet,
  cuts: [Cut],
  index: Int,
) {
  require are_limits(mask, dots, places, tooling, wants, limits),
    is_finished(sheet, dots, places, tooling, limits)
  require cuts.size == dots.size, 0 <= index < dots.size
  require every at, cut in cuts {
    cut == cut_of(dots[at], wants[at], limits[at], sheet.radii[at], tooling)
  }

  claim is_fair(mask, dots, places, tooling, cuts, index)

  for_gap = if sheet.radii[index] > 0 { sheet.radii[index] } else { tooling.drills[0].units }
  prove every other, cut in cuts {
    sheet.clears(index, for_gap, other)
      == if other != index and cut is :hole(size, _) {
        are_apart(
          sheet.places[index],
          sheet.places[other],
          for_gap + tooling.gap.units + size.units,
        )
      }
  }
}
