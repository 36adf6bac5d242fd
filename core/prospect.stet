// What each dot could have if there were no other holes. Only the gap is then left to judge.

import ./band { Band }
import ./clearance { largest_hole, stays_inside }
import ./dot { Dot }
import ./mask { Mask }
import ./point { Cells, Point }
import ./sheet { Disc }
import ./stops { Increment, hole_place }
import ./tooling { Tooling }

// A dot that fits has room for its first drill at the place where its hole would go. Its largest
// radius keeps the margin, and is no more than it wants.
pub type Prospect = too_small | at_edge | fits(place: Point, wanted: Cells, largest: Cells)

// Says that a place is on the grid, and that a disc around it stays inside the mask.
pub spec fn fits_mask(mask: Mask, place: Point?, radius: Int) -> Bool {
  place is some(point) and stays_inside(mask, point, radius)
}

pub spec fn Prospect.is_true_to(
  self,
  mask: Mask,
  dot: Dot,
  tooling: Tooling,
  increment: Increment,
) -> Bool {
  (place, first) = (hole_place(mask, dot, increment), tooling.first_drill(dot.is_pinned))
  match self {
    :too_small => not dot.is_pinned
    :at_edge => not fits_mask(mask, place, first.units + tooling.margin.units)
    :fits(point, wanted, largest) => place == point
      and point.column() < mask.width
      and point.row() < mask.height
      and tooling.offers(wanted, dot.is_pinned)
      and first <= largest <= wanted
      and every radius in 1..largest.units + 1 {
        stays_inside(mask, point, radius + tooling.margin.units)
      }
  }
}

pub fn Prospect.of(
  mask: Mask,
  all_rows: Band,
  dot: Dot,
  tooling: Tooling,
  increment: Increment,
) -> Prospect {
  proved require all_rows.is_all_of(mask) and mask.contains(dot.point)
  claim result.is_true_to(mask, dot, tooling, increment)

  wanted = tooling.wanted_by(dot) else return :too_small
  place = hole_place(mask, dot, increment) else return :at_edge
  largest = Cells.units(largest_hole(mask, all_rows, place, tooling.margin.units, wanted.units))
  if largest < tooling.first_drill(dot.is_pinned) {
    :at_edge
  } else {
    :fits(place, wanted, largest)
  }
}

pub spec fn Prospect.allows(self, hole: Disc) -> Bool {
  self is :fits(place, _, largest) and hole.center == place and hole.radius <= largest.units
}

// Returns the hole that this drill would make, or none if the dot can't have one so large.
pub fn Prospect.hole_of(self, drill: Cells) -> Disc? {
  :fits(place, _, largest) = self else return none
  if drill <= largest { Disc { center: place, radius: drill.units } } else { none }
}

// Returns the radius, in hundredths, of a hole with the mean area that these dots could have.
pub fn usual_radius(prospects: [Prospect]) -> Size {
  if prospects.is_empty() { return 0 }

  squares = prospects.sum(prospect => {
    if prospect is :fits(_, _, largest) { i128(largest.units.pow(2)) } else { 0 }
  })

  Int(squares / prospects.size).isqrt()
}
