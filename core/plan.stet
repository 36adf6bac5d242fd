// A cutting plan: the holes that a machine can make for a drawing's dots.

part plan_proof

import json { Json }
import math { pi }
import ./clearance { stays_inside }
import ./cutting {
  Cut, PinDoesNotFit, Reason, cuts, has_first_pin, is_fair, is_first_pin, pins_fit,
}
import ./dot { Dot }
import ./mask { Mask }
import ./point { Cells, Point }
import ./prospect { fits_mask }
import ./sheet { are_apart }
import ./stops { Increment, hole_place }
import ./tooling { Tooling }

// Each index is a dot's place among the drawing's dots.
pub data Hole {
  index: Int,
  point: Point,
  share: Int,
  is_pinned: Bool,
  radius: Cells,
  wanted: Cells,
}

pub data LeftOut { index: Int, point: Point, share: Int, reason: Reason }

pub data DrillCount { radius: Cells, count: Int }

pub data Plan {
  // Each dot is in one of these two, and both are in the dots' order.
  holes: List<Hole>,
  left_out: List<LeftOut>,
  // Each radius that's used, from small to large, with its number of holes.
  drills: List<DrillCount>,
  // The holes' total area as a fraction of the mask's, and the same for all the dots' own sizes.
  open_area: F64,
  dot_area: F64,
}

pub Plan is Json

pub fn make_plan(mask: Mask, dots: [Dot], tooling: Tooling, increment: Increment) -> Plan
    fails PinDoesNotFit {
  proved require every dot in dots { mask.contains(dot.point) }
  claim succeeds == pins_fit(mask, dots, tooling)
  claim if succeeds {
    result.can_be_cut(mask, tooling) and result.has_every_pin(dots)
  }

  claim if succeeds {
    result.lists_each_once(dots) and result.total() == dots.sum(dot => dot.share)
  }

  claim if succeeds { result.has_holes_in_place(mask, dots, increment) }
  claim if succeeds { result.gives_true_reasons(mask, tooling, increment) }

  all = cuts(mask, dots, tooling, increment)
  (holes, left_out) = listed(dots, all)
  prove every index, dot in dots {
    if dot.is_pinned {
      any hole in holes { hole.is_pinned and hole.point == dot.point }
    }
  } by {
    if dot.is_pinned { has_first_pin(dots, index) }
  }

  drills = count_drills(holes)
  cell_count = mask.area()
  open_area = coverage(holes.map(hole => F64(hole.radius)), cell_count)
  dot_area = coverage(dots.map(dot => dot.radius), cell_count)
  Plan { holes, left_out, drills, open_area, dot_area }
}

fn listed(dots: [Dot], all: [Cut]) -> (List<Hole>, List<LeftOut>) {
  proved require all.size == dots.size
  claim lists_first(result.0, result.1, dots, dots.size)
    and follows(result.0, result.1, all, dots.size)
  claim result.0.sum(hole => hole.share) + result.1.sum(dot => dot.share)
    == dots.sum(dot => dot.share)

  var holes = List<Hole>(), left_out = List<LeftOut>()
  for index, cut in all {
    invariant lists_first(holes, left_out, dots, index) and follows(holes, left_out, all, index)
    invariant holes.sum(hole => hole.share) + left_out.sum(dot => dot.share)
      == dots[..index].sum(dot => dot.share)

    Dot { point, share, is_pinned, .. } = dots[index]
    match cut {
      :hole(place, radius, wanted) =>
        holes.push(Hole { index, point: place, share, is_pinned, radius, wanted })
      :left_out(reason) => left_out.push(LeftOut { index, point, share, reason })
    }
  }

  (holes, left_out)
}

fn count_drills(holes: [Hole]) -> List<DrillCount> {
  radii = holes.map(hole => hole.radius).sorted()
  radii.chunks_by(radius => radius).map(same => DrillCount { radius: same[0], count: same.size })
}

// Returns the total area of some discs, as a fraction of this many cells.
fn coverage(radii: [F64], cell_count: Int) -> F64 {
  if cell_count == 0 { return 0.0 }

  var squares = 0.0
  for radius in radii { squares += radius * radius }
  pi * squares / F64(cell_count)
}
