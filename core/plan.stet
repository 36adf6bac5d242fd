// A cutting plan: the holes that a machine can make for a drawing's dots.

import json { Json }
import math { pi }
import ./cutting { PinDoesNotFit, Reason, cuts }
import ./dot { Dot }
import ./picture { Picture }
import ./point { Cells, Point }
import ./tooling { Tooling }

// Each index is a dot's place among the drawing's dots.
pub data Hole {
  index: Int,
  point: Point,
  share: Int,
  is_pinned: Bool,
  radius: Cells,
  wanted: Cells,
}

pub data LeftOut { index: Int, point: Point, share: Int, reason: Reason }

pub data DrillCount { radius: Cells, count: Int }

pub data Plan {
  // Each dot is in one of these two, and both are in the dots' order.
  holes: List<Hole>,
  left_out: List<LeftOut>,
  // Each radius that's used, from small to large, with its number of holes.
  drills: List<DrillCount>,
  // The holes' total area as a fraction of the mask's, and the same for all the dots' own sizes.
  open_area: F64,
  dot_area: F64,
}

pub Plan is Json

pub fn make_plan(picture: Picture, dots: [Dot], tooling: Tooling) -> Plan fails PinDoesNotFit {
  proved require every dot in dots { picture.contains(dot.point) }

  var holes = List<Hole>(), left_out = List<LeftOut>()
  for index, cut in cuts(picture, dots, tooling) {
    Dot { point, share, is_pinned, .. } = dots[index]
    match cut {
      :hole(radius, wanted) => holes.push(Hole { index, point, share, is_pinned, radius, wanted })
      :left_out(reason) => left_out.push(LeftOut { index, point, share, reason })
    }
  }

  drills = count_drills(holes)
  cell_count = picture.cells_in_mask()
  open_area = coverage(holes.map(hole => F64(hole.radius)), cell_count)
  dot_area = coverage(dots.map(dot => dot.radius), cell_count)
  Plan { holes, left_out, drills, open_area, dot_area }
}

fn count_drills(holes: [Hole]) -> List<DrillCount> {
  radii = holes.map(hole => hole.radius).sorted()
  radii.chunks_by(radius => radius).map(same => DrillCount { radius: same[0], count: same.size })
}

// Returns the total area of some discs, as a fraction of this many cells.
fn coverage(radii: [F64], cell_count: Int) -> F64 {
  if cell_count == 0 { return 0.0 }

  var squares = 0.0
  for radius in radii { squares += radius * radius }
  pi * squares / F64(cell_count)
}
