// A cutting plan: the holes that a machine can make for a drawing's dots.

import ./cutting { PinDoesNotFit, Reason, cuts }
import ./dot { Dot }
import ./picture { Picture }
import ./point { Cells, Point }
import ./tooling { Tooling }

// Each index is a dot's place among the drawing's dots.
pub data Hole {
  index: Int,
  point: Point,
  share: Int,
  is_pinned: Bool,
  radius: Cells,
  wanted: Cells,
}

pub data LeftOut { index: Int, point: Point, share: Int, reason: Reason }

// Both lists are in the dots' order.
pub data Plan { holes: List<Hole>, left_out: List<LeftOut> }

pub fn make_plan(picture: Picture, dots: [Dot], tooling: Tooling) -> Plan fails PinDoesNotFit {
  var holes = List<Hole>(), left_out = List<LeftOut>()
  for index, cut in cuts(picture, dots, tooling) {
    Dot { point, share, is_pinned, .. } = dots[index]
    match cut {
      :hole(radius, wanted) => holes.push(Hole { index, point, share, is_pinned, radius, wanted })
      :left_out(reason) => left_out.push(LeftOut { index, point, share, reason })
    }
  }

  Plan { holes, left_out }
}
