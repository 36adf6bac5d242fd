// Where a machine's table can stop: at the whole multiples of its increment, counted from (0, 0).

import ./dot { Dot }
import ./picture { Picture }
import ./point { Cells, Coordinate, Point }

pub type Increment = Cells where it > 0

// Every point is a stop of this increment, so it rounds nothing.
pub const finest_increment: Increment = 0.01

// Returns where a dot's hole would go, or none if that's off the grid. A pin's hole never moves.
pub fn hole_place(picture: Picture, dot: Dot, increment: Increment) -> Point? {
  if dot.is_pinned { return dot.point }

  (x, y) = (nearest_stop(dot.point.x, increment), nearest_stop(dot.point.y, increment))
  if x >= Cells(picture.width) or y >= Cells(picture.height) { return none }
  Point { x, y }
}

// Exactly halfway goes to the larger multiple.
fn nearest_stop(at: Coordinate, increment: Increment) -> Cells {
  claim result >= 0 and result.units % increment.units == 0
  claim -increment.units < 2 * (result.units - at.units) <= increment.units

  increment * ((at.units + increment.units / 2) / increment.units)
}
