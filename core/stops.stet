// Where a machine's table can stop: at the whole multiples of its increment, counted from (0, 0).

import ./dot { Dot }
import ./mask { Mask }
import ./point { Cells, Coordinate, Point }

pub type Increment = Cells where it > 0

// Every point is a stop of this increment, so it rounds nothing.
pub const finest_increment: Increment = 0.01

pub data BadIncrement { increment: Cells }

pub BadIncrement is Shown {
  fn text(self) -> Text { "the increment must be above 0, but it's {@increment}" }
}

// The index is the pin's place among all the drawing's dots.
pub data PinBetweenStops { index: Int, point: Point, increment: Cells }

pub PinBetweenStops is Shown {
  fn text(self) -> Text {
    "dot {@index}, which is pinned at ({@point.x}, {@point.y}), can't have a hole: "
      + "the machine only stops at multiples of {@increment}"
  }
}

pub spec fn is_stop(point: Point, increment: Cells) -> Bool {
  increment > 0 and point.x.units % increment.units == 0 and point.y.units % increment.units == 0
}

// Says that a place is the stop that's nearest to a point, or the larger from exactly halfway.
pub spec fn is_nearest_stop(place: Point, point: Point, increment: Cells) -> Bool {
  is_stop(place, increment)
    and -increment.units < 2 * (place.x.units - point.x.units) <= increment.units
    and -increment.units < 2 * (place.y.units - point.y.units) <= increment.units
}

pub spec fn pins_are_on_stops(dots: [Dot], increment: Cells) -> Bool {
  every dot in dots { not dot.is_pinned or is_stop(dot.point, increment) }
}

// A pin's hole is exactly where it was put, so the machine has to be able to stop there.
pub fn check_pins_on_stops(dots: [Dot], increment: Increment) fails PinBetweenStops {
  claim succeeds == pins_are_on_stops(dots, increment)

  for index, dot in dots {
    point = dot.point
    is_between = point.x.units % increment.units != 0 or point.y.units % increment.units != 0
    if dot.is_pinned and is_between { fail PinBetweenStops { index, point, increment } }
  }
}

// Returns where a dot's hole would go, or none if that's off the grid. A pin's hole never moves.
pub fn hole_place(mask: Mask, dot: Dot, increment: Increment) -> Point? {
  claim if dot.is_pinned {
    result == dot.point
  } else {
    every place: Point {
      (result == place)
        == (is_nearest_stop(place, dot.point, increment)
          and place.column() < mask.width
          and place.row() < mask.height)
    }
  }

  if dot.is_pinned { return dot.point }

  (x, y) = (nearest_stop(dot.point.x, increment), nearest_stop(dot.point.y, increment))
  if x >= Cells(mask.width) or y >= Cells(mask.height) { return none }
  Point { x, y }
}

// Exactly halfway goes to the larger multiple.
fn nearest_stop(at: Coordinate, increment: Increment) -> Cells {
  claim result >= 0 and result.units % increment.units == 0
  claim -increment.units < 2 * (result.units - at.units) <= increment.units

  increment * ((at.units + increment.units / 2) / increment.units)
}
