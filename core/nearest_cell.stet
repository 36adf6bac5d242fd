// Brings a point that's outside the mask to the mask's nearest cell.

import ./mask { Mask }
import ./point { Point, middle, squared_distance }
import ./stretch { count_before }

// Returns the point itself if it's inside the mask, and none if the mask is empty. Of cells that
// are equally near, it picks the first that it tries. It goes up from the point's own row and then
// down, and tries the left of a row before the right.
pub fn nearest_inside(mask: Mask, point: Point) -> Point? {
  claim if result is some(found) { mask.contains(found) }
  claim if mask.contains(point) { result == point }
  claim if result is none { mask.is_empty() }

  if mask.contains(point) { return point }

  var best: Point? = none
  below = mask.open_rows.partition_point(row => row <= point.row())
  for at, row in reverse mask.open_rows[..below] {
    invariant best is not none or at == below

    if is_out_of_reach(mask, row, point, best) { break }
    best = nearer(point, best, nearest_in_row(mask, point, row))
  }

  for at, row in mask.open_rows[below..] {
    invariant best is not none or below + at == 0

    if is_out_of_reach(mask, row, point, best) { break }
    best = nearer(point, best, nearest_in_row(mask, point, row))
  }

  prove every other: Point {
    if mask.contains(other) { not mask.rows[other.row()].is_empty() }
  }

  best
}

fn nearest_in_row(mask: Mask, point: Point, row: Int) -> Point? {
  require 0 <= row < mask.rows.size
  claim if result is some(found) { mask.contains(found) } else { mask.rows[row].is_empty() }

  column = point.column()
  if mask.has_cell(column, row) { return Point.of_cell(column, row) }

  next = count_before(mask.rows[row], column)
  left = mask.rows[row].get(next - 1).map(stretch => Point.of_cell(stretch.end - 1, row))
  right = mask.rows[row].get(next).map(stretch => Point.of_cell(stretch.start, row))
  nearer(point, left, right)
}

// Says that no cell of the row can be nearer than the best so far.
fn is_out_of_reach(mask: Mask, row: Int, point: Point, best: Point?) -> Bool {
  across = max(point.x.units - middle(mask.width - 1), 0)
  down = middle(row) - point.y.units
  best is some(found) and squared_distance(point, found) <= across * across + down * down
}

fn nearer(point: Point, first: Point?, second: Point?) -> Point? {
  a = first else return second
  b = second else return first
  if squared_distance(point, b) < squared_distance(point, a) { b } else { a }
}
