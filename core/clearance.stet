// How far a point is from everything outside the mask. Lengths are in hundredths of a cell.

import ./picture { Picture }
import ./point { Point, max_side, units_per_cell }

// Says that a disc around the point reaches into no cell that's outside the mask or off the grid.
pub spec fn stays_inside(picture: Picture, point: Point, radius: Int) -> Bool {
  every row: Int { clears_row(picture, point, radius, row) }
}

spec fn clears_row(picture: Picture, point: Point, radius: Int, row: Int) -> Bool {
  opaque

  every column: Int {
    picture.is_open(column, row) or clears_cell(point, radius, column, row)
  }
}

// Measures to the nearest point of the cell's whole square.
spec fn clears_cell(point: Point, radius: Int, column: Int, row: Int) -> Bool {
  (across, down) = (offset(point.x.units, column), offset(point.y.units, row))
  radius <= 0 or across * across + down * down >= radius * radius
}

spec fn offset(at: Int, line: Int) -> Int {
  (at - min(max(at, 100 * line), 100 * line + 100)).abs()
}

pub proof fn no_wider_than_a_grid(picture: Picture, point: Point) {
  claim every radius: Int {
    radius < max_side * units_per_cell or not stays_inside(picture, point, radius)
  } by {
    prove radius < max_side * units_per_cell or not clears_cell(point, radius, -1, point.row())
  }
}

proof fn far_rows_are_clear(picture: Picture, point: Point) {
  claim every row: Int {
    every radius: Int {
      radius > offset(point.y.units, row) or clears_row(picture, point, radius, row)
    }
  }
}

// Returns the radius of the largest disc around the point that stays inside the mask, or limit if
// that's less. It only looks at the rows that are within the limit.
pub fn clearance(picture: Picture, point: Point, limit: Int) -> Int {
  require limit >= 0
  claim 0 <= result <= limit
  claim every reach in 0..limit + 1 { stays_inside(picture, point, reach) == (reach <= result) }

  // Each loop ends at the latest in the first row beyond the grid.
  var radius = min(limit, max_side * units_per_cell), row = point.row()
  proof no_wider_than_a_grid(picture, point)
  proof far_rows_are_clear(picture, point)
  while distance_to_line(point.y.units, row) < radius {
    // Any larger disc has met a cell outside the mask, and no other meets one in the rows so far.
    invariant every reach in radius + 1..limit + 1 { not stays_inside(picture, point, reach) }
    invariant every reach in 0..radius + 1 {
      every done in row + 1..point.row() + 1 { clears_row(picture, point, reach, done) }
    }

    radius = narrowed(picture, point, row, radius)
    row -= 1
  }

  row = point.row() + 1
  while distance_to_line(point.y.units, row) < radius {
    invariant 0 <= radius <= limit and row > point.row()
    invariant every reach in radius + 1..limit + 1 { not stays_inside(picture, point, reach) }
    invariant every reach in 0..radius + 1 {
      every done: Int { done >= row or clears_row(picture, point, reach, done) }
    }

    radius = narrowed(picture, point, row, radius)
    row += 1
  }

  radius
}

// Shrinks a disc until it's clear of the cells of one row that are outside the mask.
fn narrowed(picture: Picture, point: Point, row: Int, radius: Int) -> Int {
  proved require radius >= 0
  claim 0 <= result <= radius
  claim every reach in 0..radius + 1 { clears_row(picture, point, reach, row) == (reach <= result) }

  column = nearest_outside(picture, point, row)
  across = distance_to_line(point.x.units, column)
  down = distance_to_line(point.y.units, row)
  squared = across * across + down * down
  prove every reach in 0..radius + 1 {
    clears_row(picture, point, reach, row) == (reach * reach <= squared)
  }

  if squared < radius * radius { squared.isqrt() } else { radius }
}

// Returns the column of a row's nearest cell that's outside the mask. It may be just off the grid.
fn nearest_outside(picture: Picture, point: Point, row: Int) -> Int {
  claim not picture.is_open(result, row)
  claim every column: Int {
    picture.is_open(column, row) or offset(point.x.units, column) >= offset(point.x.units, result)
  }

  span = picture.stretch_at(point.column(), row) else return point.column()
  (left, right) = (span.start - 1, span.end)
  is_left = distance_to_line(point.x.units, left) <= distance_to_line(point.x.units, right)
  if is_left { left } else { right }
}

// Measures from a coordinate to the near side of a row or a column, and is 0 inside it.
fn distance_to_line(at: Int, line: Int) -> Int {
  max(max(line * units_per_cell - at, at - (line + 1) * units_per_cell), 0)
}
