// How far a point is from everything outside the mask. Lengths are in hundredths of a cell.

import ./picture { Picture }
import ./point { Point, max_side, units_per_cell }

// Returns the radius of the largest disc around the point that stays inside the mask, or limit if
// that's less. It only looks at the rows that are within the limit.
pub fn clearance(picture: Picture, point: Point, limit: Int) -> Int {
  require limit >= 0

  // Each loop ends at the latest in the first row beyond the grid.
  var radius = min(limit, max_side * units_per_cell), row = point.row()
  while distance_to_line(point.y.units, row) < radius {
    radius = narrowed(picture, point, row, radius)
    row -= 1
  }

  row = point.row() + 1
  while distance_to_line(point.y.units, row) < radius {
    radius = narrowed(picture, point, row, radius)
    row += 1
  }

  radius
}

// Shrinks a disc until it's clear of the cells of one row that are outside the mask.
fn narrowed(picture: Picture, point: Point, row: Int, radius: Int) -> Int {
  across = if picture.stretch_at(point.column(), row) is some(span) {
    min(point.x.units - span.start * units_per_cell, span.end * units_per_cell - point.x.units)
  } else {
    0
  }

  down = distance_to_line(point.y.units, row)
  squared = across * across + down * down
  if squared < radius * radius { squared.isqrt() } else { radius }
}

// Measures from a coordinate to the near side of a row or a column, and is 0 inside it.
fn distance_to_line(at: Int, line: Int) -> Int {
  max(max(line * units_per_cell - at, at - (line + 1) * units_per_cell), 0)
}
