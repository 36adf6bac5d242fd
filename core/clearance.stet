// How far a point is from everything outside the mask. Lengths are in hundredths of a cell.

part clearance_proof

import ./band { Band }
import ./mask { Mask }
import ./point { Point, max_side, units_per_cell }
import ./stretch { stretch_with }

// Says that a disc around the point reaches into no cell that's outside the mask or off the grid.
pub spec fn stays_inside(mask: Mask, point: Point, radius: Int) -> Bool {
  every row: Int { clears_row(mask, point, radius, row) }
}

// Returns the radius of the largest hole at the point that keeps the margin, up to the one that's
// wanted. It's 0 or less if there's none.
pub fn largest_hole(mask: Mask, all_rows: Band, point: Point, margin: Int, wanted: Int) -> Int {
  proved require all_rows.is_all_of(mask) and point.row() < mask.height
  proved require margin >= 0 and wanted >= 0
  claim result <= wanted
  claim every radius in 1..wanted + 1 {
    stays_inside(mask, point, radius + margin) == (radius <= result)
  }

  proof no_wider_than_a_grid(mask, point, wanted + margin)
  clearance(mask, all_rows, point, margin, enough: wanted.saturating_add(margin)) - margin
}

// Returns the radius of the largest disc around the point that stays inside the mask, or enough if
// that's less. Below the margin no hole fits, so the search stops there, with any such radius.
fn clearance(mask: Mask, all_rows: Band, point: Point, margin: Int, enough: Int) -> Int {
  require margin >= 0, enough >= 0
  proved require all_rows.is_all_of(mask) and point.row() < mask.height
  claim 0 <= result <= enough
  claim every reach in margin..enough + 1 { stays_inside(mask, point, reach) == (reach <= result) }

  // The point's own row and those beyond the grid often leave the bands nothing to do.
  var radius = min(enough, max_side * units_per_cell)
  proof no_wider_than_a_grid(mask, point, enough)
  radius = narrowed(mask, point, point.row(), radius)
  radius = narrowed(mask, point, -1, radius)
  radius = narrowed(mask, point, mask.height, radius)
  proof outer_rows_are_clear(mask, point, radius)
  narrowed_by_band(mask, point, all_rows, margin, radius)
}

// Shrinks a disc until it's clear of a band's cells that are outside the mask, or is below the
// margin.
fn narrowed_by_band(mask: Mask, point: Point, band: Band, margin: Int, radius: Int) -> Int {
  proved require band.is_true_to(mask) and margin >= 0 and radius >= 0
  claim 0 <= result <= radius
  claim every reach in margin..radius + 1 {
    clears_rows(mask, point, reach, band.top, band.bottom) == (reach <= result)
  }

  if radius < margin { return radius }
  if radius * radius <= squared_room(point, band) {
    proof room_is_clear(mask, point, band, radius)
    return radius
  }

  [upper, lower] =
    band.halves else return narrowed_by_rows(mask, point, band.top, band.bottom, radius)

  // The half with less room goes first, since the disc may then pass over the other.
  first = Int(squared_room(point, lower) < squared_room(point, upper))
  halfway = narrowed_by_band(mask, point, band.halves[first], margin, radius)
  narrowed_by_band(mask, point, band.halves[1 - first], margin, halfway)
}

// Returns the square of a distance within which all of a band's cells are inside the mask.
fn squared_room(point: Point, band: Band) -> Int {
  (x, y) = (point.x.units, point.y.units)
  down = max(max(band.top * units_per_cell - y, y - band.bottom * units_per_cell), 0)
  stretch = stretch_with(band.stretches, point.column()) else return down * down
  across = min(x - stretch.start * units_per_cell, stretch.end * units_per_cell - x)
  across * across + down * down
}

fn narrowed_by_rows(mask: Mask, point: Point, top: Int, bottom: Int, radius: Int) -> Int {
  proved require radius >= 0 and top <= bottom
  claim 0 <= result <= radius
  claim every reach in 0..radius + 1 {
    clears_rows(mask, point, reach, top, bottom) == (reach <= result)
  }

  var clear = radius
  for row in top..bottom {
    if distance_to_line(point.y.units, row) < clear { clear = narrowed(mask, point, row, clear) }
  }

  clear
}

// Shrinks a disc until it's clear of the cells of one row that are outside the mask.
fn narrowed(mask: Mask, point: Point, row: Int, radius: Int) -> Int {
  proved require radius >= 0
  claim 0 <= result <= radius
  claim every reach in 0..radius + 1 { clears_row(mask, point, reach, row) == (reach <= result) }

  column = nearest_outside(mask, point, row)
  across = distance_to_line(point.x.units, column)
  down = distance_to_line(point.y.units, row)
  squared = across * across + down * down
  prove every reach in 0..radius + 1 {
    clears_row(mask, point, reach, row) == (reach * reach <= squared)
  }

  if squared < radius * radius { squared.isqrt() } else { radius }
}

// Returns the column of a row's nearest cell that's outside the mask. It may be just off the grid.
fn nearest_outside(mask: Mask, point: Point, row: Int) -> Int {
  claim not mask.is_open(result, row)
  claim every column: Int {
    mask.is_open(column, row) or offset(point.x.units, column) >= offset(point.x.units, result)
  }

  stretch = mask.stretch_at(point.column(), row) else return point.column()
  (left, right) = (stretch.start - 1, stretch.end)
  is_left = distance_to_line(point.x.units, left) <= distance_to_line(point.x.units, right)
  if is_left { left } else { right }
}

// Measures from a coordinate to the near side of a row or a column, and is 0 inside it.
fn distance_to_line(at: Int, line: Int) -> Int {
  max(max(line * units_per_cell - at, at - (line + 1) * units_per_cell), 0)
}
