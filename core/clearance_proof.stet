// What it means for a disc to be clear of a row, and why a search may skip the rows that it does.

part of clearance

spec fn clears_row(mask: Mask, point: Point, radius: Int, row: Int) -> Bool {
  opaque

  every column: Int {
    mask.is_open(column, row) or clears_cell(point, radius, column, row)
  }
}

// Measures to the nearest point of the cell's whole square.
spec fn clears_cell(point: Point, radius: Int, column: Int, row: Int) -> Bool {
  (across, down) = (offset(point.x.units, column), offset(point.y.units, row))
  radius <= 0 or across * across + down * down >= radius * radius
}

spec fn offset(at: Int, line: Int) -> Int {
  (at - min(max(at, 100 * line), 100 * line + 100)).abs()
}

spec fn clears_rows(mask: Mask, point: Point, radius: Int, top: Int, bottom: Int) -> Bool {
  every row in top..bottom { clears_row(mask, point, radius, row) }
}

proof fn no_wider_than_a_grid(mask: Mask, point: Point, most: Int) {
  claim every radius in max_side * units_per_cell..most + 1 {
    not stays_inside(mask, point, radius)
  } by {
    prove not clears_cell(point, radius, -1, point.row())
  }
}

proof fn far_rows_are_clear(mask: Mask, point: Point) {
  claim every row: Int {
    every radius: Int {
      radius > offset(point.y.units, row) or clears_row(mask, point, radius, row)
    }
  }
}

// A disc that's clear of the first row beyond each end of the grid is clear of the rest.
proof fn outer_rows_are_clear(mask: Mask, point: Point, most: Int) {
  require point.row() < mask.height
  claim every radius in 0..most + 1 {
    every row: Int {
      if clears_row(mask, point, radius, -1) and clears_row(mask, point, radius, mask.height) {
        0 <= row < mask.height or clears_row(mask, point, radius, row)
      }
    }
  } by {
    outer_row_is_clear(mask, point, radius, row)
  }
}

proof fn outer_row_is_clear(mask: Mask, point: Point, radius: Int, row: Int) {
  require point.row() < mask.height
  claim if clears_row(mask, point, radius, -1) and clears_row(mask, point, radius, mask.height) {
    0 <= row < mask.height or clears_row(mask, point, radius, row)
  }

  end = if row < 0 { -1 } else { mask.height }
  if not (0 <= row < mask.height) and clears_row(mask, point, radius, end) {
    prove clears_cell(point, radius, point.column(), end)
    prove radius <= offset(point.y.units, end)
    far_rows_are_clear(mask, point)
  }
}

// A disc that's within a band's room is clear of all its rows, and so is any smaller one.
proof fn room_is_clear(mask: Mask, point: Point, band: Band, most: Int) {
  require band.is_true_to(mask), most * most <= squared_room(point, band)
  claim every radius in 0..most + 1 {
    every row in band.top..band.bottom { clears_row(mask, point, radius, row) }
  }
}
