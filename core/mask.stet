// Which cells of a grid count. Dots and holes have to stay inside them.

part mask_proof

import ./point { Point, Side }
import ./stretch { Stretch, find_stretches, stretch_with }

pub type Mask {
  pub readonly width: Side,
  pub readonly height: Side,
  cells: List<Bool>,
  // Each row's stretches.
  pub readonly rows: List<List<Stretch>>,
  // The rows that have any, from the top down.
  pub readonly open_rows: List<Int>,
}
  claim @cells.size == @width * @height and @rows.size == @height
  // Its memory and its work follow the number of cells, however long a side of the grid is.
  claim max(@width, @height) <= @cells.size
  // These follow from the cells alone, so == tells whether two masks are the same.
  claim every row, stretches in @rows {
    stretches == find_stretches(@cells[row * @width..(row + 1) * @width])
  }
  claim @open_rows == find_open_rows(@rows)

// The cells go row by row, and are true inside the mask. A grid without cells may still have one
// very long side. Its mask is 0 by 0, so that nothing is spent on that side.
pub fn Mask.new(grid_width: Side, grid_height: Side, cells: [Bool]) -> Mask {
  proved require cells.size == grid_width * grid_height
  claim result.is_for_grid(grid_width, grid_height)

  (width, height) = if cells.is_empty() { (0, 0) } else { (grid_width, grid_height) }
  rows = List.filled_by(height, row => find_stretches(cells[row * width..(row + 1) * width]))
  open_rows = find_open_rows(rows)
  Mask { width, height, cells, rows, open_rows }
}

pub spec fn Mask.is_for_grid(self, width: Int, height: Int) -> Bool {
  (@width, @height) == if width > 0 and height > 0 { (width, height) } else { (0, 0) }
}

fn find_open_rows(rows: [List<Stretch>]) -> List<Int> {
  claim every row in result { 0 <= row < rows.size and not rows[row].is_empty() }
  claim every row, stretches in rows { stretches.is_empty() or result.has(row) }

  var open_rows = List<Int>()
  open_rows.reserve(rows.size)
  for row, stretches in rows {
    if not stretches.is_empty() { open_rows.push(row) }
  }

  open_rows
}

// Says whether a cell, which may be off the grid, is in the mask.
pub fn Mask.has_cell(self, column: Int, row: Int) -> Bool {
  claim result == @is_open(column, row)

  0 <= column < @width and 0 <= row < @height and @cells[row * @width + column]
}

// The same, for claims.
pub spec fn Mask.is_open(self, column: Int, row: Int) -> Bool {
  0 <= column < @width and 0 <= row < @height and @cells[row * @width + column]
}

pub fn Mask.contains(self, point: Point) -> Bool { @has_cell(point.column(), point.row()) }

pub spec fn Mask.is_empty(self) -> Bool {
  every point: Point { not @contains(point) }
}

// Counts the cells that are inside.
pub fn Mask.area(self) -> Int { @cells.count(is_inside => is_inside) }

// Returns the whole stretch of the mask that has this cell, or none if the cell is outside it.
pub fn Mask.stretch_at(self, column: Int, row: Int) -> Stretch? {
  claim (result is none) == not @is_open(column, row)
  claim if result is some(stretch) {
    stretch.start <= column < stretch.end
      and not @is_open(stretch.start - 1, row)
      and not @is_open(stretch.end, row)
      and every inner in stretch.start..stretch.end { @is_open(inner, row) }
  }

  if @has_cell(column, row) { stretch_with(@rows[row], column) } else { none }
}

// Returns the columns that are inside the mask in every row from top up to but not including
// bottom.
pub fn Mask.common_stretches(self, top: Int, bottom: Int) -> List<Stretch> {
  proved require 0 <= top <= bottom <= @height
  claim every stretch in result {
    every column in stretch.start..stretch.end {
      every row in top..bottom { @is_open(column, row) }
    }
  }

  find_stretches(@common_columns(top, bottom))
}

// Going by the cells takes the same time for any mask, even one with thousands of specks in a row.
fn Mask.common_columns(self, top: Int, bottom: Int) -> List<Bool> {
  proved require 0 <= top <= bottom <= @height
  claim result.size == @width and every column, is_inside in result {
    is_inside == every row in top..bottom { @is_open(column, row) }
  }

  var columns = List.filled(@width, true)
  for row in top..bottom {
    for column, edit is_inside in columns {
      is_inside = @cells[row * @width + column] and is_inside
    }
  }

  columns
}
