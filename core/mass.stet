// The weight of some cells, and where it lies.

import ./point { Cells, Point, middle, units_per_cell }

// columns and rows add up each cell's column and row, times its density. inked counts the cells
// whose density isn't 0.
pub data Mass { weight: Int = 0, columns: i128 = 0, rows: i128 = 0, inked: Int = 0 }

pub fn Mass.add(edit self, other: Mass) {
  @weight += other.weight
  @columns += other.columns
  @rows += other.rows
  @inked += other.inked
}

// Returns the weighted center, to the nearest hundredth of a cell, or none if nothing has weight.
pub fn Mass.center(self) -> Point? {
  if @weight == 0 { return none }
  Point { x: mean(@columns, @weight), y: mean(@rows, @weight) }
}

fn mean(moment: i128, weight: Int) -> Cells {
  Cells.units(middle(0) + Int((moment * units_per_cell + weight / 2) / weight))
}
