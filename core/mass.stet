// The weight of some cells, and where it lies.

import ./point { Cells, Point, middle, units_per_cell }

pub data Mass {
  weight: Int = 0,
  // The sums of each cell's density times its column, its row and itself.
  columns: i128 = 0,
  rows: i128 = 0,
  squares: F64 = 0.0,
  // The number of cells whose density isn't 0.
  inked: Int = 0,
}

pub fn Mass.add(edit self, other: Mass) {
  @weight += other.weight
  @columns += other.columns
  @rows += other.rows
  @squares += other.squares
  @inked += other.inked
}

// Returns the weighted center, to the nearest hundredth of a cell, or none if nothing has weight.
pub fn Mass.center(self) -> Point? {
  if @weight == 0 { return none }
  Point { x: mean(@columns, @weight), y: mean(@rows, @weight) }
}

// Returns 0 if the inked cells are all alike, and nearly 1 if a few of them hold most of the
// weight.
pub fn Mass.contrast(self) -> F64 {
  require @weight > 0

  1.0 - F64(@weight) * F64(@weight) / (F64(@inked) * @squares)
}

fn mean(moment: i128, weight: Int) -> Cells {
  Cells.units(middle(0) + Int((moment * units_per_cell + weight / 2) / weight))
}
