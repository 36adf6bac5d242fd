// Positions on a grid. They're whole hundredths of a cell, so that distances compare exactly.

import json { Json }

// The most cells on one side of a grid. The square of any distance then fits in an Int.
pub const max_side = 10_000_000

pub type Side = Int where 0 <= it <= max_side

pub const units_per_cell = 100

pub type Cells = Decimal(2)
pub type Coordinate = Cells where 0 <= it < 10_000_000

// The cell in column 3 and row 5 reaches from (3, 5) up to (4, 6), which it doesn't include.
pub data Point { x: Coordinate, y: Coordinate }
pub Point is Json

// Returns the middle of a column or a row, in hundredths.
pub fn middle(index: Int) -> Int { index * units_per_cell + units_per_cell / 2 }

pub fn Point.of_cell(column: Int, row: Int) -> Point {
  require 0 <= column < max_side, 0 <= row < max_side

  Point { x: Cells.units(middle(column)), y: Cells.units(middle(row)) }
}

pub fn Point.column(self) -> Int { @x.units / units_per_cell }
pub fn Point.row(self) -> Int { @y.units / units_per_cell }

// Measures in hundredths of a cell.
pub fn squared_distance(a: Point, b: Point) -> Int {
  across = a.x.units - b.x.units
  down = a.y.units - b.y.units
  across * across + down * down
}

// Measures in cells.
pub fn distance(a: Point, b: Point) -> F64 {
  F64(squared_distance(a, b)).sqrt() / F64(units_per_cell)
}
