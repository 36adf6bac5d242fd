// A grid of densities, and the mask that says which of its cells count.

part weighing, picture_proof

import ./mask { Mask }
import ./mass { Mass }
import ./nearest_cell
import ./point { Point, Side, max_side }

pub type Picture {
  pub readonly width: Side,
  pub readonly height: Side,
  internal readonly mask: Mask,
  // Item i is the density inside the mask of the cells before cell i, counting row by row. Any
  // span is then weighed by one subtraction.
  running: List<Int>,
}
  claim @running.size == @width * @height + 1
    and @running[0] == 0
    and @running[@width * @height] >= 0
  claim every cell in 1..@running.size { @running[cell - 1] <= @running[cell] }
  claim @mask.is_for_grid(@width, @height)

// The cells of one row, from column start up to but not including end.
pub data Span { row: Int, start: Int, end: Int }

pub type PictureError =
  | bad_size(width: Int, height: Int)
  | wrong_density_count(expected: Int, found: Int)
  | wrong_mask_count(expected: Int, found: Int)
  | negative_density(column: Int, row: Int)
  | total_too_large

pub PictureError is Shown {
  fn text(self) -> Text {
    match self {
      :bad_size(width, height) => "a grid of {width} by {height} has a side outside 0 to {max_side}"
      :wrong_density_count(expected, found) => "{found} densities were given for {expected} cells"
      :wrong_mask_count(expected, found) => "a mask of {found} was given for {expected} cells"
      :negative_density(column, row) => "the density in column {column} of row {row} is negative"
      :total_too_large => "the densities add up to more than {Int.max_value()}"
    }
  }
}

// Both lists go row by row, and the mask is true where dots may lie. Densities outside the mask are
// ignored, so they may hold a marker for missing data, such as -9999.
pub fn Picture.new(width: Int, height: Int, densities: [Int], mask: [Bool]) -> Picture
    fails PictureError {
  claim succeeds
    == (0 <= width <= max_side
      and 0 <= height <= max_side
      and densities.size == width * height
      and mask.size == width * height
      and (every cell, density in densities { density >= 0 or not mask[cell] })
      and masked_total(densities, mask, densities.size) <= Int.max_value())

  claim if succeeds {
    result.total() == masked_total(densities, mask, densities.size)
  }

  claim if succeeds {
    result.width == width and result.height == height and every cell, density in densities {
      result.density(cell) == if mask[cell] { density } else { 0 }
    }
  }

  claim if succeeds {
    every point: Point {
      (column, row) = (point.x.units / 100, point.y.units / 100)
      result.contains(point) == (column < width and row < height and mask[row * width + column])
    }
  }

  cell_count = count_cells(width, height)
  if densities.size != cell_count { fail :wrong_density_count(cell_count, densities.size) }
  if mask.size != cell_count { fail :wrong_mask_count(cell_count, mask.size) }

  var running = List.filled(cell_count + 1, 0)
  for cell in 0..cell_count {
    invariant running[cell] == masked_total(densities, mask, cell)
    invariant every done in 1..cell + 1 { running[done - 1] <= running[done] }

    density = if mask[cell] { densities[cell] } else { 0 }
    if density < 0 { fail :negative_density(cell % width, cell / width) }
    running[cell + 1] = running[cell].checked_add(density) else fail :total_too_large
  }

  Picture { width, height, mask: Mask.new(width, height, mask), running }
}

// Makes a picture whose mask is the whole grid.
pub fn Picture.unmasked(width: Int, height: Int, densities: [Int]) -> Picture fails PictureError {
  claim if succeeds { result.total() == densities.sum() }
  claim if succeeds {
    result.width == width
      and result.height == height
      and every cell, density in densities { result.density(cell) == density }
  }

  claim if succeeds {
    every point: Point {
      result.contains(point) == (point.x.units < 100 * width and point.y.units < 100 * height)
    }
  }

  Picture.new(width, height, densities, List.filled(densities.size, true))
}

fn count_cells(width: Int, height: Int) -> Int fails PictureError {
  if not (0 <= width <= max_side and 0 <= height <= max_side) { fail :bad_size(width, height) }
  width * height
}

// Returns the total density inside the mask.
pub fn Picture.total(self) -> Int { @running[@width * @height] }

// Says whether the point is in a cell of the mask.
pub fn Picture.contains(self, point: Point) -> Bool { @mask.contains(point) }

// Returns the point itself if it's inside the mask, and otherwise the middle of the mask's nearest
// cell. Returns none if the mask is empty.
pub fn Picture.nearest_inside(self, point: Point) -> Point? {
  claim if result is some(found) { @contains(found) }
  claim if @contains(point) { result == point }
  claim if result is none { @mask.is_empty() }

  nearest_cell.nearest_inside(@mask, point)
}
