// A grid of densities, and the mask that says which of its cells count.

import ./mass { Mass }
import ./point { Point, max_side, middle, squared_distance }
import ./stretch { Stretch, are_stretches_of, count_before, find_stretches, stretch_with }

pub type Side = Int where 0 <= it <= max_side

pub type Picture {
  pub readonly width: Side,
  pub readonly height: Side,
  mask: List<Bool>,
  // Item i is the density inside the mask of the cells before cell i, counting row by row. Any
  // stretch of cells is then weighed by one subtraction.
  running: List<Int>,
  // For each row that has cells, its stretches of the mask.
  rows: List<List<Stretch>>,
  // The rows that have some of the mask, from the top down.
  open_rows: List<Int>,
}
  claim @running.size == @width * @height + 1
    and @running[0] == 0
    and @running[@width * @height] >= 0
  claim every cell in 1..@running.size { @running[cell - 1] <= @running[cell] }
  claim @mask.size == @width * @height and @rows.size == if @width > 0 { @height } else { 0 }
  // Its memory follows the number of cells, however long a side is.
  claim @rows.size <= @mask.size
  // These follow from the mask alone, so == tells whether two pictures are the same.
  claim every row, stretches in @rows {
    stretches == find_stretches(@mask[row * @width..(row + 1) * @width])
  }
  claim @open_rows == find_open_rows(@rows)

// The cells of one row, from column start up to but not including end.
pub data Span { row: Int, start: Int, end: Int }

pub type PictureError =
  | bad_size(width: Int, height: Int)
  | wrong_density_count(expected: Int, found: Int)
  | wrong_mask_count(expected: Int, found: Int)
  | negative_density(column: Int, row: Int)
  | total_too_large

pub PictureError is Shown {
  fn text(self) -> Text {
    match self {
      :bad_size(width, height) => "a grid of {width} by {height} has a side outside 0 to {max_side}"
      :wrong_density_count(expected, found) => "{found} densities were given for {expected} cells"
      :wrong_mask_count(expected, found) => "a mask of {found} was given for {expected} cells"
      :negative_density(column, row) => "the density in column {column} of row {row} is negative"
      :total_too_large => "the densities add up to more than {Int.max_value()}"
    }
  }
}

// Both lists go row by row, and the mask is true where dots may lie. Densities outside the mask are
// ignored, so they may hold a marker for missing data, such as -9999.
pub fn Picture.new(width: Int, height: Int, densities: [Int], mask: [Bool]) -> Picture
    fails PictureError {
  claim succeeds
    == (0 <= width <= max_side
      and 0 <= height <= max_side
      and densities.size == width * height
      and mask.size == width * height
      and (every cell, density in densities { density >= 0 or not mask[cell] })
      and masked_total(densities, mask, densities.size) <= Int.max_value())

  claim if succeeds {
    result.total() == masked_total(densities, mask, densities.size)
  }

  claim if succeeds {
    result.width == width and result.height == height and every cell, density in densities {
      result.density(cell) == if mask[cell] { density } else { 0 }
    }
  }

  claim if succeeds {
    every point: Point {
      (column, row) = (point.x.units / 100, point.y.units / 100)
      result.contains(point) == (column < width and row < height and mask[row * width + column])
    }
  }

  cell_count = count_cells(width, height)
  if densities.size != cell_count { fail :wrong_density_count(cell_count, densities.size) }
  if mask.size != cell_count { fail :wrong_mask_count(cell_count, mask.size) }

  var running = List.filled(cell_count + 1, 0)
  for cell in 0..cell_count {
    invariant running[cell] == masked_total(densities, mask, cell)
    invariant every done in 1..cell + 1 { running[done - 1] <= running[done] }

    density = if mask[cell] { densities[cell] } else { 0 }
    if density < 0 { fail :negative_density(cell % width, cell / width) }
    running[cell + 1] = running[cell].checked_add(density) else fail :total_too_large
  }

  row_count = if width > 0 { height } else { 0 }
  rows = List.filled_by(row_count, row => find_stretches(mask[row * width..(row + 1) * width]))
  open_rows = find_open_rows(rows)
  Picture { width, height, mask, running, rows, open_rows }
}

// The density inside the mask, among the first count cells.
spec fn masked_total(densities: [Int], mask: [Bool], count: Int) -> Int {
  range_list(0, count)
    .sum(cell => if mask.get(cell) == true { densities.get(cell) else 0 } else { 0 })
}

// Makes a picture whose mask is the whole grid.
pub fn Picture.unmasked(width: Int, height: Int, densities: [Int]) -> Picture fails PictureError {
  claim if succeeds { result.total() == densities.sum() }
  claim if succeeds {
    result.width == width
      and result.height == height
      and every cell, density in densities { result.density(cell) == density }
  }

  claim if succeeds {
    every point: Point {
      result.contains(point) == (point.x.units < 100 * width and point.y.units < 100 * height)
    }
  }

  Picture.new(width, height, densities, List.filled(densities.size, true))
}

fn count_cells(width: Int, height: Int) -> Int fails PictureError {
  if not (0 <= width <= max_side and 0 <= height <= max_side) { fail :bad_size(width, height) }
  width * height
}

fn find_open_rows(rows: [List<Stretch>]) -> List<Int> {
  claim every row in result { 0 <= row < rows.size and not rows[row].is_empty() }
  claim every row, stretches in rows { stretches.is_empty() or result.has(row) }

  var open_rows = List<Int>()
  for row, stretches in rows {
    if not stretches.is_empty() { open_rows.push(row) }
  }

  open_rows
}

// Returns the total density inside the mask.
pub fn Picture.total(self) -> Int { @running[@width * @height] }

internal fn Picture.cells_in_mask(self) -> Int { @mask.count(is_inside => is_inside) }

internal spec fn Picture.weight_before(self, cell: Int) -> Int { @running.get(cell) else 0 }

// A cell's density, which is 0 outside the mask.
internal spec fn Picture.density(self, cell: Int) -> Int {
  claim result >= 0

  if 0 <= cell < @width * @height { @weight_before(cell + 1) - @weight_before(cell) } else { 0 }
}

// Says that two pictures have the same width, height and mask, and the same densities inside it.
internal spec fn Picture.is_same_as(self, other: Picture) -> Bool {
  @width == other.width
    and @height == other.height
    and (every point: Point { @contains(point) == other.contains(point) })
    and every cell in 0..@width * @height { @density(cell) == other.density(cell) }
}

internal proof fn Picture.equal_if_same(self, other: Picture) {
  claim @is_same_as(other) == (self == other)

  if @is_same_as(other) {
    prove every cell in 0..@mask.size { @mask[cell] == other.mask[cell] } by {
      point = Point.of_cell(cell % @width, cell / @width)
      prove @contains(point) == @mask[cell] and other.contains(point) == other.mask[cell]
    }

    prove @mask == other.mask
    prove every cell in 0..@running.size { @running[cell] == other.running[cell] }
    prove @running == other.running
  }
}

internal fn Picture.weight(self, span: Span) -> Int {
  @running[span.row * @width + span.end] - @running[span.row * @width + span.start]
}

// Drops the cells without density from both ends of a span. Returns none if that's all of them.
internal fn Picture.trimmed(self, span: Span) -> Span? {
  if @weight(span) == 0 { return none }

  running = @running_along(span)
  start = span.start + running.partition_point(sum => sum == running[0]) - 1
  end = span.start + running.partition_point(sum => sum < running[running.size - 1])
  Span { row: span.row, start, end }
}

// Returns the running total before each cell of the span, and after the last.
fn Picture.running_along(self, span: Span) -> [Int] {
  @running[span.row * @width + span.start..span.row * @width + span.end + 1]
}

// Says whether the other picture has these cells too, with the same densities and the same mask.
internal fn Picture.matches_along(self, other: Picture, span: Span) -> Bool {
  span.row < other.height and span.end <= other.width and every column in span.start..span.end {
    cell = Span { row: span.row, start: column, end: column + 1 }
    @weight(cell) == other.weight(cell)
      and @mask[span.row * @width + column] == other.mask[span.row * other.width + column]
  }
}

internal fn Picture.mass(self, span: Span) -> Mass {
  weight = @weight(span)
  if weight == 0 { return Mass {} }

  running = @running_along(span)
  var columns = i128(0), squares = 0.0, inked = 0
  for at in 1..running.size {
    density = running[at] - running[at - 1]
    columns += i128(density) * i128(span.start + at - 1)
    squares += F64(density) * F64(density)
    inked += Int(density > 0)
  }

  Mass { weight, columns, rows: i128(weight) * i128(span.row), squares, inked }
}

// Says whether the point is in a cell of the mask.
pub fn Picture.contains(self, point: Point) -> Bool {
  point.column() < @width and point.row() < @height and @mask[point.row() * @width + point.column()]
}

// Says whether a cell, which may be off the grid, is in the mask.
internal spec fn Picture.is_open(self, column: Int, row: Int) -> Bool {
  0 <= column < @width and 0 <= row < @height and @mask[row * @width + column]
}

// Marks the columns that are inside the mask in every row from top up to but not including bottom.
internal fn Picture.open_columns(self, top: Int, bottom: Int) -> List<Bool> {
  proved require 0 <= top <= bottom <= @height
  claim every column, is_inside in result {
    is_inside == every row in top..bottom { @is_open(column, row) }
  }

  var columns = List.filled(@width, true)
  for row in top..bottom {
    for column, edit is_inside in columns { is_inside = @mask[row * @width + column] and is_inside }
  }

  columns
}

// Returns the whole stretch of the mask that has this cell, or none if the cell is outside it.
internal fn Picture.stretch_at(self, column: Int, row: Int) -> Stretch? {
  claim (result is none) == not @is_open(column, row)
  claim if result is some(stretch) {
    stretch.start <= column < stretch.end
      and not @is_open(stretch.start - 1, row)
      and not @is_open(stretch.end, row)
      and every inner in stretch.start..stretch.end { @is_open(inner, row) }
  }

  stretch_with(try @rows.get(row), column)
}

internal spec fn Picture.has_empty_mask(self) -> Bool {
  every point: Point { not @contains(point) }
}

// Returns the point itself if it's inside the mask, and otherwise the middle of the mask's nearest
// cell. Returns none if the mask is empty.
pub fn Picture.nearest_inside(self, point: Point) -> Point? {
  claim if result is some(found) { @contains(found) }
  claim if @contains(point) { result == point }
  claim if result is none { @has_empty_mask() }

  if @contains(point) { return point }

  var best: Point? = none
  below = @open_rows.partition_point(row => row <= point.row())
  for at, row in reverse @open_rows[..below] {
    invariant best is not none or at == below

    if @is_out_of_reach(row, point, best) { break }
    best = nearer(point, best, @nearest_in_row(point, row))
  }

  for at, row in @open_rows[below..] {
    invariant best is not none or below + at == 0

    if @is_out_of_reach(row, point, best) { break }
    best = nearer(point, best, @nearest_in_row(point, row))
  }

  prove every other: Point {
    if @contains(other) { not @rows[other.row()].is_empty() }
  }

  best
}

fn Picture.nearest_in_row(self, point: Point, row: Int) -> Point? {
  require 0 <= row < @rows.size
  claim if result is some(found) { @contains(found) } else { @rows[row].is_empty() }

  column = point.column()
  if column < @width and @mask[row * @width + column] { return Point.of_cell(column, row) }

  next = count_before(@rows[row], column)
  left = @rows[row].get(next - 1).map(stretch => Point.of_cell(stretch.end - 1, row))
  right = @rows[row].get(next).map(stretch => Point.of_cell(stretch.start, row))
  nearer(point, left, right)
}

// Says that no cell of the row can be nearer than the best so far.
fn Picture.is_out_of_reach(self, row: Int, point: Point, best: Point?) -> Bool {
  across = max(point.x.units - middle(@width - 1), 0)
  down = middle(row) - point.y.units
  best is some(found) and squared_distance(point, found) <= across * across + down * down
}

fn nearer(point: Point, first: Point?, second: Point?) -> Point? {
  a = first else return second
  b = second else return first
  if squared_distance(point, b) < squared_distance(point, a) { b } else { a }
}
