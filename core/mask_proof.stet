// Why == tells whether two masks have the same cells.

part of mask

pub proof fn Mask.equal_if_same(self, other: Mask) {
  require @width == other.width, @height == other.height
  require every point: Point { @contains(point) == other.contains(point) }
  claim self == other

  prove every cell in 0..@cells.size { @cells[cell] == other.cells[cell] } by {
    point = Point.of_cell(cell % @width, cell / @width)
    prove @contains(point) == @cells[cell] and other.contains(point) == other.cells[cell]
  }

  prove @cells == other.cells
}
