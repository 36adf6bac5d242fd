// Slow and obvious versions of the package's rules, which the tests compare it with.

import stipple { Dot }

// Tries every dot. A tie goes to the leftmost and then to the topmost. Among the dots in that
// place, it goes to the first pin, or to the first dot if none is pinned.
pub fn nearest_dot(dots: [Dot], column: Int, row: Int) -> Int {
  first = dots.find_min_by(dot => {
    across = dot.point.x.units - (100 * column + 50)
    down = dot.point.y.units - (100 * row + 50)
    (across * across + down * down, dot.point.x.units, dot.point.y.units)
  }) else panic("there is a dot")

  dots.find_where(dot => dot.is_pinned and dot.point == dots[first].point) else first
}

// Returns the dot that each cell goes to, row by row.
pub fn owners(width: Int, height: Int, dots: [Dot]) -> List<Int> {
  List.filled_by(width * height, cell => nearest_dot(dots, cell % width, cell / width))
}

// Returns the dots whose cells share an edge with this dot's.
pub fn neighbors(width: Int, cell_owners: [Int], dot: Int) -> Set<Int> {
  height = cell_owners.size / width
  var found = Set<Int>()
  for cell, owner in cell_owners {
    if owner != dot { continue }

    (column, row) = (cell % width, cell / width)
    for (x, y) in [(column - 1, row), (column + 1, row), (column, row - 1), (column, row + 1)] {
      if 0 <= x < width and 0 <= y < height and cell_owners[y * width + x] != dot {
        found.add(cell_owners[y * width + x])
      }
    }
  }

  found
}
