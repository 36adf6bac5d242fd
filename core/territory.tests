import random
import /tests/plain
import ./dot { Dot }
import ./nearest
import ./point { Cells, Point }

test "dots are neighbors when their cells share an edge" (seed: u32) {
  var rng = random.new(seed)
  (width, height) = (rng.between(1, 10), rng.between(1, 10))
  dots = List.filled_by(rng.between(1, 12), _ => Dot {
    point: Point {
      x: Cells.units(rng.below(width * 100)),
      y: Cells.units(rng.below(height * 100)),
    },
  })

  var expected = List.filled(dots.size, Set<Int>())
  for row in 0..height {
    for column in 0..width {
      owner = plain.nearest_dot(dots, column, row)
      for (x, y) in [(column - 1, row), (column + 1, row), (column, row - 1), (column, row + 1)] {
        other = plain.nearest_dot(dots, x, y)
        if 0 <= x < width and 0 <= y < height and other != owner { expected[owner].add(other) }
      }
    }
  }

  picture = Picture.unmasked(width, height, List.filled(width * height, 1))
  territories = survey(picture, nearest.assign(width, height, dots), dots.map(_ => true))
  expect territories.map(territory => Set.of(territory.neighbors)) == expected
}
