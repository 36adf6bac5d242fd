import random
import /tests/helpers/plain
import ./dot { Dot }
import ./nearest
import ./point { Cells, Point }

test "dots are neighbors when their cells share an edge" (seed: u32) {
  var rng = random.new(seed)
  (width, height) = (rng.between(1, 10), rng.between(1, 10))
  dots = List.filled_by(rng.between(1, 12), _ => Dot {
    point: Point {
      x: Cells.units(rng.below(width * 100)),
      y: Cells.units(rng.below(height * 100)),
    },
  })

  owners = plain.owners(width, height, dots)
  expected = List.filled_by(dots.size, dot => plain.neighbors(width, owners, dot))

  picture = Picture.unmasked(width, height, List.filled(width * height, 1))
  runs = nearest.assign(width, height, dots)
  territories = survey(picture, runs, dots.map(_ => true), (_, _) => true)
  expect territories.map(territory => Set.of(territory.neighbors)) == expected
}
