import random
import ./picture { Picture }
import ./point { Cells }

test "an empty mask has no nearest point" {
  expect Picture.new(2, 1, [1, 1], [false, false]).nearest_inside(Point { x: 1, y: 0 }) is none
  expect Picture.unmasked(0, 0, []).nearest_inside(Point { x: 1, y: 0 }) is none
}

test "a point outside the mask is taken to its nearest cell" (seed: u32) {
  var rng = random.new(seed)
  (width, height) = (rng.between(1, 12), rng.between(1, 12))
  coverage = rng.float()
  mask = List.filled_by(width * height, _ => rng.chance(coverage))
  picture = Picture.new(width, height, List.filled(mask.size, 0), mask)
  middles = List
    .filled_by(mask.size, cell => Point.of_cell(cell % width, cell / width))
    .filter(middle => picture.contains(middle))

  for _ in 0..20 {
    point = Point { x: Cells.units(rng.below(1500)), y: Cells.units(rng.below(1500)) }
    found = picture.nearest_inside(point)
    if picture.contains(point) {
      expect found == point
    } else if found is some(nearest) {
      expect middles.has(nearest)
      expect middles.all(
        other => squared_distance(point, nearest) <= squared_distance(point, other)
      )
    } else {
      expect middles.is_empty()
    }
  }
}
