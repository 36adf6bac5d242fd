import random
import ./point { Cells }

fn sheet_of_two(gap: Int) -> Sheet { Sheet.new(10, 10, dot_count: 2, gap: gap, usual_radius: 100) }

// The two dots are 5 cells apart.
fn Sheet.drill_dot(edit self, index: Int, radius: Int) -> Bool {
  @drill(index, Disc { center: [Point { x: 2, y: 2 }, Point { x: 5, y: 6 }][index], radius })
}

fn Sheet.radii(self) -> List<Int> { @holes.map(hole => hole?.radius else 0) }

test "exactly the gap is enough, and a hole that's refused keeps its size" {
  var sheet = sheet_of_two(gap: 100)
  expect sheet.drill_dot(0, 100) and sheet.drill_dot(0, 150)
  expect not sheet.drill_dot(1, 251)
  expect sheet.radii() == [150, 0]
  expect sheet.drill_dot(1, 250)
  expect not sheet.drill_dot(0, 151)
  expect sheet.radii() == [150, 250]
}

test "a smaller drill leaves a hole as it is" {
  var sheet = sheet_of_two(gap: 0)
  expect sheet.drill_dot(0, 150) and sheet.drill_dot(0, 100)
  expect sheet.radii() == [150, 0]
}

test "the widest gap leaves room for one hole" {
  var sheet = sheet_of_two(gap: Int.max_value())
  expect sheet.drill_dot(1, 1) and sheet.drill_dot(1, 400)
  expect not sheet.drill_dot(0, 200)
}

test "a hole is refused just when trying every other finds one too close" (seed: u32) {
  var rng = random.new(seed)
  (columns, rows) = (rng.between(1, 30), rng.between(1, 30))
  step = [1, 50][rng.below(2)]
  places = List.filled_by(rng.between(1, 80), _ => Point {
    x: Cells.units(step * rng.below(100 * columns / step)),
    y: Cells.units(step * rng.below(100 * rows / step)),
  })

  gap = [0, 50, rng.below(600)][rng.below(3)]
  var sheet = Sheet.new(columns, rows, places.size, gap, usual_radius: rng.between(10, 200))
  var radii = List.filled(places.size, 0)
  for _ in 0..200 {
    index = rng.below(places.size)
    radius = radii[index] + [25, rng.between(1, 40), rng.between(1, 900)][rng.below(3)]
    fits = every other, place in places {
      (across, down) = (place.x - places[index].x, place.y - places[index].y)
      needed = radius + gap + radii[other]
      other == index
        or radii[other] == 0
        or across.units.pow(2) + down.units.pow(2) >= needed.pow(2)
    }

    expect sheet.drill(index, Disc { center: places[index], radius }) == fits
    if fits { radii[index] = radius }
    expect sheet.radii() == radii
  }
}
