// Checks that a map's towns are drawn where they are.

import stipple { Dot, Drawing, Picture, Point, Settings, Tooling }
import ./scene { Scene }

fn settled(take picture: Picture, settings: Settings, dots: [Dot] = []) -> Drawing {
  var drawing = Drawing.new(picture, settings, dots)
  expect drawing.settle()
  drawing
}

// Each town is a column, a row and the density of that one cell.
fn on_blank_paper(towns: [(Int, Int, Int)]) -> Picture {
  var densities = List.filled(200 * 100, 0)
  for (column, row, density) in towns { densities[row * 200 + column] = density }
  Picture.unmasked(200, 100, densities)
}

test "a pin on blank paper leaves each town a dot of its own" {
  picture = on_blank_paper([(60, 40, 50_000), (150, 30, 20_000), (180, 80, 8000)])
  pin = Dot.pinned(Point { x: 10, y: 10 })
  drawing = settled(picture, Settings.new(1000), [pin])
  expect drawing.dots.map(dot => (dot.point.x, dot.point.y, dot.share)).sorted()
    == [(10, 10, 0), (60.5, 40.5, 50_000), (150.5, 30.5, 20_000), (180.5, 80.5, 8000)]
  expect drawing.dots.filter(dot => dot.is_pinned).map(dot => dot.radius.to_fixed(2)) == ["0.82"]

  plan = drawing.cutting_plan(Tooling.new([1, 3, 5, 7], gap: 0, margin: 0))
  expect plan.holes.sorted_by(hole => hole.point.x).map(hole => hole.radius) == [1, 7, 5, 3]
}

// Returns each dot's place and share, on a map with one pin and a town in cell (60, 40).
fn beside_town(pin: Point, density: Int, patience: Size) -> List<(Point, Int)> {
  settings = Settings.new(1000, patience: patience)
  drawing = settled(on_blank_paper([(60, 40, density)]), settings, [Dot.pinned(pin)])
  drawing.dots.map(dot => (dot.point, dot.share))
}

test "a pin keeps a town only if it stands in that cell, or isn't above the limit" {
  (town, patience) = (Point.of_cell(60, 40), each(100, 0))
  (inside, next_door) = (Point { x: 60.2, y: 40.9 }, Point { x: 61, y: 40.5 })
  expect beside_town(inside, 50_000, patience) == [(inside, 50_000)]
  expect beside_town(next_door, 50_000, patience) == [(next_door, 0), (town, 50_000)]

  far = Point { x: 10, y: 10 }
  expect beside_town(far, 1333, patience) == [(far, 1333)]
  expect beside_town(far, 1334, patience) == [(far, 0), (town, 1334)]
}
