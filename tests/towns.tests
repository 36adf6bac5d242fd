// Checks that a map's towns are drawn where they are.

import stipple { Cells, Dot, Drawing, Picture, Point, Settings, Tooling }
import ./scene { Scene }

fn settled(take picture: Picture, settings: Settings, dots: [Dot] = []) -> Drawing {
  var drawing = Drawing.new(picture, settings, dots)
  expect drawing.settle()
  drawing
}

// Each town is a column, a row and the density of that one cell.
fn on_blank_paper(towns: [(Int, Int, Int)]) -> Picture {
  var densities = List.filled(200 * 100, 0)
  for (column, row, density) in towns { densities[row * 200 + column] = density }
  Picture.unmasked(200, 100, densities)
}

test "a pin on blank paper leaves each town a dot of its own" {
  picture = on_blank_paper([(60, 40, 50_000), (150, 30, 20_000), (180, 80, 8000)])
  pin = Dot.pinned(Point { x: 10, y: 10 })
  drawing = settled(picture, Settings.new(1000), [pin])
  expect drawing.dots.map(dot => (dot.point.x, dot.point.y, dot.share)).sorted()
    == [(10, 10, 0), (60.5, 40.5, 50_000), (150.5, 30.5, 20_000), (180.5, 80.5, 8000)]
  expect drawing.dots.filter(dot => dot.is_pinned).map(dot => dot.radius.to_fixed(2)) == ["0.82"]

  plan = drawing.cutting_plan(Tooling.new([1, 3, 5, 7], gap: 0, margin: 0))
  expect plan.holes.sorted_by(hole => hole.point.x).map(hole => hole.radius) == [1, 7, 5, 3]
}

// Returns each dot's place and share, on a map with one pin and a town in cell (60, 40).
fn beside_town(pin: Point, density: Int, patience: Size) -> List<(Point, Int)> {
  settings = Settings.new(1000, patience: patience)
  drawing = settled(on_blank_paper([(60, 40, density)]), settings, [Dot.pinned(pin)])
  drawing.dots.map(dot => (dot.point, dot.share))
}

test "a pin keeps a town only if it stands in that cell, or isn't above the limit" {
  (town, patience) = (Point.of_cell(60, 40), each(100, 0))
  (inside, next_door) = (Point { x: 60.2, y: 40.9 }, Point { x: 61, y: 40.5 })
  expect beside_town(inside, 50_000, patience) == [(inside, 50_000)]
  expect beside_town(next_door, 50_000, patience) == [(next_door, 0), (town, 50_000)]

  far = Point { x: 10, y: 10 }
  expect beside_town(far, 1333, patience) == [(far, 1333)]
  expect beside_town(far, 1334, patience) == [(far, 0), (town, 1334)]
}

fn has_dot_within(drawing: Drawing, reach: Int, place: Point) -> Bool {
  drawing.dots.any(dot => {
    (dot.point.x - place.x).units.pow(2) + (dot.point.y - place.y).units.pow(2)
      <= (100 * reach).pow(2)
  })
}

// Returns a ground of density 1, with a square town halfway down it.
fn on_faint_ground(left: Int, side: Int, density: Int) -> Picture {
  top = 50 - side / 2
  scene = Scene.of(100, 100, (x, y) => {
    if left <= x < left + side and top <= y < top + side { density } else { 1 }
  })

  scene.picture()
}

test "a dot finds a town on faint ground, and follows it" {
  settings = Settings.new(170_000)
  var drawing = settled(on_faint_ground(left: 18, side: 4, density: 10_000), settings)
  expect drawing.dots.size == 1 and has_dot_within(drawing, 4, Point { x: 21.76, y: 50 })

  drawing.set_picture(on_faint_ground(left: 63, side: 4, density: 10_000))
  expect drawing.settle()
  expect drawing.dots.size == 1 and has_dot_within(drawing, 4, Point { x: 64.12, y: 50 })

  wide = settled(on_faint_ground(left: 10, side: 20, density: 400), settings)
  expect wide.dots.size == 1 and has_dot_within(wide, 20, Point { x: 21.77, y: 50 })
}

fn twenty_towns(left: Int) -> Picture {
  scene = Scene.of(500, 400, (x, y) => {
    if left <= x % 100 < left + 4 and 48 <= y % 100 < 52 { 10_000 } else { 1 }
  })

  scene.picture()
}

test "twenty towns each have a dot, before and after they move" {
  var drawing = Drawing.new(twenty_towns(33), Settings.new(170_000))
  for left in [33, 63] {
    drawing.set_picture(twenty_towns(left))
    expect drawing.settle() and drawing.dots.size == 20
    for town in 0..20 {
      middle = Point { x: Cells(town % 5 * 100 + left + 2), y: Cells(town / 5 * 100 + 50) }
      expect has_dot_within(drawing, 7, middle)
    }
  }
}
