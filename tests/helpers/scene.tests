// Random inputs, and the rules that any drawing of them has to keep.

import random { Rng }
import stipple { Cells, Dot, Drawing, Picture, Point, Settings }
import ./plain

pub data Scene { width: Int, height: Int, densities: List<Int>, mask: List<Bool> }

pub data Cell { column: Int, row: Int, density: Int }

// Some scenes are nearly blank or nearly all masked out, and some have cells that outweigh a dot.
pub fn Scene.random(edit rng: Rng) -> Scene {
  (width, height) = (rng.between(1, 14), rng.between(1, 14))
  inked = [0.0, 0.1, 0.6, 1.0, 1.0][rng.below(5)]
  open = [0.0, 0.2, 0.7, 1.0, 1.0][rng.below(5)]
  darkest = [1, 9, 200, Int.max_value() / (width * height)][rng.below(4)]
  Scene {
    width,
    height,
    densities: List.filled_by(width * height, _ => {
      if rng.chance(inked) { rng.between(1, darkest) } else { 0 }
    }),
    mask: List.filled_by(width * height, _ => rng.chance(open)),
  }
}

pub fn Scene.of(width: Int, height: Int, density: fn(Int, Int) -> Int) -> Scene {
  densities = List.filled_by(width * height, cell => density(cell % width, cell / width))
  Scene { width, height, densities, mask: List.filled(width * height, true) }
}

// Gives the scene another mask, which has the cells at these columns and rows.
pub fn Scene.within(take self, is_inside: fn(Int, Int) -> Bool) -> Scene {
  mask = List.filled_by(@mask.size, cell => is_inside(cell % @width, cell / @width))
  Scene { ..self, mask }
}

// Returns towns of many sizes in nearly empty country.
pub fn Scene.dot_map(width: Int, height: Int, edit rng: Rng) -> Scene {
  towns = List.filled_by(12, _ => (rng.below(width), rng.below(height), rng.between(10, 200)))
  Scene.of(
    width,
    height,
    (x, y) => 1 + towns.sum(((column, row, area)) => {
      spread = area + (x - column) * (x - column) + (y - row) * (y - row)
      2000 * area * area / (spread * spread)
    }),
  )
}

pub fn Scene.picture(self) -> Picture { Picture.new(@width, @height, @densities, @mask) }

pub fn Scene.covers(self, point: Point) -> Bool {
  (column, row) = (point.x.to_int(:floor), point.y.to_int(:floor))
  column < @width and row < @height and @mask[row * @width + column]
}

// Free dots may be anywhere, even off the grid or on top of another.
pub fn Scene.random_dots(self, edit rng: Rng) -> List<Dot> {
  step = [1, 50][rng.below(2)]
  List.filled_by([0, 1, 4, 20][rng.below(4)], _ => {
    point = Point {
      x: Cells.units(step * rng.below((@width + 1) * 100 / step)),
      y: Cells.units(step * rng.below((@height + 1) * 100 / step)),
    }

    Dot { point, is_pinned: @covers(point) and rng.chance(0.3), share: rng.between(-9, 9) }
  })
}

pub fn random_settings(edit rng: Rng) -> Settings {
  amount = rng.between(1, [3, 40, 2000, Int.max_value() / 8][rng.below(4)])
  if rng.chance(0.5) { return Settings.new(amount) }
  Settings.new(
    amount,
    radius: [1e-290, 0.3, 2.0, 1e290][rng.below(4)] * (1.0 + rng.float()),
    lower: rng.between(1, amount),
    upper: rng.between(amount, 3 * amount),
    tolerance: [0.0, 0.02][rng.below(2)],
    patience: [0, 3, 100][rng.below(3)],
  )
}

pub fn pins(dots: [Dot]) -> List<Point> { dots.filter(dot => dot.is_pinned).map(dot => dot.point) }

// Returns the cells that make up each dot's share, leaving out those that add nothing to it.
pub fn Scene.cells_by_dot(self, dots: [Dot]) -> List<List<Cell>> {
  var cells = List.filled(dots.size, List<Cell>())
  for cell, density in @densities {
    if not @mask[cell] or density == 0 { continue }
    (column, row) = (cell % @width, cell / @width)
    cells[plain.nearest_dot(dots, column, row)].push(Cell { column, row, density })
  }

  cells
}

// Returns the x and y of the cells' weighted center.
pub fn exact_center(cells: [Cell]) -> (F64, F64) {
  weight = F64(cells.sum(cell => cell.density))
  var x = 0.5, y = 0.5
  for cell in cells {
    x += F64(cell.column) * F64(cell.density) / weight
    y += F64(cell.row) * F64(cell.density) / weight
  }

  (x, y)
}

// Expects that the dots are inside the mask, and that each holds the cells that are nearest to it
// and has a size to match.
pub fn Scene.expect_shared_out(self, drawing: Drawing) {
  expect drawing.dots.all(dot => @covers(dot.point))
  expect drawing.dots.map(dot => dot.share)
    == @cells_by_dot(drawing.dots).map(cells => cells.sum(cell => cell.density))
  for dot in drawing.dots { expect_sized(drawing.settings, dot) }
}

// Works back from a dot's area to the density that it shows.
fn expect_sized(settings: Settings, dot: Dot) {
  shown = (dot.radius / settings.radius).powi(2) * F64(settings.amount)
  due = F64(if dot.is_pinned and dot.share < settings.lower { settings.lower } else { dot.share })
  expect dot.radius >= 0.0 and (shown - due).abs() <= 1e-14 * due
}
