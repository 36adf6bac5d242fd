// Checks that work grows with the cells plus the dots, and not with the two multiplied. The inputs
// are large enough that a product runs past a test's limit on steps, on any machine.

import math { tau }
import stipple { Dot, Drawing, Fate, Picture, Point, Settings }

const length = 100_000

type Strip = wide | tall

fn Strip.cell(self, along: Int) -> Point {
  if self is :wide { Point.of_cell(along, 0) } else { Point.of_cell(0, along) }
}

fn Strip.picture(self, mask: [Bool]) -> Picture {
  (width, height) = if self is :wide { (mask.size, 1) } else { (1, mask.size) }
  Picture.new(width, height, List.filled(mask.size, 1), mask)
}

// Returns where the dots are after a change of picture, having started with one on every cell.
fn places_after(strip: Strip, take next: Picture) -> List<Point> {
  dots = List.filled_by(length, along => Dot { point: strip.cell(along) })
  var drawing = Drawing.new(strip.picture(List.filled(length, true)), Settings.new(1), dots)
  drawing.set_picture(next)
  places = drawing.dots.map(dot => dot.point)
  expect drawing.settle(max_rounds: 3)
  places
}

test "dots come in from far outside the mask, whichever way a strip lies" {
  strip = each(Strip.all)
  open = each(List<Int>(), [0], [length - 1], [0, length - 1])
  mask = List.filled_by(length, along => open.has(along))
  nearest = List.filled_by(length, along => open.min_by(cell => (cell - along).abs()))
  expect places_after(strip, strip.picture(mask))
    == nearest.filter_map(found => found.map(cell => strip.cell(cell)))
}

test "dots come in from far off the grid, whichever way a strip lies" {
  (before, after) = (each(Strip.all), each(Strip.all))
  size = if before == after { 1 } else { length }
  expect places_after(before, after.picture(List.filled(size, true)))
    == List.filled(length, Point.of_cell(0, 0))
}

test "a tall strip's mask can be emptied, within a test's limit on steps" {
  (count, blank) = (50_000, List.filled(50_000, 0))
  dots = List.filled_by(count, row => Dot { point: Point.of_cell(0, row) })
  var drawing = Drawing.new(Picture.unmasked(1, count, blank), Settings.new(1), dots)
  drawing.set_picture(Picture.new(1, count, blank, List.filled(count, false)))
  expect drawing.dots.is_empty()
}

const side = 2400

type Border = rows | columns | ring

fn Border.points(self) -> List<Point> {
  List.filled_by(2 * side, index => {
    (along, edge) = (index / 2, index % 2 * (side - 1))
    angle = tau * F64(index) / F64(2 * side)
    match self {
      :rows => Point.of_cell(along, edge)
      :columns => Point.of_cell(edge, along)
      :ring => Point.of_cell(stretched(angle.cos()), stretched(angle.sin()))
    }
  })
}

// Takes -1 to the first cell of a side, and 1 to the last.
fn stretched(place: F64) -> Int { ((place + 1.0) * F64(side / 2)).to_int_clamped(0, side - 1) }

// Returns what becomes of a free dot in the middle of a faint panel that has pins around it. Each
// pin in the lower part has a cell of this density.
fn fate_in_middle(border: Border, settings: Settings, density: Int) -> Fate {
  pins = border.points().map(point => Dot.pinned(point))
  var densities = List.filled(side * side, 1)
  for pin in pins {
    if pin.point.row() > side * 5 / 8 {
      densities[pin.point.row() * side + pin.point.column()] = density
    }
  }

  middle = Dot { point: Point.of_cell(side / 2, side / 2) }
  var drawing = Drawing.new(Picture.unmasked(side, side, densities), settings, pins + [middle])
  drawing.step()[pins.size]
}

test "a dot with a million cells and thousands of neighbors is removed, spared or split" {
  border = each(Border.all)
  roomy = Settings.new(10_000_000)
  expect fate_in_middle(border, roomy, roomy.amount) is :removed
  expect fate_in_middle(border, roomy, roomy.upper) is :stayed
  expect fate_in_middle(border, Settings.new(100_000), 1) is :split(_)
}
