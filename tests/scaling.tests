// Checks that work grows with the cells plus the dots, and not with the two multiplied. The inputs
// are large enough that a product runs past a test's limit on steps, on any machine.

import stipple { Dot, Drawing, Picture, Point, Settings }

const length = 100_000

type Strip = wide | tall

fn Strip.cell(self, along: Int) -> Point {
  if self is :wide { Point.of_cell(along, 0) } else { Point.of_cell(0, along) }
}

fn Strip.picture(self, mask: [Bool]) -> Picture {
  (width, height) = if self is :wide { (mask.size, 1) } else { (1, mask.size) }
  Picture.new(width, height, List.filled(mask.size, 1), mask)
}

// Returns where the dots are after a change of picture, having started with one on every cell.
fn places_after(strip: Strip, take next: Picture) -> List<Point> {
  dots = List.filled_by(length, along => Dot { point: strip.cell(along) })
  var drawing = Drawing.new(strip.picture(List.filled(length, true)), Settings.new(1), dots)
  drawing.set_picture(next)
  places = drawing.dots.map(dot => dot.point)
  expect drawing.settle(max_rounds: 3)
  places
}

test "dots come in from far outside the mask, whichever way a strip lies" {
  strip = each(Strip.all)
  open = each(List<Int>(), [0], [length - 1], [0, length - 1])
  mask = List.filled_by(length, along => open.has(along))
  nearest = List.filled_by(length, along => open.min_by(cell => (cell - along).abs()))
  expect places_after(strip, strip.picture(mask))
    == nearest.filter_map(found => found.map(cell => strip.cell(cell)))
}

test "dots come in from far off the grid, whichever way a strip lies" {
  (before, after) = (each(Strip.all), each(Strip.all))
  size = if before == after { 1 } else { length }
  expect places_after(before, after.picture(List.filled(size, true)))
    == List.filled(length, Point.of_cell(0, 0))
}
