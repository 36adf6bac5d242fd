// Checks when a dot splits, and into what. towns.tests has the pin that holds a distant town.

import stipple { Dot, Drawing, Picture, Point, Settings }

test "a dot splits just above the upper limit, and not at it" {
  settings = Settings.new(10, lower: 1, upper: 12)
  var full = Drawing.new(Picture.unmasked(3, 1, [6, 0, 6]), settings)
  expect full.step() == [:stayed]

  var over = Drawing.new(Picture.unmasked(3, 1, [6, 0, 7]), settings)
  expect over.step() == [:split([Point.of_cell(0, 0), Point.of_cell(2, 0)])]
  expect over.dots.map(dot => dot.share) == [6, 7]
}

test "a dot splits into as many as its share is worth" {
  var drawing = Drawing.new(Picture.unmasked(60, 50, List.filled(3000, 7)), Settings.new(300))
  _ = drawing.step()
  expect drawing.dots.size == 70
}

test "a cell is never divided, however heavy it is" {
  picture = Picture.unmasked(2, 2, [Int.max_value() - 5, 0, 0, 5])
  var drawing = Drawing.new(picture, Settings.new(1))
  expect drawing.settle()
  expect drawing.dots.map(dot => dot.share).sorted() == [5, Int.max_value() - 5]
}

test "an overloaded pin stays, and new dots appear around it" {
  pin = Dot.pinned(Point { x: 0.1, y: 0.9 })
  var drawing = Drawing.new(Picture.unmasked(3, 1, [5, 5, 5]), Settings.new(5), from: [pin])
  expect drawing.settle()
  expect drawing.dots.map(dot => dot.point) == [pin.point, Point.of_cell(1, 0), Point.of_cell(2, 0)]
}

test "a split isn't undone by a speck of mask between its pieces" {
  // The center of any two corners is as near to the blank middle as it is to them.
  mask = List.filled_by(49, cell => [0, 6, 24, 42, 48].has(cell))
  densities = List.filled_by(49, cell => if cell == 24 { 0 } else { 1 })
  var drawing = Drawing.new(Picture.new(7, 7, densities, mask), Settings.new(2, lower: 1, upper: 3))
  expect drawing.settle()
  expect drawing.dots.all(dot => 1 <= dot.share <= 3)
}
