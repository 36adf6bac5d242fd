// Checks the dots that a drawing starts with.

import random
import stipple { Dot, Drawing, Picture, PinOutsideMask, Point, Settings }
import ./helpers/scene { Scene, pins, random_settings }

test "a drawing starts as one dot that holds everything" {
  drawing = Drawing.new(Picture.unmasked(3, 1, [10, 20, 10]), Settings.new(10, radius: 0.25))
  expect drawing.dots == [Dot { point: Point { x: 1.5, y: 0.5 }, share: 40, radius: 0.5 }]
}

test "a blank picture has no dots" {
  expect Drawing.new(Picture.unmasked(2, 1, [0, 0]), Settings.new(1)).dots.is_empty()
  expect Drawing.new(Picture.unmasked(0, 3, []), Settings.new(1)).dots.is_empty()
}

test "outside the mask, a free dot is brought in and a pin is refused" {
  picture = Picture.new(3, 1, [1, 2, 4], [true, true, false])
  point = Point { x: 2.5, y: 0.5 }
  drawing = Drawing.new(picture, Settings.new(3), from: [Dot { point }])
  expect drawing.dots == [Dot { point: Point { x: 1.5, y: 0.5 }, share: 3, radius: 1.0 }]

  expect Drawing.new(picture, Settings.new(3), from: [
    Dot { point },
    Dot.pinned(point),
  ]) fails PinOutsideMask { index: 1, .. }
}

test "any dots share out the picture, and none is lost on the way in" (seed: u32) {
  var rng = random.new(seed)
  scene = Scene.random(edit rng)
  dots = scene.random_dots(edit rng)
  drawing = Drawing.new(scene.picture(), random_settings(edit rng), from: dots)
  scene.expect_shared_out(drawing)
  expect pins(drawing.dots) == pins(dots)
  if scene.mask.has(true) and not dots.is_empty() { expect drawing.dots.size == dots.size }
}

// Returns where a dot starts if it's given in the middle of 3 by 3 cells, and the mask has these.
fn start_among(cells: [Int]) -> Point {
  picture = Picture.new(3, 3, List.filled(9, 1), List.filled_by(9, cell => cells.has(cell)))
  Drawing.new(picture, Settings.new(9), [Dot { point: Point.of_cell(1, 1) }]).dots[0].point
}

test "of equally near cells, a dot is brought to its own row, or else above, and to the left" {
  expect start_among([0, 1, 2, 3, 5, 6, 7, 8]) == Point { x: 0.5, y: 1.5 }
  expect start_among([0, 1, 2, 6, 7, 8]) == Point { x: 1.5, y: 0.5 }
  expect start_among([0, 2, 6, 8]) == Point { x: 0.5, y: 0.5 }
  expect start_among([5, 7]) == Point { x: 2.5, y: 1.5 }
}
