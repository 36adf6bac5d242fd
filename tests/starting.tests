import random
import stipple { Dot, Drawing, Picture, PinOutsideMask, Point, Settings }
import ./scene { Scene, pins, random_settings }

test "a drawing starts as one dot that holds everything" {
  drawing = Drawing.new(Picture.unmasked(3, 1, [10, 20, 10]), Settings.new(10, radius: 0.25))
  expect drawing.dots == [Dot { point: Point { x: 1.5, y: 0.5 }, share: 40, radius: 0.5 }]
}

test "a blank picture has no dots" {
  expect Drawing.new(Picture.unmasked(2, 1, [0, 0]), Settings.new(1)).dots.is_empty()
  expect Drawing.new(Picture.unmasked(0, 3, []), Settings.new(1)).dots.is_empty()
}

test "outside the mask, a free dot is brought in and a pin is refused" {
  picture = Picture.new(3, 1, [1, 2, 4], [true, true, false])
  point = Point { x: 2.5, y: 0.5 }
  drawing = Drawing.new(picture, Settings.new(3), from: [Dot { point }])
  expect drawing.dots == [Dot { point: Point { x: 1.5, y: 0.5 }, share: 3, radius: 1.0 }]

  expect Drawing.new(picture, Settings.new(3), from: [
    Dot { point },
    Dot.pinned(point),
  ]) fails PinOutsideMask { index: 1, .. }
}

test "any dots share out the picture, and none is lost on the way in" (seed: u32) {
  var rng = random.new(seed)
  scene = Scene.random(edit rng)
  dots = scene.random_dots(edit rng)
  drawing = Drawing.new(scene.picture(), random_settings(edit rng), from: dots)
  scene.expect_shared_out(drawing)
  expect pins(drawing.dots) == pins(dots)
  if scene.mask.has(true) and not dots.is_empty() { expect drawing.dots.size == dots.size }
}
