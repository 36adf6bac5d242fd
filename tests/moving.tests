// Checks where a dot moves to, and when it rests. towns.tests has the cases on faint ground.

import stipple { Dot, Drawing, Picture, Point, Settings }

fn drawing_of(picture: Picture, dots: [Dot], tolerance: F64 = 0.0) -> Drawing {
  Drawing.new(picture, Settings.new(1, upper: Int.max_value(), tolerance: tolerance), from: dots)
}

test "a dot moves to the weighted center of its share, and then rests" {
  var drawing = drawing_of(Picture.unmasked(3, 2, [1, 0, 0, 0, 0, 2]), [])
  expect drawing.step() == [:moved(Point { x: 1.83, y: 1.17 })]
  expect drawing.step() == [:stayed]
}

test "the center is exact for the heaviest cells" {
  quarter = Int.max_value() / 4
  var drawing = drawing_of(Picture.unmasked(5, 1, [quarter, 0, 0, 0, 3 * quarter]), [])
  expect drawing.step() == [:moved(Point { x: 3.5, y: 0.5 })]
}

test "a center outside the mask is approached as nearly as the mask allows" {
  picture = Picture.new(5, 1, [1, 0, 0, 0, 2], [true, true, false, false, true])
  var drawing = drawing_of(picture, [Dot { point: Point { x: 0, y: 0 } }])
  expect drawing.settle()
  expect drawing.dots[0].point == Point { x: 4.5, y: 0.5 }
}

test "a dot stays put within the tolerance" {
  picture = Picture.unmasked(10, 10, List.filled(100, 1))
  var near = drawing_of(picture, [Dot { point: Point { x: 5.9, y: 5 } }], tolerance: 0.1)
  expect near.step() == [:stayed]
  var far = drawing_of(picture, [Dot { point: Point { x: 6.1, y: 5 } }], tolerance: 0.1)
  expect far.step() == [:moved(Point { x: 5, y: 5 })]
}

test "a free dot settles beside a pin, which stays off center" {
  pin = Dot.pinned(Point { x: 0, y: 0.5 })
  picture = Picture.unmasked(9, 1, List.filled(9, 1))
  var drawing = drawing_of(picture, [pin, Dot { point: Point { x: 1.2, y: 0.5 } }])
  expect not drawing.settle(max_rounds: 1)
  expect drawing.settle()
  expect drawing.dots.map(dot => (dot.point.x, dot.share)) == [(0, 3), (6, 6)]
}
