// Checks what becomes of dots that are in the very same place.

import stipple { Dot, Drawing, Picture, Point, Settings }

const center = Point { x: 1.5, y: 1.5 }

fn square_with(dots: [Dot], patience: Size = 100) -> Drawing {
  Drawing.new(Picture.unmasked(3, 3, List.filled(9, 1)), Settings.new(9, patience: patience), dots)
}

// Returns each dot's place, whether it's pinned, and its share.
fn holdings(drawing: Drawing) -> List<(Point, Bool, Int)> {
  drawing.dots.map(dot => (dot.point, dot.is_pinned, dot.share))
}

test "a pin takes the cells of a free dot in its place, which goes with or without patience" {
  var drawing = square_with([Dot { point: center }, Dot.pinned(center)], patience: each(100, 0))
  expect holdings(drawing) == [(center, false, 0), (center, true, 9)]
  expect drawing.step() == [:removed, :stayed]
  expect drawing.settle()
  expect holdings(drawing) == [(center, true, 9)]
}

test "two pins in one place both stay, and the first has the cells" {
  var drawing = square_with([Dot { point: center }, Dot.pinned(center), Dot.pinned(center)])
  expect holdings(drawing) == [(center, false, 0), (center, true, 9), (center, true, 0)]
  expect drawing.settle()
  expect holdings(drawing) == [(center, true, 9), (center, true, 0)]
}

test "a free dot that a new mask brings onto a pin goes" {
  (left, right) = (Point { x: 0.5, y: 0.5 }, Point { x: 1.5, y: 0.5 })
  dots = [Dot { point: left }, Dot.pinned(right)]
  var drawing = Drawing.new(Picture.unmasked(2, 1, [10, 10]), Settings.new(10, patience: 0), dots)
  expect drawing.settle()
  drawing.set_picture(Picture.new(2, 1, [10, 10], [false, true]))
  expect holdings(drawing) == [(right, false, 0), (right, true, 10)]
  expect drawing.settle()
  expect holdings(drawing) == [(right, true, 10)]
}

test "a pin doesn't win a tie with a dot in another place" {
  dots = [Dot { point: Point { x: 0.5, y: 0.5 } }, Dot.pinned(Point { x: 2.5, y: 0.5 })]
  drawing = Drawing.new(Picture.unmasked(3, 1, [10, 4, 10]), Settings.new(12), dots)
  expect drawing.dots.map(dot => dot.share) == [14, 10]
}
