// Checks what becomes of dots that are in the very same place.

import random
import stipple { Dot, Drawing, Picture, Point, Settings }
import ./helpers/scene { Scene, random_settings }

const center = Point { x: 1.5, y: 1.5 }

fn square_with(dots: [Dot], patience: Size = 100) -> Drawing {
  Drawing.new(Picture.unmasked(3, 3, List.filled(9, 1)), Settings.new(9, patience: patience), dots)
}

// Returns each dot's place, whether it's pinned, and its share.
fn holdings(drawing: Drawing) -> List<(Point, Bool, Int)> {
  drawing.dots.map(dot => (dot.point, dot.is_pinned, dot.share))
}

test "a pin takes the cells of a free dot in its place, which goes with or without patience" {
  var drawing = square_with([Dot { point: center }, Dot.pinned(center)], patience: each(100, 0))
  expect holdings(drawing) == [(center, false, 0), (center, true, 9)]
  expect drawing.step() == [:removed, :stayed]
  expect drawing.settle()
  expect holdings(drawing) == [(center, true, 9)]
}

test "two pins in one place both stay, and the first has the cells" {
  var drawing = square_with([Dot { point: center }, Dot.pinned(center), Dot.pinned(center)])
  expect holdings(drawing) == [(center, false, 0), (center, true, 9), (center, true, 0)]
  expect drawing.settle()
  expect holdings(drawing) == [(center, true, 9), (center, true, 0)]
}

test "a free dot that a new mask brings onto a pin goes" {
  (left, right) = (Point { x: 0.5, y: 0.5 }, Point { x: 1.5, y: 0.5 })
  dots = [Dot { point: left }, Dot.pinned(right)]
  var drawing = Drawing.new(Picture.unmasked(2, 1, [10, 10]), Settings.new(10, patience: 0), dots)
  expect drawing.settle()
  drawing.set_picture(Picture.new(2, 1, [10, 10], [false, true]))
  expect holdings(drawing) == [(right, false, 0), (right, true, 10)]
  expect drawing.settle()
  expect holdings(drawing) == [(right, true, 10)]
}

test "a pin doesn't win a tie with a dot in another place" {
  dots = [Dot { point: Point { x: 0.5, y: 0.5 } }, Dot.pinned(Point { x: 2.5, y: 0.5 })]
  drawing = Drawing.new(Picture.unmasked(3, 1, [10, 4, 10]), Settings.new(12), dots)
  expect drawing.dots.map(dot => dot.share) == [14, 10]
}

fn expect_no_hole_twice(scene: Scene, edit drawing: Drawing) {
  scene.expect_shared_out(drawing)
  expect drawing.settle()
  scene.expect_shared_out(drawing)
  for dot in drawing.dots {
    expect dot.is_pinned or drawing.dots.count(other => other.point == dot.point) == 1
  }
}

test "no free dot settles in the same place as another dot, however it got there" (seed: u32) {
  var rng = random.new(seed)
  var scene = Scene.random(edit rng)

  // The places are middles of cells, since that's where a mask sends the dots that it leaves out.
  places = List.filled_by(rng.between(1, 6), _ => {
    Point.of_cell(rng.below(scene.width), rng.below(scene.height))
  })

  dots = List.filled_by(rng.between(2, 12), _ => {
    point = places[rng.below(places.size)]
    Dot { point, is_pinned: scene.covers(point) and rng.chance(0.4) }
  })

  var drawing = Drawing.new(scene.picture(), random_settings(edit rng), dots)
  expect_no_hole_twice(scene, edit drawing)

  kept = rng.float()
  for cell, edit is_inside in scene.mask {
    point = Point.of_cell(cell % scene.width, cell / scene.width)
    is_inside = dots.has(Dot.pinned(point)) or rng.chance(kept)
  }

  drawing.set_picture(scene.picture())
  expect_no_hole_twice(scene, edit drawing)
}
