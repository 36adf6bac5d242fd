// Checks, on random pictures, that each round keeps the shares, the limits, the pins and the mask,
// and that drawings settle.

import random
import stipple { Dot, Drawing, Fate, Picture, PinOutsideMask, Point, Settings }
import ./helpers/scene { Scene, exact_center, pins, random_settings }

// Returns where the dots should be after these fates, having checked that each fate was allowed.
fn replay(before: Drawing, fates: [Fate]) -> List<Point> {
  expect fates.size == before.dots.size
  var points = List<Point>()
  for index, dot in before.dots {
    match fates[index] {
      :stayed => points.push(dot.point)
      :moved(point) => {
        expect not dot.is_pinned and point != dot.point
        points.push(point)
      }
      :split(offspring) => {
        expect dot.share > before.settings.upper
        if dot.is_pinned { points.push(dot.point) }
        points.extend(offspring)
        expect offspring.size + Int(dot.is_pinned) >= 2
      }
      :removed => expect dot.share < before.settings.lower and not dot.is_pinned
    }
  }

  points
}

fn expect_lawful_rounds(scene: Scene, edit drawing: Drawing, rounds: Int) {
  for _ in 0..rounds {
    before = drawing
    fates = drawing.step()
    expect drawing.dots.map(dot => dot.point) == replay(before, fates)
    expect pins(drawing.dots) == pins(before.dots)
    scene.expect_shared_out(drawing)
  }
}

test "every round keeps the rules, before and after the picture changes" (seed: u32) {
  var rng = random.new(seed)
  scene = Scene.random(edit rng)
  var drawing = Drawing.new(scene.picture(), random_settings(edit rng), scene.random_dots(edit rng))
  expect_lawful_rounds(scene, edit drawing, 6)

  next = Scene.random(edit rng)
  before = drawing
  if pins(before.dots).all(pin => next.covers(pin)) {
    drawing.set_picture(next.picture())
    next.expect_shared_out(drawing)
    expect pins(drawing.dots) == pins(before.dots)
    expect_lawful_rounds(next, edit drawing, 6)
  } else {
    expect drawing.set_picture(next.picture()) fails PinOutsideMask { .. }
    expect drawing.dots == before.dots
    expect_lawful_rounds(scene, edit drawing, 1)
  }
}

test "settling says whether a round changed nothing, and counts only the rounds that it ran" {
  var drawing = Drawing.new(Picture.unmasked(3, 1, [10, 20, 10]), Settings.new(10))
  expect not drawing.settle(max_rounds: 0)
  expect drawing.dots.size == 1 and drawing.rounds == 0
  expect not drawing.settle(max_rounds: 1)
  expect drawing.dots.map(dot => dot.share) == [10, 20, 10]
  expect drawing.settle(max_rounds: 1)
  expect drawing.rounds == 2
  expect not drawing.settle(max_rounds: 0)
}

// Expects that a dot is above the limit only if its share is one cell, which a pin has to be in.
fn expect_unburdened(scene: Scene, drawing: Drawing) {
  for index, cells in scene.cells_by_dot(drawing.dots) {
    Dot { point, share, is_pinned, .. } = drawing.dots[index]
    if share <= drawing.settings.upper { continue }
    expect cells.map(cell => cell.density) == [share]
    expect not is_pinned or (point.column(), point.row()) == (cells[0].column, cells[0].row)
  }
}

test "every drawing settles, and only a single cell can then be over the limit" (seed: u32) {
  var rng = random.new(seed)
  var scene = Scene.random(edit rng)
  var drawing = Drawing.new(scene.picture(), random_settings(edit rng), scene.random_dots(edit rng))
  for _ in 0..3 {
    expect drawing.settle()
    scene.expect_shared_out(drawing)
    expect_unburdened(scene, drawing)
    rng.shuffle(edit scene.densities)
    drawing.set_picture(scene.picture())
  }
}

test "a settled drawing has no empty free dot, and stays settled" (seed: u32) {
  var rng = random.new(seed)
  scene = Scene.random(edit rng)
  var drawing = Drawing.new(scene.picture(), random_settings(edit rng), scene.random_dots(edit rng))
  expect drawing.settle()
  dots = drawing.dots
  expect dots.all(dot => dot.is_pinned or dot.share > 0)
  for _ in 0..5 {
    expect drawing.settle(max_rounds: 1) and drawing.dots == dots
  }
}

test "with no tolerance, free dots come to rest at the centers of their shares" (seed: u32) {
  var rng = random.new(seed)
  scene = Scene.random(edit rng)
  settings = Settings.new(1, upper: Int.max_value(), tolerance: 0.0, patience: 500)
  var drawing = Drawing.new(scene.picture(), settings, scene.random_dots(edit rng))
  expect drawing.settle()

  // Positions are rounded to hundredths of a cell, and a center outside the mask can't be reached.
  for index, cells in scene.cells_by_dot(drawing.dots) {
    dot = drawing.dots[index]
    if dot.is_pinned or scene.mask.has(false) { continue }
    expect not cells.is_empty()
    (x, y) = exact_center(cells)
    expect (x - F64(dot.point.x)).abs() < 0.00501 and (y - F64(dot.point.y)).abs() < 0.00501
  }
}
