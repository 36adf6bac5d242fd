// Checks every rule in NOTES.md after each round, on random pictures.

import random
import stipple { Dot, Drawing, Fate, PinOutsideMask, Point }
import ./plain
import ./scene { Scene, pins, random_settings }

// Returns where the dots should be after these fates, having checked that each fate was allowed.
fn replay(before: Drawing, fates: [Fate]) -> List<Point> {
  expect fates.size == before.dots.size
  var points = List<Point>()
  for index, dot in before.dots {
    match fates[index] {
      :stayed => points.push(dot.point)
      :moved(point) => {
        expect not dot.is_pinned and point != dot.point
        points.push(point)
      }
      :split(offspring) => {
        expect dot.share > before.settings.upper
        if dot.is_pinned { points.push(dot.point) }
        points.extend(offspring)
        expect offspring.size + Int(dot.is_pinned) >= 2
      }
      :removed => expect dot.share < before.settings.lower and not dot.is_pinned
    }
  }

  points
}

fn expect_lawful_rounds(scene: Scene, edit drawing: Drawing, rounds: Int) {
  for _ in 0..rounds {
    before = drawing
    fates = drawing.step()
    expect drawing.dots.map(dot => dot.point) == replay(before, fates)
    expect pins(drawing.dots) == pins(before.dots)
    scene.expect_shared_out(drawing)
  }
}

test "every round keeps the rules, before and after the picture changes" (seed: u32) {
  var rng = random.new(seed)
  scene = Scene.random(edit rng)
  var drawing = Drawing.new(scene.picture(), random_settings(edit rng), scene.random_dots(edit rng))
  expect_lawful_rounds(scene, edit drawing, 6)

  next = Scene.random(edit rng)
  before = drawing
  if pins(before.dots).all(pin => next.covers(pin)) {
    drawing.set_picture(next.picture())
    next.expect_shared_out(drawing)
    expect pins(drawing.dots) == pins(before.dots)
    expect_lawful_rounds(next, edit drawing, 6)
  } else {
    expect drawing.set_picture(next.picture()) fails PinOutsideMask { .. }
    expect drawing.dots == before.dots
    expect_lawful_rounds(scene, edit drawing, 1)
  }
}

test "every drawing settles, and only a single cell can then be over the limit" (seed: u32) {
  var rng = random.new(seed)
  scene = Scene.random(edit rng)
  var drawing = Drawing.new(scene.picture(), random_settings(edit rng), scene.random_dots(edit rng))
  expect drawing.settle()
  scene.expect_shared_out(drawing)

  points = drawing.dots.map(dot => dot.point)
  for cell, density in scene.densities {
    if not scene.mask[cell] or density == 0 { continue }
    share = drawing.dots[plain.nearest_dot(points, cell % scene.width, cell / scene.width)].share
    expect share <= drawing.settings.upper or share == density
  }
}
