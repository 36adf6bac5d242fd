// Checks that the dots adapt to a new picture where it has changed, and stay put elsewhere.

import stipple { Drawing, Picture, Settings }
import ./helpers/drawings { continued, gray, hasty, pin, ramp, restless_map, settled }
import ./helpers/scene { Scene }

const width = 160
const height = 40

fn gray_drawing() -> Drawing {
  settled(gray(width, height, 10), Settings.new(320), [pin(3, 3)])
}

// The same gray, with a mask that has only this many columns.
fn gray_up_to(columns: Int) -> Picture {
  Scene.of(width, height, (_, _) => 10).within((x, _) => x < columns).picture()
}

test "a change at one end leaves the dots at the other where they were" {
  var drawing = gray_drawing()
  far_dots = drawing.dots.filter(dot => dot.point.x >= 80)
  drawing.set_picture(Scene.of(width, height, (x, _) => if x < 20 { 30 } else { 10 }).picture())
  expect drawing.settle()
  expect drawing.dots.filter(dot => dot.point.x >= 80) == far_dots
  expect 65 <= drawing.dots.count(dot => dot.point.x < 20) <= 85  // That part is worth 75.
}

test "dots that a shrinking mask leaves behind are brought in, and then thinned out" {
  var drawing = gray_drawing()
  count = drawing.dots.size
  drawing.set_picture(gray_up_to(40))
  expect drawing.dots.size == count and drawing.dots.all(dot => dot.point.x < 40)
  expect drawing.settle()
  expect 45 <= drawing.dots.size <= 58  // That part is worth 50.
}

test "a drawing can fade to nothing and grow back" {
  var drawing = settled(gray(width, height, 10), Settings.new(320))
  for blank in [gray(width, height, 0), gray_up_to(0)] {
    drawing.set_picture(blank)
    expect drawing.settle() and drawing.dots.is_empty()
    drawing.set_picture(gray(width, height, 10))
    expect drawing.settle() and 190 <= drawing.dots.size <= 210
  }
}

type Change = darker | paler | masked

// Changes the left eighth of a scene.
fn changed(take scene: Scene, change: Change) -> Scene {
  for cell in 0..scene.mask.size {
    if cell % scene.width >= scene.width / 8 { continue }
    match change {
      :darker => scene.densities[cell] *= 3
      :paler => scene.densities[cell] /= 4
      :masked => scene.mask[cell] = false
    }
  }

  scene
}

// Expects that the right half stays, and that the left gets about as many dots as a new drawing
// has.
fn expect_local(before: Drawing, next: Scene) {
  half = next.width / 2
  after = continued(before, next)
  expect after.dots.filter(dot => dot.point.column() >= half)
    == before.dots.filter(dot => dot.point.column() >= half)

  found = after.dots.count(dot => dot.point.column() < half / 2)
  due = settled(next.picture(), before.settings).dots.count(dot => dot.point.column() < half / 2)
  expect (found - due).abs() * 4 <= due
}

test "a change at one end of a ramp leaves the other, with or without patience left" {
  drawing =
    settled(ramp().picture(), each(hasty(), Settings.new(4000), Settings.new(4000, patience: 3)))
  expect_local(drawing, changed(ramp(), each(Change.all)))
}

test "a dot map that never came to rest by itself changes only where its picture does" {
  set_time_limit(120s)
  (map, drawing) = restless_map()
  for change in Change.all { expect_local(drawing, changed(map, change)) }
}
