import json
import stipple { Dot, Drawing, Picture, Point, Settings }
import ./helpers/drawings { gray, pin, settled }
import ./helpers/scene { Scene }

const width = 160
const height = 40

fn gray_drawing() -> Drawing {
  settled(gray(width, height, 10), Settings.new(320), [pin(3, 3)])
}

// The same gray, with a mask that has only this many columns.
fn gray_up_to(columns: Int) -> Picture {
  Scene.of(width, height, (_, _) => 10).within((x, _) => x < columns).picture()
}

test "the same picture again changes nothing" {
  var drawing = gray_drawing()
  (dots, rounds) = (drawing.dots, drawing.rounds)
  drawing.set_picture(gray(width, height, 10))
  expect drawing.settle()
  expect drawing.rounds == rounds + 1 and drawing.dots == dots
}

test "a change at one end leaves the dots at the other where they were" {
  var drawing = gray_drawing()
  far_dots = drawing.dots.filter(dot => dot.point.x >= 80)
  drawing.set_picture(Scene.of(width, height, (x, _) => if x < 20 { 30 } else { 10 }).picture())
  expect drawing.settle()
  expect drawing.dots.filter(dot => dot.point.x >= 80) == far_dots
  expect 65 <= drawing.dots.count(dot => dot.point.x < 20) <= 85  // That part is worth 75.
}

test "dots that a shrinking mask leaves behind are brought in, and then thinned out" {
  var drawing = gray_drawing()
  count = drawing.dots.size
  drawing.set_picture(gray_up_to(40))
  expect drawing.dots.size == count and drawing.dots.all(dot => dot.point.x < 40)
  expect drawing.settle()
  expect 45 <= drawing.dots.size <= 58  // That part is worth 50.
}

test "a drawing can fade to nothing and grow back" {
  var drawing = settled(gray(width, height, 10), Settings.new(320))
  for blank in [gray(width, height, 0), gray_up_to(0)] {
    drawing.set_picture(blank)
    expect drawing.settle() and drawing.dots.is_empty()
    drawing.set_picture(gray(width, height, 10))
    expect drawing.settle() and 190 <= drawing.dots.size <= 210
  }
}

test "dots that were saved as JSON carry on just as the drawing does" {
  var drawing = gray_drawing()
  saved = json.encode(drawing.dots)
  ramp = Scene.of(width, height, (x, _) => x / 8).picture()
  var restored = Drawing.new(ramp, drawing.settings, from: json.decode<List<Dot>>(saved))
  drawing.set_picture(ramp)
  expect drawing.settle() and restored.settle()
  expect restored.dots == drawing.dots
}

test "JSON needs only a dot's position, which has to be on some grid" {
  expect json.decode<Dot>(`{"point":{"x":1.25,"y":7}}`) == Dot { point: Point { x: 1.25, y: 7 } }
  expect json.try_decode<Dot>(`{"point":{"x":-1,"y":7}}`) is none
}

test "a tall strip's mask can be emptied, within a test's limit on steps" {
  (count, blank) = (50_000, List.filled(50_000, 0))
  dots = List.filled_by(count, row => Dot { point: Point.of_cell(0, row) })
  var drawing = Drawing.new(Picture.unmasked(1, count, blank), Settings.new(1), dots)
  drawing.set_picture(Picture.new(1, count, blank, List.filled(count, false)))
  expect drawing.dots.is_empty()
}
