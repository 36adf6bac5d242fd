import json
import stipple { Dot, Drawing, Picture, Point, Settings }

const width = 160
const height = 40

fn picture_of(density: fn(Int) -> Int, is_inside: fn(Int) -> Bool) -> Picture {
  columns = List.filled_by(width * height, cell => cell % width)
  Picture.new(width, height, columns.map(x => density(x)), columns.map(x => is_inside(x)))
}

fn gray() -> Picture { picture_of(_ => 10, _ => true) }

fn gray_drawing() -> Drawing {
  var drawing = Drawing.new(gray(), Settings.new(320), from: [Dot.pinned(Point { x: 3, y: 3 })])
  expect drawing.settle()
  drawing
}

test "the same picture again changes nothing" {
  var drawing = gray_drawing()
  (dots, rounds) = (drawing.dots, drawing.rounds)
  drawing.set_picture(gray())
  expect drawing.settle()
  expect drawing.rounds == rounds + 1 and drawing.dots == dots
}

test "a change at one end leaves the dots at the other where they were" {
  var drawing = gray_drawing()
  far_dots = drawing.dots.filter(dot => dot.point.x >= 80)
  drawing.set_picture(picture_of(x => if x < 20 { 30 } else { 10 }, _ => true))
  expect drawing.settle()
  expect drawing.dots.filter(dot => dot.point.x >= 80) == far_dots
  expect 65 <= drawing.dots.count(dot => dot.point.x < 20) <= 85  // That part is worth 75.
}

test "dots that a shrinking mask leaves behind are brought in, and then thinned out" {
  var drawing = gray_drawing()
  count = drawing.dots.size
  drawing.set_picture(picture_of(_ => 10, x => x < 40))
  expect drawing.dots.size == count and drawing.dots.all(dot => dot.point.x < 40)
  expect drawing.settle()
  expect 45 <= drawing.dots.size <= 58  // That part is worth 50.
}

test "a drawing can fade to nothing and grow back" {
  var drawing = Drawing.new(gray(), Settings.new(320))
  expect drawing.settle()
  for blank in [picture_of(_ => 0, _ => true), picture_of(_ => 10, _ => false)] {
    drawing.set_picture(blank)
    expect drawing.settle() and drawing.dots.is_empty()
    drawing.set_picture(gray())
    expect drawing.settle() and 190 <= drawing.dots.size <= 210
  }
}

test "dots that were saved as JSON carry on just as the drawing does" {
  var drawing = gray_drawing()
  saved = json.encode(drawing.dots)
  ramp = picture_of(x => x / 8, _ => true)
  var restored = Drawing.new(ramp, drawing.settings, from: json.decode<List<Dot>>(saved))
  drawing.set_picture(ramp)
  expect drawing.settle() and restored.settle()
  expect restored.dots == drawing.dots
}

test "JSON needs only a dot's position, which has to be on some grid" {
  expect json.decode<Dot>(`{"point":{"x":1.25,"y":7}}`) == Dot { point: Point { x: 1.25, y: 7 } }
  expect json.try_decode<Dot>(`{"point":{"x":-1,"y":7}}`) is none
}

test "a tall strip's mask can be emptied, within a test's limit on steps" {
  (count, blank) = (50_000, List.filled(50_000, 0))
  dots = List.filled_by(count, row => Dot { point: Point.of_cell(0, row) })
  var drawing = Drawing.new(Picture.unmasked(1, count, blank), Settings.new(1), dots)
  drawing.set_picture(Picture.new(1, count, blank, List.filled(count, false)))
  expect drawing.dots.is_empty()
}
