// Checks that settled drawings look like their pictures.

import stipple { Drawing, Picture, Settings }

const side = 120

fn picture_of(density: fn(Int, Int) -> Int) -> Picture {
  Picture.unmasked(
    side,
    side,
    List.filled_by(side * side, cell => density(cell % side, cell / side)),
  )
}

fn settled(take drawing: Drawing) -> Drawing {
  expect drawing.settle(max_rounds: 80)
  drawing
}

fn is_within(percent: Int, found: Int, ideal: Int) -> Bool {
  (found - ideal).abs() * 100 <= percent * ideal
}

test "each band of a gradient gets the dots that its density is worth" {
  drawing = settled(Drawing.new(picture_of((x, _) => 61 + 2 * x), Settings.new(3600)))
  expect drawing.dots.all(dot => 2400 <= dot.share <= 4800)
  for band, ideal in [90, 150, 210, 270] {
    expect is_within(8, drawing.dots.count(dot => dot.point.column() / 30 == band), ideal)
  }
}

test "dots that are all a little overloaded don't all split" {
  settings = Settings.new(3600)
  pale = settled(Drawing.new(picture_of((_, _) => 100), settings))
  darker = settled(Drawing.new(picture_of((_, _) => 145), settings, from: pale.dots))
  expect is_within(15, darker.dots.size, 580)
}

test "dark spots on a pale ground come to rest, and keep their dots" {
  spots = picture_of((x, y) => if x % 40 < 16 and y % 40 < 16 { 255 } else { 5 })
  drawing = settled(Drawing.new(spots, Settings.new(2040)))
  in_spots = drawing.dots.count(dot => dot.point.column() % 40 < 16 and dot.point.row() % 40 < 16)
  expect is_within(8, in_spots, 288)
}

test "pen strokes on a faint ground come to rest well within their patience" {
  strokes = picture_of((x, y) => if (x + y / 3) % 90 < 3 { 255 } else { 1 })
  for amount in 2500..2600 by 20 { _ = settled(Drawing.new(strokes, Settings.new(amount))) }
}

test "limits too narrow to meet still end in a drawing that's at rest" {
  settings = Settings.new(9000, lower: 8900, upper: 9100, patience: 10)
  drawing = settled(Drawing.new(picture_of((x, y) => x + y), settings))
  expect drawing.rounds > 10
  expect drawing.dots.all(dot => 0 < dot.share <= 9100)
}
