// Checks that settled drawings look like their pictures.

import stipple { Settings }
import ./helpers/drawings { gray, settled }
import ./helpers/scene { Scene }

const side = 120

// These all have to settle well before the usual patience runs out.
const brisk = 80

fn is_within(percent: Int, found: Int, ideal: Int) -> Bool {
  (found - ideal).abs() * 100 <= percent * ideal
}

test "each band of a gradient gets the dots that its density is worth" {
  gradient = Scene.of(side, side, (x, _) => 61 + 2 * x)
  drawing = settled(gradient.picture(), Settings.new(3600), max_rounds: brisk)
  expect drawing.dots.all(dot => 2400 <= dot.share <= 4800)
  for band, ideal in [90, 150, 210, 270] {
    expect is_within(8, drawing.dots.count(dot => dot.point.column() / 30 == band), ideal)
  }
}

test "dots that are all a little overloaded don't all split" {
  settings = Settings.new(3600)
  pale = settled(gray(side, side, 100), settings, max_rounds: brisk)
  darker = settled(gray(side, side, 145), settings, pale.dots, max_rounds: brisk)
  expect is_within(15, darker.dots.size, 580)
}

test "dark spots on a pale ground come to rest, and keep their dots" {
  spots = Scene.of(side, side, (x, y) => if x % 40 < 16 and y % 40 < 16 { 255 } else { 5 })
  drawing = settled(spots.picture(), Settings.new(2040), max_rounds: brisk)
  in_spots = drawing.dots.count(dot => dot.point.column() % 40 < 16 and dot.point.row() % 40 < 16)
  expect is_within(8, in_spots, 288)
}

test "pen strokes on a faint ground come to rest well within their patience" {
  strokes = Scene.of(side, side, (x, y) => if (x + y / 3) % 90 < 3 { 255 } else { 1 })
  for amount in 2500..2600 by 20 {
    _ = settled(strokes.picture(), Settings.new(amount), max_rounds: brisk)
  }
}

test "limits too narrow to meet still end in a drawing that's at rest" {
  settings = Settings.new(9000, lower: 8900, upper: 9100, patience: 10)
  drawing = settled(Scene.of(side, side, (x, y) => x + y).picture(), settings, max_rounds: brisk)
  expect drawing.rounds > 10
  expect drawing.dots.all(dot => 0 < dot.share <= 9100)
}
