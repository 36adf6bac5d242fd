// Checks that dots can be saved as JSON, and carried on from.

import json
import random
import stipple { Dot, Drawing, Picture, Point, Settings }
import ./helpers/drawings { gray, pin, settled }
import ./helpers/scene { Scene }

test "dots that were saved as JSON carry on just as the drawing does" {
  var drawing = settled(gray(160, 40, 10), Settings.new(320), [pin(3, 3)])
  saved = json.encode(drawing.dots)
  ramp = Scene.of(160, 40, (x, _) => x / 8).picture()
  var restored = Drawing.new(ramp, drawing.settings, from: json.decode<List<Dot>>(saved))
  drawing.set_picture(ramp)
  expect drawing.settle() and restored.settle()
  expect restored.dots == drawing.dots
}

test "JSON needs only a dot's position, which has to be on some grid" {
  expect json.decode<Dot>(`{"point":{"x":1.25,"y":7}}`) == Dot { point: Point { x: 1.25, y: 7 } }
  expect json.try_decode<Dot>(`{"point":{"x":-1,"y":7}}`) is none
}

test "any radius that's accepted gives sizes that can be drawn and saved" (seed: u32) {
  var rng = random.new(seed)
  picture = Picture.unmasked(3, 1, [0, 1, Int.max_value() - 1])
  dots =
    List.filled_by(3, column => Dot { point: Point.of_cell(column, 0), is_pinned: column == 0 })
  amount = rng.between(1, Int.max_value() >> rng.below(63))
  for exponent in [rng.between(-323, -305), rng.between(-305, 295), rng.between(295, 308)] {
    settings = Settings.new(amount, radius: 10.0.pow(F64(exponent))) catch :bad_radius {
      expect exponent < -305 or exponent > 295
      continue
    }

    sized = Drawing.new(picture, settings, dots).dots
    expect sized.all(dot => dot.radius.is_finite() and dot.radius > 0.0)
    expect json.decode<List<Dot>>(json.encode(sized)) == sized
  }
}
