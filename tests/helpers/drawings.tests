// Short ways to write the pictures, dots and drawings that many tests start from.

import random
import stipple { Cells, Dot, Drawing, Picture, Point, Settings }
import ./scene { Scene }

pub fn gray(width: Int, height: Int, density: Int = 1) -> Picture {
  Scene.of(width, height, (_, _) => density).picture()
}

pub fn free(x: Cells, y: Cells = 2) -> Dot { Dot { point: Point { x, y } } }
pub fn pin(x: Cells, y: Cells = 2) -> Dot { Dot.pinned(Point { x, y }) }

pub fn settled(
  take picture: Picture,
  settings: Settings,
  dots: [Dot] = [],
  max_rounds: Size = 500,
) -> Drawing {
  var drawing = Drawing.new(picture, settings, dots)
  expect drawing.settle(max_rounds)
  drawing
}

// Gives a drawing another picture, and settles it again.
pub fn continued(take drawing: Drawing, scene: Scene) -> Drawing {
  drawing.set_picture(scene.picture())
  expect drawing.settle()
  drawing
}

pub fn ramp() -> Scene { Scene.of(120, 120, (x, y) => x + y) }

// These limits are too narrow to meet on the ramp, so its dots run out of patience.
pub fn hasty() -> Settings { Settings.new(9000, lower: 8900, upper: 9100, patience: 10) }

// Returns a dot map, and a drawing of it that only came to rest when its patience ran out.
pub fn restless_map() -> (Scene, Drawing) {
  var rng = random.new(1)
  map = Scene.dot_map(200, 200, edit rng)
  drawing = settled(map.picture(), Settings.new(map.densities.sum() / 1500))
  expect drawing.rounds > drawing.settings.patience
  (map, drawing)
}
