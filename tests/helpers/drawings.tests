// Short ways to write the pictures, dots and drawings that many tests start from.

import stipple { Cells, Dot, Drawing, Picture, Point, Settings }
import ./scene { Scene }

pub fn gray(width: Int, height: Int, density: Int = 1) -> Picture {
  Scene.of(width, height, (_, _) => density).picture()
}

pub fn free(x: Cells, y: Cells = 2) -> Dot { Dot { point: Point { x, y } } }
pub fn pin(x: Cells, y: Cells = 2) -> Dot { Dot.pinned(Point { x, y }) }

pub fn settled(
  take picture: Picture,
  settings: Settings,
  dots: [Dot] = [],
  max_rounds: Size = 500,
) -> Drawing {
  var drawing = Drawing.new(picture, settings, dots)
  expect drawing.settle(max_rounds)
  drawing
}

// Gives a drawing another picture, and settles it again.
pub fn continued(take drawing: Drawing, scene: Scene) -> Drawing {
  drawing.set_picture(scene.picture())
  expect drawing.settle()
  drawing
}
