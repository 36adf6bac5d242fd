// Times a plan for dots that are packed tightly, in two far corners of a large blank grid.

import stipple { Cells, Drawing, Settings, Tooling }
import ./helpers/checks { picture_of, timed_plan, timed_settle }

const side = 7000
const patch = 225

fn main() {
  picture = picture_of(side, side, (x, y) => Int(max(x, y) < patch or min(x, y) >= side - patch))
  var drawing = Drawing.new(picture, Settings.new(1, radius: 0.5))
  allowed = timed_settle(edit drawing)
  tooling = Tooling.new(List.filled_by(50, index => Cells.units(index + 1)), gap: 0, margin: 2)
  _ = timed_plan("a dot on every cell of two patches", drawing, tooling, none, allowed)
}
