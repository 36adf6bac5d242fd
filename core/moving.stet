// Moves dots to the centers of their shares.

import ./dot { Dot }
import ./mass { Mass }
import ./picture { Picture }
import ./point { Point, distance }
import ./settings { Settings }

// Returns where the dot should move to, or none if it should stay. Ignoring small gains is what
// lets a drawing come to rest, and keeps a change in one place from stirring all the others.
pub fn destination(picture: Picture, settings: Settings, dot: Dot, mass: Mass) -> Point? {
  if dot.is_pinned { return none }

  center = try mass.center()
  target = try picture.nearest_inside(center)
  gain = distance(dot.point, center) - distance(target, center)
  if gain > settings.tolerance * F64(mass.inked).sqrt() { target } else { none }
}
