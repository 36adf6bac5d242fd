// Moves dots to the centers of their shares.

import ./dot { Dot }
import ./mass { Mass }
import ./picture { Picture }
import ./point { Point, distance }
import ./settings { Settings }

// At a hard edge, the pale side pulls dots out of the dark side. They starve there and are removed,
// and the dark side splits to replace them, without end. So the tolerance grows by up to this
// factor with the contrast inside a share.
const edge_grip = 20.0

// Returns where the dot should move to, or none if it should stay. Ignoring small gains is what
// lets a drawing come to rest, and keeps a change in one place from stirring all the others.
pub fn destination(
  picture: Picture,
  settings: Settings,
  dot: Dot,
  mass: Mass,
  is_stray: Bool,
) -> Point? {
  claim if result is some(point) { not dot.is_pinned and picture.contains(point) }

  if dot.is_pinned { return none }

  center = try mass.center()
  target = try picture.nearest_inside(center)
  gain = distance(dot.point, center) - distance(target, center)
  grip = 1.0 + edge_grip * mass.contrast().powi(2)
  ignored = if is_stray { 0.0 } else { settings.tolerance * grip * F64(mass.inked).sqrt() }
  if gain > ignored { target } else { none }
}
