// Decides whether a dot moves to the center of its share, or rests.
//
// A pin always rests, and so does a dot that has run out of patience. Any other heads for its
// center, or the nearest place in the mask. It rests if that would gain it no more than the
// tolerance, unless it's too far from a town that makes up most of its share.

import ./dot { Dot }
import ./fate { Fate }
import ./mass { Mass }
import ./picture { Picture }
import ./point { distance }
import ./settings { Settings }
import ./territory { Territory }
import ./town

// At a hard edge, the pale side pulls dots out of the dark side. They starve there and are removed,
// and the dark side splits to replace them, without end. So the tolerance grows by up to this
// factor with the contrast inside a share.
const edge_grip = 20.0

// The territory has to have its spans if needs_spans says so.
pub fn move_or_rest(
  picture: Picture,
  settings: Settings,
  dot: Dot,
  has_patience: Bool,
  territory: Territory,
) -> Fate {
  claim result is :stayed
    or (result is :moved(point) and not dot.is_pinned and picture.contains(point))

  if not can_move(dot, has_patience) { return :stayed }

  center = territory.mass.center() else return :stayed
  target = picture.nearest_inside(center) else return :stayed
  off_center = distance(dot.point, center)
  gain = off_center - distance(target, center)
  is_worthwhile = gain > tolerated_gain(settings, territory.mass)
    or (gain > 0.0 and town.is_too_far(picture, settings, territory, off_center))
  if is_worthwhile { :moved(target) } else { :stayed }
}

// Says whether it may take more than a share's mass to decide.
pub fn needs_spans(settings: Settings, dot: Dot, has_patience: Bool, mass: Mass) -> Bool {
  can_move(dot, has_patience)
    and mass.center() is some(center)
    and town.may_be_too_far(settings, mass, distance(dot.point, center))
}

fn can_move(dot: Dot, has_patience: Bool) -> Bool { has_patience and not dot.is_pinned }

// Ignoring small gains is what lets a drawing come to rest, and keeps a change in one place from
// stirring all the others.
fn tolerated_gain(settings: Settings, mass: Mass) -> F64 {
  grip = 1.0 + edge_grip * mass.contrast().powi(2)
  settings.tolerance * grip * F64(mass.inked).sqrt()
}
