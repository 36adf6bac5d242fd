// What a round does to each dot.

import ./dot { Dot, pins, same_places }
import ./picture { Picture }
import ./point { Point }
import ./settings { Settings }

// A free dot that splits is replaced by the new dots. A pinned one stays, and they follow it.
pub type Fate = stayed | moved(to: Point) | split(into: List<Point>) | removed

pub spec fn is_lawful(picture: Picture, settings: Settings, dot: Dot, fate: Fate) -> Bool {
  match fate {
    :stayed => true
    :moved(point) => not dot.is_pinned and picture.contains(point)
    :split(points) => dot.share > settings.upper
      and points.size > 0
      and every point in points { picture.contains(point) }
    :removed => dot.share < settings.lower and not dot.is_pinned
  }
}

// Returns the dots that follow from these fates, in order. Their shares aren't worked out yet.
pub fn successors(dots: [Dot], fates: [Fate]) -> List<Dot> {
  require fates.size == dots.size
  claim identical(result, outcome(dots, fates, dots.size))

  var next = List<Dot>()
  for index, dot in dots {
    match fates[index] {
      :stayed => next.push(Dot { point: dot.point, is_pinned: dot.is_pinned })
      :moved(point) => next.push(Dot { point })
      :split(points) => {
        if dot.is_pinned { next.push(Dot.pinned(dot.point)) }
        next.append(points.map(point => Dot { point }))
      }
      :removed => {}
    }
  }

  next
}

// The dots that the first count fates leave.
pub spec fn outcome(dots: [Dot], fates: [Fate], count: Int) -> [Dot] {
  if not (0 < count <= min(dots.size, fates.size)) { return [] }
  outcome(dots, fates, count - 1) + heirs(dots[count - 1], fates[count - 1])
}

spec fn heirs(dot: Dot, fate: Fate) -> [Dot] {
  match fate {
    :stayed => [Dot { point: dot.point, is_pinned: dot.is_pinned }]
    :moved(point) => [Dot { point }]
    :split(points) => {
      offspring = points.map(point => Dot { point })
      if dot.is_pinned {
        [Dot { point: dot.point, is_pinned: true }] + offspring
      } else {
        offspring
      }
    }
    :removed => []
  }
}

// Lawful fates keep the dots inside the mask and the pins in place, and only a removal leaves
// nothing. If all the dots stay, they're as they were.
pub proof fn lawful_outcome(
  picture: Picture,
  settings: Settings,
  dots: [Dot],
  fates: [Fate],
  count: Int,
) {
  require 0 <= count <= dots.size == fates.size
  require every at, dot in dots {
    picture.contains(dot.point) and is_lawful(picture, settings, dot, fates[at])
  }

  claim every dot in outcome(dots, fates, count) { picture.contains(dot.point) }
  claim pins(outcome(dots, fates, count)) == pins(dots[..count])
  claim if outcome(dots, fates, count).size == 0 {
    every at in 0..count { fates[at] is :removed }
  }

  claim if fates.all(fate => fate is :stayed) {
    same_places(outcome(dots, fates, count), dots[..count])
  }

  if count > 0 { lawful_outcome(picture, settings, dots, fates, count - 1) }
}
