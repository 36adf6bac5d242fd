// What a round does to each dot.

part fate_proof

import ./dot { Dot, pins, same_places }
import ./picture { Picture }
import ./point { Point }
import ./settings { Settings }

// A free dot that splits is replaced by the new dots. A pinned one stays, and they follow it.
pub type Fate = stayed | moved(to: Point) | split(into: List<Point>) | removed

pub spec fn is_lawful(picture: Picture, settings: Settings, dot: Dot, fate: Fate) -> Bool {
  match fate {
    :stayed => true
    :moved(point) => not dot.is_pinned and picture.contains(point)
    :split(points) => dot.share > settings.upper
      and points.size > 0
      and every point in points { picture.contains(point) }
    :removed => dot.share < settings.lower and not dot.is_pinned
  }
}

// Returns the dots that follow from these fates, in order. Their shares aren't worked out yet.
pub fn successors(dots: [Dot], fates: [Fate]) -> List<Dot> {
  require fates.size == dots.size
  claim identical(result, outcome(dots, fates, dots.size))

  var next = List<Dot>()
  for index, dot in dots {
    match fates[index] {
      :stayed => next.push(Dot { point: dot.point, is_pinned: dot.is_pinned })
      :moved(point) => next.push(Dot { point })
      :split(points) => {
        if dot.is_pinned { next.push(Dot.pinned(dot.point)) }
        next.append(points.map(point => Dot { point }))
      }
      :removed => {}
    }
  }

  next
}

// The dots that the first count fates leave.
pub spec fn outcome(dots: [Dot], fates: [Fate], count: Int) -> [Dot] {
  if not (0 < count <= min(dots.size, fates.size)) { return [] }
  outcome(dots, fates, count - 1) + heirs(dots[count - 1], fates[count - 1])
}

spec fn heirs(dot: Dot, fate: Fate) -> [Dot] {
  match fate {
    :stayed => [Dot { point: dot.point, is_pinned: dot.is_pinned }]
    :moved(point) => [Dot { point }]
    :split(points) => {
      offspring = points.map(point => Dot { point })
      if dot.is_pinned {
        [Dot { point: dot.point, is_pinned: true }] + offspring
      } else {
        offspring
      }
    }
    :removed => []
  }
}
