// What a round does to each dot.

import ./dot { Dot }
import ./point { Point }

// A free dot that splits is replaced by the new dots. A pinned one stays, and they follow it.
pub type Fate = stayed | moved(to: Point) | split(into: List<Point>) | removed

// Returns the dots that follow from these fates, in order. Their shares aren't worked out yet.
pub fn successors(dots: [Dot], fates: [Fate]) -> List<Dot> {
  var next = List<Dot>()
  for index, dot in dots {
    match fates[index] {
      :stayed => next.push(Dot { point: dot.point, is_pinned: dot.is_pinned })
      :moved(point) => next.push(Dot { point })
      :split(points) => {
        if dot.is_pinned { next.push(Dot.pinned(dot.point)) }
        for point in points { next.push(Dot { point }) }
      }
      :removed => {}
    }
  }

  next
}
