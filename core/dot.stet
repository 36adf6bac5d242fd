import json { Json }
import ./point { Point }

// A drawing works out share and radius itself, and ignores them in the dots that it's given.
pub data Dot { point: Point, is_pinned: Bool = false, share: Int = 0, radius: F64 = 0.0 }
pub Dot is Json

// Makes a dot that never moves or disappears.
pub fn Dot.pinned(point: Point) -> Dot { Dot { point, is_pinned: true } }

// Says that two lists differ only in their shares and sizes.
pub spec fn same_places(a: [Dot], b: [Dot]) -> Bool {
  a.size == b.size and every at, dot in a {
    dot.point == b[at].point and dot.is_pinned == b[at].is_pinned
  }
}

// Says that any two dots in the very same place are both pins.
pub spec fn only_pins_coincide(dots: [Dot]) -> Bool {
  every at, dot in dots {
    every other_at, other in dots { dot.is_pinned or other_at == at or other.point != dot.point }
  }
}

// Where the pinned dots are, in order.
pub spec fn pins(dots: [Dot]) -> [Point] { dots.filter(dot => dot.is_pinned).map(dot => dot.point) }
