import json { Json }
import ./point { Point }

// A drawing works out share and radius itself, and ignores them in the dots that it's given.
pub data Dot { point: Point, is_pinned: Bool = false, share: Int = 0, radius: F64 = 0.0 }
pub Dot is Json

// Makes a dot that never moves or disappears.
pub fn Dot.pinned(point: Point) -> Dot { Dot { point, is_pinned: true } }
