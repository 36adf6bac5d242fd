// Slow and obvious versions of the package's rules, which the tests compare it with.

import stipple { Dot }

// Tries every dot. A tie goes to the leftmost and then to the topmost. Among the dots in that
// place, it goes to the first pin, or to the first dot if none is pinned.
pub fn nearest_dot(dots: [Dot], column: Int, row: Int) -> Int {
  first = dots.find_min_by(dot => {
    across = dot.point.x.units - (100 * column + 50)
    down = dot.point.y.units - (100 * row + 50)
    (across * across + down * down, dot.point.x.units, dot.point.y.units)
  }) else panic("there is a dot")

  dots.find_where(dot => dot.is_pinned and dot.point == dots[first].point) else first
}
