// Slow and obvious versions of the package's rules, which the tests compare it with.

import stipple { Point }

// Tries every dot. A tie goes to the leftmost, then to the topmost, and then to the first.
pub fn nearest_dot(points: [Point], column: Int, row: Int) -> Int {
  points.find_min_by(point => {
    across = point.x.units - (100 * column + 50)
    down = point.y.units - (100 * row + 50)
    (across * across + down * down, point.x.units, point.y.units)
  }) else panic("there is a dot")
}
