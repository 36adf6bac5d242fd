import random
import /tests/helpers/plain
import ./point { Cells, Point, max_side }

fn free(points: [Point]) -> List<Dot> { points.map(point => Dot { point }) }

fn owners(width: Int, height: Int, dots: [Dot]) -> List<Int> {
  var found = List<Int>()
  for run in assign(width, height, dots) {
    expect run.span.start < run.span.end <= width
    expect run.span.row * width + run.span.start == found.size
    found.grow_by(run.span.end - run.span.start, run.dot)
  }

  found
}

test "a tie goes to the leftmost dot, then the topmost, then the first" {
  expect owners(3, 1, free([Point.of_cell(2, 0), Point.of_cell(0, 0)])) == [1, 1, 0]
  expect owners(1, 3, free([Point.of_cell(0, 2), Point.of_cell(0, 0)])) == [1, 1, 0]
  expect owners(2, 1, free([Point.of_cell(1, 0), Point.of_cell(1, 0)])) == [0, 0]
}

test "a pin wins a tie with a free dot only if they're in the very same place" {
  point = Point { x: 0.5, y: 0.5 }
  expect owners(1, 1, [Dot { point }, Dot.pinned(point), Dot.pinned(point)]) == [1]
  (first, next) = each(
    (Point { x: 0.49, y: 0.5 }, Point { x: 0.51, y: 0.5 }),
    (Point { x: 0.5, y: 0.49 }, Point { x: 0.5, y: 0.51 }),
  )
  expect owners(1, 1, [Dot.pinned(next), Dot { point: first }]) == [1]
}

// Positions that are multiples of half a cell make many ties, and the others make thin slivers.
test "every cell goes to its nearest dot" (seed: u32) {
  var rng = random.new(seed)
  for step in [1, 25, 50, 100] {
    width = rng.between(1, 24)
    height = rng.between(1, 24)
    columns = rng.between(1, width) * 100 / step
    rows = rng.between(1, height) * 100 / step
    points = List.filled_by(rng.between(1, 40), _ => Point {
      x: Cells.units(width * 100 - step * (1 + rng.below(columns))),
      y: Cells.units(step * rng.below(rows)),
    })

    dots = points.map(point => Dot { point, is_pinned: rng.chance(0.3) })
    expect owners(width, height, dots) == plain.owners(width, height, dots)
    turned = dots.map(dot => Dot { ..dot, point: Point { x: dot.point.y, y: dot.point.x } })
    expect owners(height, width, turned) == plain.owners(height, width, turned)
  }
}

// A dot at the rim of a tight cluster wins a thin wedge, which can miss every cell for many rows.
test "every cell goes to its nearest dot among tight clusters" (seed: u32) {
  var rng = random.new(seed)
  (width, height) = [(50, 50), (200, 12), (12, 200)][rng.below(3)]
  var points = List<Point>()
  for _ in 0..rng.between(1, 5) {
    spread = [3, 40, 300, 1100][rng.below(4)]
    (x, y) = (rng.below(width * 100 - spread), rng.below(height * 100 - spread))
    points.append(List.filled_by(rng.between(1, 60), _ => Point {
      x: Cells.units(x + rng.below(spread)),
      y: Cells.units(y + rng.below(spread)),
    }))
  }

  dots = points.map(point => Dot { point, is_pinned: rng.chance(0.3) })
  expect owners(width, height, dots) == plain.owners(width, height, dots)
}

test "distances are exact across the widest grid" {
  points = [Point { x: 0, y: 0 }, Point { x: 5_000_000, y: 1.99 }, Point { x: 9_999_999.99, y: 0 }]
  dots = free(points)
  runs = assign(max_side, 2, dots)
  expect runs.size == 6
  for run in runs {
    expect plain.nearest_dot(dots, run.span.start, run.span.row) == run.dot
    expect plain.nearest_dot(dots, run.span.end - 1, run.span.row) == run.dot
  }
}
