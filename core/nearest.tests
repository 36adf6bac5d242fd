import random
import /tests/plain
import ./dot { Dot }
import ./point { Cells, max_side }

fn owners(width: Int, height: Int, points: [Point]) -> List<Int> {
  var found = List<Int>()
  for run in assign(width, height, points) {
    expect run.span.start < run.span.end <= width
    expect run.span.row * width + run.span.start == found.size
    found.grow_by(run.span.end - run.span.start, run.dot)
  }

  found
}

fn plain_owners(width: Int, height: Int, points: [Point]) -> List<Int> {
  dots = points.map(point => Dot { point })
  List.filled_by(width * height, cell => plain.nearest_dot(dots, cell % width, cell / width))
}

test "a tie goes to the leftmost dot, then the topmost, then the first" {
  expect owners(3, 1, [Point.of_cell(2, 0), Point.of_cell(0, 0)]) == [1, 1, 0]
  expect owners(1, 3, [Point.of_cell(0, 2), Point.of_cell(0, 0)]) == [1, 1, 0]
  expect owners(2, 1, [Point.of_cell(1, 0), Point.of_cell(1, 0)]) == [0, 0]
}

// Positions that are multiples of half a cell make many ties, and the others make thin slivers.
test "every cell goes to its nearest dot" (seed: u32) {
  var rng = random.new(seed)
  for step in [1, 25, 50, 100] {
    width = rng.between(1, 24)
    height = rng.between(1, 24)
    columns = rng.between(1, width) * 100 / step
    rows = rng.between(1, height) * 100 / step
    points = List.filled_by(rng.between(1, 40), _ => Point {
      x: Cells.units(width * 100 - step * (1 + rng.below(columns))),
      y: Cells.units(step * rng.below(rows)),
    })

    expect owners(width, height, points) == plain_owners(width, height, points)
    turned = points.map(point => Point { x: point.y, y: point.x })
    expect owners(height, width, turned) == plain_owners(height, width, turned)
  }
}

// A dot at the rim of a tight cluster wins a thin wedge, which can miss every cell for many rows.
test "every cell goes to its nearest dot among tight clusters" (seed: u32) {
  var rng = random.new(seed)
  (width, height) = [(50, 50), (200, 12), (12, 200)][rng.below(3)]
  var points = List<Point>()
  for _ in 0..rng.between(1, 5) {
    spread = [3, 40, 300, 1100][rng.below(4)]
    (x, y) = (rng.below(width * 100 - spread), rng.below(height * 100 - spread))
    points.append(List.filled_by(rng.between(1, 60), _ => Point {
      x: Cells.units(x + rng.below(spread)),
      y: Cells.units(y + rng.below(spread)),
    }))
  }

  expect owners(width, height, points) == plain_owners(width, height, points)
}

test "distances are exact across the widest grid" {
  points = [Point { x: 0, y: 0 }, Point { x: 5_000_000, y: 1.99 }, Point { x: 9_999_999.99, y: 0 }]
  dots = points.map(point => Dot { point })
  runs = assign(max_side, 2, points)
  expect runs.size == 6
  for run in runs {
    expect plain.nearest_dot(dots, run.span.start, run.span.row) == run.dot
    expect plain.nearest_dot(dots, run.span.end - 1, run.span.row) == run.dot
  }
}
