import random
import ./point { Cells }

const unlimited = Int.max_value()

fn square_without(missing: [Int]) -> Picture {
  Picture.new(10, 10, List.filled(100, 1), List.filled_by(100, cell => not missing.has(cell)))
}

test "a disc stops at the nearest side of the grid, or at the limit" {
  whole = square_without([])
  expect clearance(whole, Point { x: 4.5, y: 4 }, unlimited) == 400
  expect clearance(whole, Point { x: 9.99, y: 4 }, unlimited) == 1
  expect clearance(whole, Point { x: 5, y: 7.25 }, unlimited) == 275
  expect clearance(whole, Point { x: 0, y: 4 }, unlimited) == 0
  expect clearance(whole, Point { x: 5, y: 5 }, 123) == 123
}

test "a disc stops at the side or the corner of a cell that's left out" {
  pierced = square_without([66])
  expect clearance(pierced, Point { x: 4.5, y: 4 }, unlimited) == 250
  expect clearance(pierced, Point { x: 6.5, y: 4 }, unlimited) == 200
  expect clearance(pierced, Point { x: 8, y: 8 }, unlimited) == 141
  expect clearance(pierced, Point { x: 7, y: 6.5 }, unlimited) == 0
}

test "the clearance is what comes of trying every cell" (seed: u32) {
  var rng = random.new(seed)
  (width, height) = (rng.between(1, 14), rng.between(1, 14))
  open = [0.5, 0.9, 0.98][rng.below(3)]
  mask = List.filled_by(width * height, _ => rng.chance(open))
  picture = Picture.new(width, height, List.filled(mask.size, 1), mask)
  for _ in 0..20 {
    step = [1, 50][rng.below(2)]
    (x, y) = (step * rng.below(100 * width / step), step * rng.below(100 * height / step))
    limit = [rng.below(400), unlimited][rng.below(2)]
    var least = [limit, x, y, 100 * width - x, 100 * height - y].sorted()[0]
    for cell, is_inside in mask {
      (left, top) = (100 * (cell % width), 100 * (cell / width))
      squared = (x.clamp(left, left + 100) - x).pow(2) + (y.clamp(top, top + 100) - y).pow(2)
      if not is_inside { least = min(least, squared.isqrt()) }
    }

    expect clearance(picture, Point { x: Cells.units(x), y: Cells.units(y) }, limit) == least
  }
}
