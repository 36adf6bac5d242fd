import random
import ./point { Cells }

const boundless = Int.max_value()

fn square_without(missing: [Int]) -> Mask {
  Mask.new(10, 10, List.filled_by(100, cell => not missing.has(cell)))
}

fn measured(mask: Mask, point: Point, enough: Int, margin: Int = 0) -> Int {
  clearance(mask, Band.of(mask, 0, mask.height), point, margin, enough)
}

test "a disc stops at the nearest side of the grid, or once it's large enough" {
  whole = square_without([])
  expect measured(whole, Point { x: 4.5, y: 4 }, boundless) == 400
  expect measured(whole, Point { x: 9.99, y: 4 }, boundless) == 1
  expect measured(whole, Point { x: 5, y: 7.25 }, boundless) == 275
  expect measured(whole, Point { x: 0, y: 4 }, boundless) == 0
  expect measured(whole, Point { x: 5, y: 5 }, 123) == 123
}

test "a disc stops at the side or the corner of a cell that's left out" {
  pierced = square_without([66])
  expect measured(pierced, Point { x: 4.5, y: 4 }, boundless) == 250
  expect measured(pierced, Point { x: 6.5, y: 4 }, boundless) == 200
  expect measured(pierced, Point { x: 8, y: 8 }, boundless) == 141
  expect measured(pierced, Point { x: 7, y: 6.5 }, boundless) == 0
}

test "the clearance is what comes of trying every cell" (seed: u32) {
  var rng = random.new(seed)

  // Only the larger grids are halved into bands.
  longest = each(14, 70)
  (width, height) = (rng.between(1, longest), rng.between(1, longest))
  open = [0.5, 0.9, 0.98, 0.998][rng.below(4)]
  cells = List.filled_by(width * height, _ => rng.chance(open))
  mask = Mask.new(width, height, cells)
  for _ in 0..20 {
    step = [1, 50][rng.below(2)]
    (x, y) = (step * rng.below(100 * width / step), step * rng.below(100 * height / step))
    enough = [rng.below(400), boundless][rng.below(2)]
    var least = [enough, x, y, 100 * width - x, 100 * height - y].sorted()[0]
    for cell, is_inside in cells {
      if is_inside { continue }
      (left, top) = (100 * (cell % width), 100 * (cell / width))
      squared = (x.clamp(left, left + 100) - x).pow(2) + (y.clamp(top, top + 100) - y).pow(2)
      least = min(least, squared.isqrt())
    }

    point = Point { x: Cells.units(x), y: Cells.units(y) }
    expect measured(mask, point, enough) == least
    expect measured(mask, point, enough, least) == least
    expect measured(mask, point, enough, least + 100) < least + 100
  }
}
