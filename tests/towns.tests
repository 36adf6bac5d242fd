// Checks that a map's towns are drawn where they are.

import random { Rng }
import stipple { Cells, Dot, Drawing, Fate, Picture, Point, Settings, Tooling }
import ./helpers/drawings { settled }
import ./helpers/scene { Cell, Scene, exact_center }

// Each town is a column, a row and the density of that one cell.
fn on_blank_paper(towns: [(Int, Int, Int)]) -> Picture {
  var densities = List.filled(200 * 100, 0)
  for (column, row, density) in towns { densities[row * 200 + column] = density }
  Picture.unmasked(200, 100, densities)
}

test "a pin on blank paper leaves each town a dot of its own" {
  picture = on_blank_paper([(60, 40, 50_000), (150, 30, 20_000), (180, 80, 8000)])
  pin = Dot.pinned(Point { x: 10, y: 10 })
  drawing = settled(picture, Settings.new(1000), [pin])
  expect drawing.dots.map(dot => (dot.point.x, dot.point.y, dot.share)).sorted()
    == [(10, 10, 0), (60.5, 40.5, 50_000), (150.5, 30.5, 20_000), (180.5, 80.5, 8000)]
  expect drawing.dots.filter(dot => dot.is_pinned).map(dot => dot.radius.to_fixed(2)) == ["0.82"]

  plan = drawing.cutting_plan(Tooling.new([1, 3, 5, 7], gap: 0, margin: 0))
  expect plan.holes.sorted_by(hole => hole.point.x).map(hole => hole.radius) == [1, 7, 5, 3]
}

// Returns each dot's place and share, on a map with one pin and a town in cell (60, 40).
fn beside_town(pin: Point, density: Int, patience: Size) -> List<(Point, Int)> {
  settings = Settings.new(1000, patience: patience)
  drawing = settled(on_blank_paper([(60, 40, density)]), settings, [Dot.pinned(pin)])
  drawing.dots.map(dot => (dot.point, dot.share))
}

test "a pin keeps a town only if it stands in that cell, or isn't above the limit" {
  (town, patience) = (Point.of_cell(60, 40), each(100, 0))
  (inside, next_door) = (Point { x: 60.2, y: 40.9 }, Point { x: 61, y: 40.5 })
  expect beside_town(inside, 50_000, patience) == [(inside, 50_000)]
  expect beside_town(next_door, 50_000, patience) == [(next_door, 0), (town, 50_000)]

  far = Point { x: 10, y: 10 }
  expect beside_town(far, 1333, patience) == [(far, 1333)]
  expect beside_town(far, 1334, patience) == [(far, 0), (town, 1334)]
}

fn has_dot_within(drawing: Drawing, reach: Int, place: Point) -> Bool {
  drawing.dots.any(dot => {
    (dot.point.x - place.x).units.pow(2) + (dot.point.y - place.y).units.pow(2)
      <= (100 * reach).pow(2)
  })
}

// Returns a ground of density 1, with a square town halfway down it.
fn on_faint_ground(left: Int, side: Int, density: Int) -> Picture {
  top = 50 - side / 2
  scene = Scene.of(100, 100, (x, y) => {
    if left <= x < left + side and top <= y < top + side { density } else { 1 }
  })

  scene.picture()
}

test "a dot finds a town on faint ground, and follows it" {
  settings = Settings.new(170_000)
  var drawing = settled(on_faint_ground(left: 18, side: 4, density: 10_000), settings)
  expect drawing.dots.size == 1 and has_dot_within(drawing, 4, Point { x: 21.76, y: 50 })

  drawing.set_picture(on_faint_ground(left: 63, side: 4, density: 10_000))
  expect drawing.settle()
  expect drawing.dots.size == 1 and has_dot_within(drawing, 4, Point { x: 64.12, y: 50 })

  wide = settled(on_faint_ground(left: 10, side: 20, density: 400), settings)
  expect wide.dots.size == 1 and has_dot_within(wide, 20, Point { x: 21.77, y: 50 })
}

fn twenty_towns(left: Int) -> Picture {
  scene = Scene.of(500, 400, (x, y) => {
    if left <= x % 100 < left + 4 and 48 <= y % 100 < 52 { 10_000 } else { 1 }
  })

  scene.picture()
}

test "twenty towns each have a dot, before and after they move" {
  var drawing = Drawing.new(twenty_towns(33), Settings.new(170_000))
  for left in [33, 63] {
    drawing.set_picture(twenty_towns(left))
    expect drawing.settle() and drawing.dots.size == 20
    for town in 0..20 {
      middle = Point { x: Cells(town % 5 * 100 + left + 2), y: Cells(town / 5 * 100 + 50) }
      expect has_dot_within(drawing, 7, middle)
    }
  }
}

// Tries every square that has one of the cells' columns and one of their rows as its first.
fn has_nine_tenths_in_square(cells: [Cell], side: Int) -> Bool {
  share = cells.sum(cell => cell.density)
  tops = Set.of(cells.map(cell => cell.row))
  Set.of(cells.map(cell => cell.column)).any(left => {
    strip = cells.filter(cell => left <= cell.column < left + side)
    tops.any(top => {
      held = strip.sum(cell => if top <= cell.row < top + side { cell.density } else { 0 })
      10 * i128(held) >= 9 * i128(share)
    })
  })
}

// Says that a dot is further from its exact center, which is in the mask, than the side of some
// square that has nine tenths of its share.
fn is_too_far(scene: Scene, dot: Dot, cells: [Cell]) -> Bool {
  (x, y) = exact_center(cells)
  distance = ((x - F64(dot.point.x)).powi(2) + (y - F64(dot.point.y)).powi(2)).sqrt()
  shorter = (distance - 1e-9).to_int_clamped(0, 100)
  scene.covers(Point.of_cell(x.to_int_clamped(0, 100), y.to_int_clamped(0, 100)))
    and has_nine_tenths_in_square(cells, shorter)
}

// Runs a few rounds, well within the drawing's patience.
fn expect_no_rest_too_far(scene: Scene, edit drawing: Drawing) {
  for _ in 0..3 {
    dots = drawing.dots
    shares = scene.cells_by_dot(dots)
    for index, fate in drawing.step() {
      if fate is :stayed and not dots[index].is_pinned {
        expect not is_too_far(scene, dots[index], shares[index])
      }
    }
  }
}

// Returns a few uneven towns on a ground that has anything from a third of the density to next to
// none.
fn random_map(edit rng: Rng) -> Scene {
  (width, height) = (rng.between(1, 30), rng.between(1, 30))
  palest = rng.below(2)
  var scene = Scene.of(width, height, (_, _) => rng.between(palest, 2))
  for _ in 0..rng.between(1, 3) {
    (left, top, side) = (rng.below(width), rng.below(height), rng.between(1, 5))
    mean = width * height * [3, 10, 15, 1000][rng.below(4)] / (side * side)
    for row in top..min(top + side, height) {
      for column in left..min(left + side, width) {
        scene.densities[row * width + column] += rng.between(0, 2 * mean)
      }
    }
  }

  open = [0.8, 1.0][rng.below(2)]
  Scene { ..scene, mask: scene.mask.map(_ => rng.chance(open)) }
}

test "no dot rests further from its center than the side of a square with nine tenths of its share" (
  seed: u32,
) {
  var rng = random.new(seed)
  scene = random_map(edit rng)
  amount = 1 + scene.densities.sum() / rng.between(1, 4)
  settings = Settings.new(amount, tolerance: [0.02, 0.02, 0.02 * rng.float()][rng.below(3)])
  var drawing = Drawing.new(scene.picture(), settings)
  expect_no_rest_too_far(scene, edit drawing)

  next = random_map(edit rng)
  drawing.set_picture(next.picture())
  expect_no_rest_too_far(next, edit drawing)

  drawing = Drawing.new(scene.picture(), settings, scene.random_dots(edit rng))
  expect_no_rest_too_far(scene, edit drawing)
}

// Returns what becomes of a lone free dot in one round.
fn fate_at(point: Point, scene: Scene, tolerance: F64 = 0.02) -> Fate {
  settings = Settings.new(1, upper: Int.max_value(), tolerance: tolerance)
  var drawing = Drawing.new(scene.picture(), settings, [Dot { point }])
  drawing.step()[0]
}

// Returns a town of one cell, in the very middle of 440 others.
fn lone_town(density: Int, ground: Int) -> Scene {
  Scene.of(21, 21, (x, y) => if x == 10 and y == 10 { density } else { ground })
}

test "exactly nine tenths is enough to draw a dot, however heavy the cells are" {
  ground = each(1, Int.max_value() / 4400)
  scene = lone_town(9 * 440 * ground, ground)
  expect fate_at(Point { x: 11.51, y: 10.5 }, scene) == :moved(Point.of_cell(10, 10))
  expect fate_at(Point { x: 11.4, y: 10.5 }, scene) == :stayed
}

test "a tolerance above the default lets a dot rest further from a town" {
  expect fate_at(Point { x: 15, y: 10.5 }, lone_town(100_000, 1), tolerance: 0.03) == :stayed
}

test "it's the exact center that counts, though it rounds toward the dot or out of the mask" {
  // The center's x is 10.497.
  var scene = lone_town(100_000, 1)
  scene.densities[10 * 21] += 30
  expect fate_at(Point { x: 11.5, y: 10.5 }, scene) == :moved(Point.of_cell(10, 10))

  // Now it's 10.998, and the next cell is left out.
  scene.densities[10 * 21 + 20] += 5295
  scene.mask[10 * 21 + 11] = false
  expect fate_at(Point { x: 9.99, y: 10.5 }, scene) == :moved(Point.of_cell(10, 10))
}
