// Checks which starved dots go and which are spared, by hand and against a plain version of the
// rule.

import random
import stipple { Dot, Drawing, Picture, Point, Settings }
import ./helpers/plain
import ./helpers/scene { Cell, Scene }

// Puts a dot on each cell of one row.
fn row_of(densities: [Int], upper: Int = 100) -> Drawing {
  Drawing.new(
    Picture.unmasked(densities.size, 1, densities),
    Settings.new(10, lower: 8, upper: upper),
    List.filled_by(densities.size, column => Dot { point: Point.of_cell(column, 0) }),
  )
}

fn settled_shares(take drawing: Drawing) -> List<Int> {
  expect drawing.settle()
  drawing.dots.map(dot => dot.share)
}

test "a dot is removed just below the lower limit, and not at it" {
  expect settled_shares(row_of([10, 8])) == [10, 8]
  expect settled_shares(row_of([10, 7])) == [17]
}

test "the last dot stays to hold the total, however small" {
  expect settled_shares(row_of([1, 1, 1, 1])) == [4]
  expect settled_shares(row_of([0, 1, 0])) == [1]
}

test "every free dot goes from a blank picture" {
  expect settled_shares(row_of([0, 0, 0])).is_empty()
}

test "starved neighbors don't go in the same round, and the hungrier goes first" {
  var drawing = row_of([10, 5, 4, 10])
  expect drawing.step() == [:stayed, :stayed, :removed, :stayed]
}

test "a starved dot is spared if its share would overload a neighbor" {
  expect settled_shares(row_of([10, 3], upper: 13)) == [13]
  expect settled_shares(row_of([10, 3], upper: 12)) == [10, 3]
}

test "a pin stays with no share at all, and can still be seen" {
  pin = Dot.pinned(Point.of_cell(0, 0))
  var drawing = Drawing.new(Picture.unmasked(2, 1, [0, 0]), Settings.new(10), from: [pin, pin])
  expect drawing.settle()
  expect drawing.dots.map(dot => dot.point) == [pin.point, pin.point]
  expect drawing.dots.all(dot => dot.share == 0 and dot.radius > 0.0)
}

// Puts a dot on each cell of two rows of two. The first cell is as near to the dot on its right as
// to the one below it, which is further left and so wins the tie.
fn square_of(densities: [Int; 4]) -> Drawing {
  Drawing.new(
    Picture.unmasked(2, 2, densities),
    Settings.new(10, upper: 13),
    List.filled_by(4, cell => Dot { point: Point.of_cell(cell % 2, cell / 2) }),
  )
}

test "a starved dot is spared if the neighbor that wins a tie has no room" {
  var drawing = square_of([3, 8, 11, 10])
  expect drawing.step() == [:stayed, :stayed, :stayed, :stayed]
}

test "a starved dot goes if the neighbor that wins a tie has room" {
  expect settled_shares(square_of([3, 11, 8, 10])) == [11, 11, 10]
}

// Hands each cell to the nearest heir, and says whether they all have room for what they get.
fn fits(cells: [Cell], heirs: [Dot], upper: Int) -> Bool {
  if heirs.is_empty() { return cells.is_empty() }

  var gains = List.filled(heirs.size, 0)
  for cell in cells {
    gains[plain.nearest_dot(heirs, cell.column, cell.row)] += cell.density
  }

  every at, gain in gains { gain == 0 or heirs[at].share + gain <= upper }
}

fn expect_right_removals(scene: Scene, edit drawing: Drawing) {
  if drawing.dots.is_empty() { return }

  before = copy drawing
  owners = plain.owners(scene.width, scene.height, before.dots)
  cells = scene.cells_by_dot(before.dots)
  fates = drawing.step()
  for index, dot in before.dots {
    if dot.is_pinned or dot.share >= before.settings.lower { continue }

    neighbors = plain.neighbors(scene.width, owners, index)
    heirs = neighbors.map(neighbor => before.dots[neighbor])
    has_room = fits(cells[index], heirs, before.settings.upper)
    if fates[index] is :removed {
      expect has_room
    } else if has_room {
      is_heaviest = before.dots.all(other => other.share <= dot.share)
      expect is_heaviest or neighbors.any(neighbor => fates[neighbor] is :split(_) | :removed)
    }
  }
}

test "a starved dot goes just when its neighbors have room for its share" (seed: u32) {
  var rng = random.new(seed)
  scene = Scene.random(edit rng)

  // Dots in the middles of cells make many ties.
  coverage = rng.float()
  middles = List
    .filled_by(scene.mask.size, cell => Dot {
      point: Point.of_cell(cell % scene.width, cell / scene.width),
    })
    .filter(dot => scene.covers(dot.point) and rng.chance(coverage))

  // With an amount near the average share, some neighbors have room and some don't.
  for dots in [middles, scene.random_dots(edit rng)] {
    amount = max(1, scene.picture().total() / max(1, dots.size))
    var drawing = Drawing.new(scene.picture(), Settings.new(amount), dots)
    for _ in 0..3 { expect_right_removals(scene, edit drawing) }
  }
}
