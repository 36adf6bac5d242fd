// Checks which starved dots go and which are spared, against a plain version of the rule.

import random
import stipple { Dot, Drawing, Point, Settings }
import ./plain
import ./scene { Scene }

// Returns the dots whose cells share an edge with this dot's.
fn neighbors_of(scene: Scene, owners: [Int], dot: Int) -> List<Int> {
  var found = Set<Int>()
  for cell, owner in owners {
    if owner != dot { continue }

    (column, row) = (cell % scene.width, cell / scene.width)
    for (x, y) in [(column - 1, row), (column + 1, row), (column, row - 1), (column, row + 1)] {
      if 0 <= x < scene.width and 0 <= y < scene.height { found.add(owners[y * scene.width + x]) }
    }
  }

  found.keys().filter(other => other != dot)
}

// Hands a dot's cells to the nearest of its neighbors, and says whether each has room for them.
fn fits(scene: Scene, drawing: Drawing, owners: [Int], dot: Int) -> Bool {
  heirs = neighbors_of(scene, owners, dot).map(neighbor => drawing.dots[neighbor])
  var gains = List.filled(heirs.size, 0)
  for cell, density in scene.densities {
    if owners[cell] != dot or not scene.mask[cell] or density == 0 { continue }
    if heirs.is_empty() { return false }
    gains[plain.nearest_dot(heirs, cell % scene.width, cell / scene.width)] += density
  }

  every at, gain in gains {
    gain == 0 or heirs[at].share + gain <= drawing.settings.upper
  }
}

fn expect_right_removals(scene: Scene, edit drawing: Drawing) {
  if drawing.dots.is_empty() { return }

  before = copy drawing
  owners = List.filled_by(scene.mask.size, cell => {
    plain.nearest_dot(before.dots, cell % scene.width, cell / scene.width)
  })

  fates = drawing.step()
  for index, dot in before.dots {
    if dot.is_pinned or dot.share >= before.settings.lower { continue }

    has_room = fits(scene, before, owners, index)
    if fates[index] is :removed {
      expect has_room
    } else if has_room {
      is_heaviest = before.dots.all(other => other.share <= dot.share)
      neighbors = neighbors_of(scene, owners, index)
      expect is_heaviest or neighbors.any(neighbor => fates[neighbor] is :split(_) | :removed)
    }
  }
}

test "a starved dot goes just when its neighbors have room for its share" (seed: u32) {
  var rng = random.new(seed)
  scene = Scene.random(edit rng)

  // Dots in the middles of cells make many ties.
  coverage = rng.float()
  middles = List
    .filled_by(scene.mask.size, cell => Dot {
      point: Point.of_cell(cell % scene.width, cell / scene.width),
    })
    .filter(dot => scene.covers(dot.point) and rng.chance(coverage))

  // With an amount near the average share, some neighbors have room and some don't.
  for dots in [middles, scene.random_dots(edit rng)] {
    amount = max(1, scene.picture().total() / max(1, dots.size))
    var drawing = Drawing.new(scene.picture(), Settings.new(amount), dots)
    for _ in 0..3 { expect_right_removals(scene, edit drawing) }
  }
}
