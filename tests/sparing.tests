// Checks which starved dots go and which are spared, against a plain version of the rule.

import random
import stipple { Dot, Drawing, Point, Settings }
import ./helpers/plain
import ./helpers/scene { Cell, Scene }

// Hands each cell to the nearest heir, and says whether they all have room for what they get.
fn fits(cells: [Cell], heirs: [Dot], upper: Int) -> Bool {
  if heirs.is_empty() { return cells.is_empty() }

  var gains = List.filled(heirs.size, 0)
  for cell in cells {
    gains[plain.nearest_dot(heirs, cell.column, cell.row)] += cell.density
  }

  every at, gain in gains { gain == 0 or heirs[at].share + gain <= upper }
}

fn expect_right_removals(scene: Scene, edit drawing: Drawing) {
  if drawing.dots.is_empty() { return }

  before = copy drawing
  owners = plain.owners(scene.width, scene.height, before.dots)
  cells = scene.cells_by_dot(before.dots)
  fates = drawing.step()
  for index, dot in before.dots {
    if dot.is_pinned or dot.share >= before.settings.lower { continue }

    neighbors = plain.neighbors(scene.width, owners, index)
    heirs = neighbors.map(neighbor => before.dots[neighbor])
    has_room = fits(cells[index], heirs, before.settings.upper)
    if fates[index] is :removed {
      expect has_room
    } else if has_room {
      is_heaviest = before.dots.all(other => other.share <= dot.share)
      expect is_heaviest or neighbors.any(neighbor => fates[neighbor] is :split(_) | :removed)
    }
  }
}

test "a starved dot goes just when its neighbors have room for its share" (seed: u32) {
  var rng = random.new(seed)
  scene = Scene.random(edit rng)

  // Dots in the middles of cells make many ties.
  coverage = rng.float()
  middles = List
    .filled_by(scene.mask.size, cell => Dot {
      point: Point.of_cell(cell % scene.width, cell / scene.width),
    })
    .filter(dot => scene.covers(dot.point) and rng.chance(coverage))

  // With an amount near the average share, some neighbors have room and some don't.
  for dots in [middles, scene.random_dots(edit rng)] {
    amount = max(1, scene.picture().total() / max(1, dots.size))
    var drawing = Drawing.new(scene.picture(), Settings.new(amount), dots)
    for _ in 0..3 { expect_right_removals(scene, edit drawing) }
  }
}
