// Checks when dots run out of patience, and which of them get more from a new picture.

import random
import stipple { Cells, Dot, Drawing, Fate, Picture, Point, Settings }
import ./helpers/plain
import ./helpers/scene { Scene }

// Returns six dots in a row that have run out of patience. They're off center, so any that's given
// more patience moves.
fn stopped_row() -> Drawing {
  var drawing = Drawing.new(
    row().picture(),
    Settings.new(1, upper: 1000, tolerance: 0.0, patience: 1),
    [0, 1, 7, 17, 33, 62].map(column => Dot { point: Point.of_cell(column, 0) }),
  )

  expect drawing.settle()
  drawing
}

fn row() -> Scene {
  Scene.of(128, 1, (x, _) => if x == 127 { 0 } else { 2 })
}

fn movers(take drawing: Drawing, scene: Scene) -> List<Int> {
  drawing.set_picture(scene.picture())
  fates = drawing.step()
  List.filled_by(fates.size, index => index).filter(index => fates[index] is :moved(_))
}

test "a dot whose cells change gets more patience, and so do its neighbors" {
  expect movers(stopped_row(), row()) == []

  var same_share = row()
  (same_share.densities[40], same_share.densities[41]) = (1, 3)
  expect movers(stopped_row(), same_share) == [3, 4, 5]

  var blank_masked = row()
  blank_masked.mask[127] = false
  expect movers(stopped_row(), blank_masked) == [4, 5]
}

test "two changes before a round both count, and the dots between them stay" {
  var drawing = stopped_row(), scene = row()
  scene.densities[100] += 1
  drawing.set_picture(scene.picture())
  scene.densities[0] += 1
  expect movers(drawing, scene) == [0, 1, 4, 5]
}

test "a grid that's cut or extended gives more patience along that edge" {
  expect movers(stopped_row(), Scene.of(each(100, 200), 1, (_, _) => 2)) == [4, 5]
  expect movers(stopped_row(), Scene.of(128, 2, (_, y) => 2 - 2 * y)) == [0, 1, 2, 3, 4, 5]
}

test "a dot that's brought into the mask stirs the one that it takes cells from" {
  expect movers(stopped_row(), Scene.of(70, 1, (_, _) => 2)) == [3, 4, 5]
}

test "a new drawing gives all its dots their patience back" {
  stopped = stopped_row()
  expect movers(Drawing.new(stopped.picture, stopped.settings, stopped.dots), row())
    == [0, 1, 2, 3, 4, 5]
}

fn xs(drawing: Drawing) -> List<Cells> { drawing.dots.map(dot => dot.point.x) }

// Runs a round, raises the first cell, runs another, and returns each dot's x.
fn row_after_edit(patience: Size) -> List<Cells> {
  var scene = Scene.of(128, 1, (_, _) => 2)
  var drawing = Drawing.new(
    scene.picture(),
    Settings.new(1, upper: 1000, patience: patience),
    [0, 1, 7, 17, 33, 62].map(column => Dot { point: Point.of_cell(column, 0) }),
  )

  _ = drawing.step()
  expect xs(drawing) == [0.5, 3, 9, 19.5, 37, 88]
  scene.densities[0] = 3
  drawing.set_picture(scene.picture())
  _ = drawing.step()
  xs(drawing)
}

test "patience has run out as soon as its last round has been run" {
  expect row_after_edit(patience: 1) == [0.9, 4, 9, 19.5, 37, 88]
  expect row_after_edit(patience: 2) == [0.9, 4, 10, 21, 45.5, 95.5]
}

test "an edit to one corner after exactly 100 rounds moves nothing in the far half" {
  var scene = Scene.of(300, 300, (x, y) => if x % 60 == 30 and y % 60 == 30 { 100_000 } else { 1 })
  var drawing = Drawing.new(scene.picture(), Settings.new(10_000))
  for _ in 0..100 { _ = drawing.step() }
  scene.densities[0] = 2
  expect movers(drawing, scene).count(index => drawing.dots[index].point.x >= 150) == 0
}

test "from the last round of patience on, an edit moves only its own dot and the neighbors" (
  seed: u32,
) {
  var rng = random.new(seed)
  var scene = Scene.of(rng.between(1, 20), rng.between(1, 20), (_, _) => rng.between(1, 9))
  settings = Settings.new(rng.between(10, 90), tolerance: 0.0, patience: rng.below(4))
  var drawing = Drawing.new(scene.picture(), settings, scene.random_dots(edit rng))
  for _ in 0..3 {
    for _ in 0..settings.patience + rng.below(2) { _ = drawing.step() }

    cell = rng.below(scene.densities.size)
    scene.densities[cell] += 1
    moved = movers(drawing, scene)
    owners = plain.owners(scene.width, scene.height, drawing.dots)
    neighbors = plain.neighbors(scene.width, owners, owners[cell])
    expect moved.all(dot => dot == owners[cell] or neighbors.has(dot))
    expect settings.patience > 0 or moved.is_empty()
    drawing.set_picture(scene.picture())
  }
}

test "a dot without patience splits into dots that have none either" {
  var densities: List<Int> = [1, 1, 3, 9, 6, 1, 6, 1, 1, 3, 1, 6]
  var drawing = Drawing.new(
    Picture.unmasked(12, 1, densities),
    Settings.new(10, lower: 1, upper: 20, patience: 2),
    [1, 2, 3, 5].map(column => Dot { point: Point.of_cell(column, 0) }),
  )

  for _ in 0..2 { _ = drawing.step() }
  expect xs(drawing) == [1, 2.5, 4, 9.06] and drawing.dots[2].share == 22

  densities[0] = 2
  drawing.set_picture(Picture.unmasked(12, 1, densities))
  expect drawing.step()[2] is :split(_)
  expect xs(drawing) == [0.83, 2.5, 3.5, 5.5, 9.06]
  expect drawing.step() == List.filled(5, Fate.stayed)

  var fresh = Drawing.new(drawing.picture, drawing.settings, drawing.dots)
  _ = fresh.step()
  expect xs(fresh) == [0.83, 2.5, 3.9, 6.36, 10.33]
}
