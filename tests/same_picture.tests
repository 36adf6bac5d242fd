// Checks that setting the picture that a drawing already has changes nothing.

import random { Rng }
import stipple { Drawing, Picture, Settings }
import ./helpers/drawings { continued, gray, hasty, pin, ramp, restless_map, settled }
import ./helpers/scene { Scene, random_settings }

fn row() -> Picture { Picture.unmasked(4, 1, [9, 5, 1, 5]) }

// Sets a picture before every round, as a live preview does, and expects the dots of a drawing that
// only runs the rounds. Returns the preview after the first round in which every dot stays.
fn previewed(settings: Settings, picture_for: fn(Int) -> Picture) -> Drawing {
  var preview = Drawing.new(picture_for(0), settings)
  var alone = copy preview
  for round in 1..=500 {
    preview.set_picture(picture_for(round))
    fates = preview.step()
    expect fates == alone.step() and preview.dots == alone.dots
    if fates.all(fate => fate is :stayed) { return preview }
  }

  panic("the preview is still changing")
}

fn expect_row_at_rest(preview: Drawing) {
  expect preview.rounds == 102
  expect preview.dots.map(dot => (dot.point.x, dot.share)) == [(0.5, 9), (1.5, 5), (2.5, 6)]
}

test "a preview that sets the same picture before every round comes to rest" {
  expect_row_at_rest(previewed(Settings.new(10), _ => row()))
}

test "densities outside the mask don't make it another picture" {
  mask = [true, true, true, true, false]
  preview = previewed(Settings.new(10), round => Picture.new(5, 1, [9, 5, 1, 5, round], mask))
  expect_row_at_rest(preview)
}

test "the same picture keeps the count of rounds, and another with the same total restarts it" {
  var drawing = Drawing.new(row(), Settings.new(10))
  for _ in 0..3 { _ = drawing.step() }
  drawing.set_picture(row())
  expect drawing.rounds == 3
  drawing.set_picture(Picture.unmasked(4, 1, [5, 9, 1, 5]))
  expect drawing.rounds == 0
}

test "a preview of thousands of dots comes to rest just as settling does" {
  set_time_limit(120s)
  ramp = Picture.unmasked(200, 100, List.filled_by(200 * 100, cell => cell % 200))
  preview = previewed(Settings.new(600), _ => ramp)
  var alone = Drawing.new(ramp, Settings.new(600))
  expect alone.settle()
  expect preview.rounds == 101 and preview.dots == alone.dots
}

// Makes the scene's picture afresh, with other densities outside its mask.
fn remade(take scene: Scene, edit rng: Rng) -> Picture {
  for cell, edit density in scene.densities {
    if not scene.mask[cell] { density = rng.between(-9, 9) }
  }

  scene.picture()
}

test "setting the same picture at any point makes no difference to what follows" (seed: u32) {
  var rng = random.new(seed)
  var scene = Scene.random(edit rng)
  var alone = Drawing.new(scene.picture(), random_settings(edit rng), scene.random_dots(edit rng))
  var preview = copy alone
  for _ in 0..12 {
    preview.set_picture(remade(scene, edit rng))
    expect preview.dots == alone.dots and preview.rounds == alone.rounds
    match rng.below(4) {
      0 => expect preview.settle() and alone.settle()
      1 => {
        scene.densities[rng.below(scene.densities.size)] /= 2
        preview.set_picture(scene.picture())
        alone.set_picture(scene.picture())
      }
      else => expect preview.step() == alone.step()
    }
  }

  expect preview.dots == alone.dots and preview.rounds == alone.rounds
}

test "any other picture restarts the count, however little it differs" {
  (densities, mask) = ([3, 0, 0, 0], [true, true, false, false])
  var drawing = Drawing.new(Picture.new(2, 2, densities, mask), Settings.new(10))
  _ = drawing.step()
  drawing.set_picture(
    each(
      Picture.new(2, 2, [4, 0, 0, 0], mask),
      Picture.new(2, 2, densities, [true, false, false, false]),
      Picture.new(2, 2, densities, [true, true, false, true]),
      Picture.new(4, 1, densities, mask),
      Picture.new(2, 1, [3, 0], [true, true]),
    )
  )

  expect drawing.rounds == 0
}

test "a settled drawing isn't stirred by the same picture" {
  var drawing = settled(gray(160, 40, 10), Settings.new(320), [pin(3, 3)])
  (dots, rounds) = (drawing.dots, drawing.rounds)
  drawing.set_picture(gray(160, 40, 10))
  expect drawing.settle()
  expect drawing.rounds == rounds + 1 and drawing.dots == dots
}

fn expect_unstirred(drawing: Drawing, scene: Scene) {
  again = continued(continued(drawing, scene), scene)
  expect again.rounds == drawing.rounds + 2 and again.dots == drawing.dots
}

test "a drawing that ran out of patience isn't stirred by the same picture" {
  drawing = settled(ramp().picture(), hasty())
  expect drawing.rounds > 10
  expect_unstirred(drawing, ramp())
}

test "a dot map that never came to rest by itself isn't stirred by the same picture" {
  set_time_limit(120s)
  (map, drawing) = restless_map()
  expect_unstirred(drawing, map)
}

test "no settled drawing is stirred by the same picture, even after a change" (seed: u32) {
  var rng = random.new(seed)
  var scene = Scene.random(edit rng)
  var drawing = settled(scene.picture(), random_settings(edit rng), scene.random_dots(edit rng))
  for _ in 0..3 {
    expect_unstirred(drawing, scene)
    scene.densities[rng.below(scene.densities.size)] /= 2
    drawing = continued(drawing, scene)
    scene.expect_shared_out(drawing)
  }
}
