// Checks that setting the picture that a drawing already has changes nothing.

import stipple { Drawing, Picture, Settings }

fn row() -> Picture { Picture.unmasked(4, 1, [9, 5, 1, 5]) }

// Sets a picture before every round, as a live preview does, and expects the dots of a drawing that
// only runs the rounds. Returns the preview after the first round in which every dot stays.
fn previewed(settings: Settings, picture_for: fn(Int) -> Picture) -> Drawing {
  var preview = Drawing.new(picture_for(0), settings)
  var alone = copy preview
  for round in 1..=500 {
    preview.set_picture(picture_for(round))
    fates = preview.step()
    expect fates == alone.step() and preview.dots == alone.dots
    if fates.all(fate => fate is :stayed) { return preview }
  }

  panic("the preview is still changing")
}

fn expect_row_at_rest(preview: Drawing) {
  expect preview.rounds == 102
  expect preview.dots.map(dot => (dot.point.x, dot.share)) == [(0.5, 9), (1.5, 5), (2.5, 6)]
}

test "a preview that sets the same picture before every round comes to rest" {
  expect_row_at_rest(previewed(Settings.new(10), _ => row()))
}

test "densities outside the mask don't make it another picture" {
  mask = [true, true, true, true, false]
  preview = previewed(Settings.new(10), round => Picture.new(5, 1, [9, 5, 1, 5, round], mask))
  expect_row_at_rest(preview)
}

test "the same picture keeps the count of rounds, and another with the same total restarts it" {
  var drawing = Drawing.new(row(), Settings.new(10))
  for _ in 0..3 { _ = drawing.step() }
  drawing.set_picture(row())
  expect drawing.rounds == 3
  drawing.set_picture(Picture.unmasked(4, 1, [5, 9, 1, 5]))
  expect drawing.rounds == 0
}

test "a preview of thousands of dots comes to rest just as settling does" {
  set_time_limit(120s)
  ramp = Picture.unmasked(200, 100, List.filled_by(200 * 100, cell => cell % 200))
  preview = previewed(Settings.new(600), _ => ramp)
  var alone = Drawing.new(ramp, Settings.new(600))
  expect alone.settle()
  expect preview.rounds == 101 and preview.dots == alone.dots
}
