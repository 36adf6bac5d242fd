// Settles large and awkward pictures, checks the results, and prints how long each took.

import stipple { Dot, Drawing, Picture, Point, Settings }
import ./helpers/checks { check, picture_of }

fn settle_and_check(name: Str, take picture: Picture, settings: Settings, from: [Dot]) -> Drawing {
  start = Clock.monotonic()
  var drawing = Drawing.new(picture, settings, from)
  is_settled = drawing.settle()
  Console.print(
    "{name}: {drawing.dots.size} dots, {drawing.rounds} rounds, {Clock.monotonic() - start}"
  )

  total = drawing.picture.total()
  worth = total / drawing.settings.amount
  dots = drawing.dots
  check(name, "it settles", is_settled)
  check(name, "the shares add up", dots.sum(dot => dot.share) == total)
  check(name, "the dots are inside the mask", dots.all(dot => drawing.picture.contains(dot.point)))
  check(name, "no dot is overloaded", dots.all(dot => dot.share <= drawing.settings.upper))
  check(name, "the count is within 20%", (dots.size - worth).abs() * 5 <= worth)
  drawing
}

fn grow(name: Str, take picture: Picture, dot_count: Int) -> Drawing {
  settings = Settings.new(picture.total() / dot_count)
  settle_and_check(name, picture, settings, [])
}

fn main() {
  tiles =
    picture_of(4000, 3000, (x, y) => if (x / 500 + y / 500) % 2 == 0 { 5 } else { 20 + x / 20 })
  photo = grow("12 million cells", tiles, 100_000)

  var preview = copy photo
  preview.set_picture(photo.picture)
  is_unchanged = preview.rounds == photo.rounds and preview.dots == photo.dots
  check("12 million cells", "the same picture changes nothing", is_unchanged)

  pins = photo.dots.map(dot => Dot.pinned(dot.point))
  pinned = settle_and_check("a pin on every dot", photo.picture, photo.settings, photo.dots + pins)
  left = pinned.dots.map(dot => Dot { ..dot, share: 0, radius: 0.0 })
  check("a pin on every dot", "only the pins are left", left == pins)

  corner = picture_of(4000, 3000, (x, y) => if x < 400 and y < 400 { 100 } else { none })
  _ = settle_and_check("the mask shrinks to a corner", corner, photo.settings, photo.dots)

  _ = grow("the widest grid", picture_of(10_000_000, 1, (x, _) => 1 + x / 1_000_000), 10_000)
  _ = grow("the tallest grid", picture_of(1, 10_000_000, (_, _) => 1), 4)

  frame = grow("a dark frame", framed(0), 8_000)
  lone = Dot { point: Point { x: 1500, y: 1500 } }
  _ = settle_and_check(
    "a starved dot with thousands of neighbors",
    framed(1),
    frame.settings,
    frame.dots + [lone],
  )
}

fn framed(inside: Int) -> Picture {
  picture_of(3000, 3000, (x, y) => if min(min(x, y), 2999 - max(x, y)) < 4 {
    100_000_000
  } else {
    inside
  })
}
