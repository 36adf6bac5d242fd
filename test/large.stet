// Settles large and awkward pictures, checks the results, and prints how long each took.

import stipple { Dot, Drawing, Picture, Point, Settings }

data Broken { picture: Text, rule: Text }

fn picture_of(width: Int, height: Int, density: fn(Int, Int) -> Int?) -> Picture {
  var densities = List<Int>(), mask = List<Bool>()
  for row in 0..height {
    for column in 0..width {
      found = density(column, row)
      densities.push(found else 0)
      mask.push(found is not none)
    }
  }

  Picture.new(width, height, densities, mask)
}

fn check(name: Str, take picture: Picture, settings: Settings, dots: [Dot]) -> Drawing {
  start = Clock.monotonic()
  var drawing = Drawing.new(picture, settings, dots)
  is_settled = drawing.settle()
  Console.print(
    "{name}: {drawing.dots.size} dots, {drawing.rounds} rounds, {Clock.monotonic() - start}"
  )

  total = drawing.picture.total()
  worth = total / drawing.settings.amount
  for (rule, holds) in [
    ("it settles", is_settled),
    ("the shares add up", drawing.dots.sum(dot => dot.share) == total),
    ("the dots are inside the mask", drawing.dots.all(dot => drawing.picture.contains(dot.point))),
    ("no dot is overloaded", drawing.dots.all(dot => dot.share <= drawing.settings.upper)),
    ("the count is within 20%", (drawing.dots.size - worth).abs() * 5 <= worth),
  ] {
    if not holds { fail Broken { picture: name, rule } }
  }

  drawing
}

fn grow(name: Str, take picture: Picture, dot_count: Int) -> Drawing {
  settings = Settings.new(picture.total() / dot_count)
  check(name, picture, settings, [])
}

fn main() {
  tiles =
    picture_of(4000, 3000, (x, y) => if (x / 500 + y / 500) % 2 == 0 { 5 } else { 20 + x / 20 })
  photo = grow("12 million cells", tiles, 100_000)

  var preview = copy photo
  preview.set_picture(photo.picture)
  if preview.rounds != photo.rounds or preview.dots != photo.dots {
    fail Broken { picture: "12 million cells", rule: "the same picture changes nothing" }
  }

  pins = photo.dots.map(dot => Dot.pinned(dot.point))
  pinned = check("a pin on every dot", photo.picture, photo.settings, photo.dots + pins)
  if pinned.dots.map(dot => Dot { ..dot, share: 0, radius: 0.0 }) != pins {
    fail Broken { picture: "a pin on every dot", rule: "only the pins are left" }
  }

  corner = picture_of(4000, 3000, (x, y) => if x < 400 and y < 400 { 100 } else { none })
  _ = check("the mask shrinks to a corner", corner, photo.settings, photo.dots)

  _ = grow("the widest grid", picture_of(10_000_000, 1, (x, _) => 1 + x / 1_000_000), 10_000)
  _ = grow("the tallest grid", picture_of(1, 10_000_000, (_, _) => 1), 4)

  frame = grow("a dark frame", framed(0), 8_000)
  lone = Dot { point: Point { x: 1500, y: 1500 } }
  _ = check(
    "a starved dot with thousands of neighbors",
    framed(1),
    frame.settings,
    frame.dots + [lone],
  )
}

fn framed(inside: Int) -> Picture {
  picture_of(3000, 3000, (x, y) => if min(min(x, y), 2999 - max(x, y)) < 4 {
    100_000_000
  } else {
    inside
  })
}
