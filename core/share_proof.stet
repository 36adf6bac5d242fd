// Why adding up a dot's runs gives what it's due, and what that means for dots in one place.

part of share

// A run's weight is due to its own dot, and to no other.
proof fn due_along(picture: Picture, dots: [Dot], run: Run, dot: Int) {
  require 0 <= run.span.row, 0 <= run.span.start <= run.span.end <= picture.width
  require every column in run.span.start..run.span.end {
    is_nearest(dots, run.dot, column, run.span.row)
  }

  require run.span.row * picture.width + run.span.end <= picture.width * picture.height

  spec start = run.span.row * picture.width + run.span.start
  spec end = run.span.row * picture.width + run.span.end
  claim due(picture, dots, dot, end) - due(picture, dots, dot, start)
    == if dot == run.dot { picture.weight_before(end) - picture.weight_before(start) } else { 0 }

  prove every cell in start..end + 1 {
    due(picture, dots, dot, cell) - due(picture, dots, dot, start)
      == if dot == run.dot { picture.weight_before(cell) - picture.weight_before(start) } else { 0 }
  }
}

// What's due doesn't depend on the shares and sizes that the dots have.
proof fn due_by_places(picture: Picture, dots: [Dot], others: [Dot], dot: Int, count: Int) {
  require same_places(dots, others)
  claim due(picture, dots, dot, count) == due(picture, others, dot, count)

  if count > 0 { due_by_places(picture, dots, others, dot, count - 1) }
}

// Of two dots in one place, a free one gets nothing if the other is pinned or comes first.
proof fn nothing_due(picture: Picture, dots: [Dot], dot: Int, other: Int, count: Int) {
  require 0 <= dot < dots.size, 0 <= other < dots.size, dots[dot].point == dots[other].point
  require not dots[dot].is_pinned, dots[other].is_pinned or other < dot
  claim due(picture, dots, dot, count) == 0

  if count > 0 { nothing_due(picture, dots, dot, other, count - 1) }
}

// So a free dot that holds something has its place to itself, unless an empty one is there too.
pub proof fn apart_unless_empty(picture: Picture, dots: [Dot]) {
  require is_shared_out(picture, dots)
  claim only_pins_coincide(dots) or any dot in dots { dot.share == 0 and not dot.is_pinned }

  prove every at, dot in dots {
    every other_at, other in dots {
      if not dot.is_pinned and other.point == dot.point and (other.is_pinned or other_at < at) {
        dot.share == 0
      }
    }
  } by {
    nothing_due(picture, dots, at, other_at, picture.width * picture.height)
  }
}
