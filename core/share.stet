// What a dot's share has to be, cell by cell. Only proofs use this.

import ./dot { Dot }
import ./nearest { Run, is_nearest }
import ./picture { Picture }
import ./point { Point }

// Says that each dot holds the density of the cells that are nearest to it.
pub spec fn is_shared_out(picture: Picture, dots: [Dot]) -> Bool {
  points = dots.map(dot => dot.point)
  every index, dot in dots {
    dot.share == due(picture, points, index, picture.width * picture.height)
  }
}

// What a dot should get from the first count cells.
pub spec fn due(picture: Picture, points: [Point], dot: Int, count: Int) -> Int {
  claim result >= 0

  if count <= 0 or picture.width == 0 { return 0 }
  cell = count - 1
  is_own = is_nearest(points, dot, cell % picture.width, cell / picture.width)
  due(picture, points, dot, cell) + if is_own { picture.density(cell) } else { 0 }
}

// A run's weight is due to its own dot, and to no other.
pub proof fn due_along(picture: Picture, points: [Point], run: Run, dot: Int) {
  require 0 <= run.span.row, 0 <= run.span.start <= run.span.end <= picture.width
  require every column in run.span.start..run.span.end {
    is_nearest(points, run.dot, column, run.span.row)
  }

  require run.span.row * picture.width + run.span.end <= picture.width * picture.height

  spec start = run.span.row * picture.width + run.span.start
  spec end = run.span.row * picture.width + run.span.end
  claim due(picture, points, dot, end) - due(picture, points, dot, start)
    == if dot == run.dot { picture.weight_before(end) - picture.weight_before(start) } else { 0 }

  prove every cell in start..end {
    is_nearest(points, dot, cell % picture.width, cell / picture.width) == (dot == run.dot)
  }

  prove every cell in start..end + 1 {
    due(picture, points, dot, cell) - due(picture, points, dot, start)
      == if dot == run.dot { picture.weight_before(cell) - picture.weight_before(start) } else { 0 }
  }
}
