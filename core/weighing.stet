// Weighs a picture's cells, a span at a time.

part of picture

internal fn Picture.weight(self, span: Span) -> Int {
  @running[span.row * @width + span.end] - @running[span.row * @width + span.start]
}

// Drops the cells without density from both ends of a span. Returns none if that's all of them.
internal fn Picture.trimmed(self, span: Span) -> Span? {
  if @weight(span) == 0 { return none }

  running = @running_along(span)
  start = span.start + running.partition_point(sum => sum == running[0]) - 1
  end = span.start + running.partition_point(sum => sum < running[running.size - 1])
  Span { row: span.row, start, end }
}

internal fn Picture.mass(self, span: Span) -> Mass {
  weight = @weight(span)
  if weight == 0 { return Mass {} }

  running = @running_along(span)
  var columns = i128(0), squares = 0.0, inked = 0
  for at in 1..running.size {
    density = running[at] - running[at - 1]
    columns += i128(density) * i128(span.start + at - 1)
    squares += F64(density) * F64(density)
    inked += Int(density > 0)
  }

  Mass { weight, columns, rows: i128(weight) * i128(span.row), squares, inked }
}

// Returns the running total before each cell of the span, and after the last.
fn Picture.running_along(self, span: Span) -> [Int] {
  @running[span.row * @width + span.start..span.row * @width + span.end + 1]
}

// Says whether the other picture has these cells too, with the same densities and the same mask.
internal fn Picture.matches_along(self, other: Picture, span: Span) -> Bool {
  span.row < other.height and span.end <= other.width and every column in span.start..span.end {
    cell = Span { row: span.row, start: column, end: column + 1 }
    @weight(cell) == other.weight(cell)
      and @mask.has_cell(column, span.row) == other.mask.has_cell(column, span.row)
  }
}
