fn ends(stretches: [Stretch]) -> List<(Int, Int)> {
  stretches.map(stretch => (stretch.start, stretch.end))
}

test "a stretch of one cell has the same shape as any other" {
  expect ends(find_stretches([true, false, true, true, false, false, true]))
    == [(0, 1), (2, 4), (6, 7)]
}

// A band's proof doesn't need this, but its speed does.
test "two lines overlap in whole stretches, from left to right" (cells: List<(Bool, Bool)>) {
  (upper, lower) = (cells.map(pair => pair.0), cells.map(pair => pair.1))
  expect overlaps(find_stretches(upper), find_stretches(lower))
    == find_stretches(cells.map(pair => pair.0 and pair.1))
}
