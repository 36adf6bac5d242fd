fn place_of(x: Cells, y: Cells, increment: Cells, is_pinned: Bool = false) -> Point? {
  mask = Mask.new(12, 10, List.filled(120, true))
  hole_place(mask, Dot { point: Point { x, y }, is_pinned }, increment)
}

test "a coordinate goes to the nearest multiple, and to the larger from exactly halfway" {
  expect nearest_stop(each(4.75, 5, 5.24), 0.5) == 5
  expect nearest_stop(5.25, 0.5) == 5.5
  expect nearest_stop(0.03, 0.07) == 0 and nearest_stop(0.04, 0.07) == 0.07
  expect nearest_stop(5.37, finest_increment) == 5.37
  expect nearest_stop(9_999_999.99, 19_999_999.98) == 19_999_999.98
  expect nearest_stop(9_999_999.99, Cells.units(Int.max_value())) == 0
}

test "a free dot's hole goes to the nearest stop, unless that's off the grid" {
  expect place_of(11.49, 9.49, 1) == Point { x: 11, y: 9 }
  expect place_of(11.5, 5, 1) is none
  expect place_of(5, 9.5, 1) is none
}

test "a pin's hole isn't rounded" {
  expect place_of(11.5, 5.37, 1, is_pinned: true) == Point { x: 11.5, y: 5.37 }
}
