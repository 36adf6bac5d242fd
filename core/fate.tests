test "each successor inherits the flag of the dot that it came from" {
  point = Point.of_cell(0, 0)
  free = Dot { point }
  dots = [free, free, Dot.pinned(point), free, free]
  fates: List<Fate> = [:removed, :stayed, :split([point]), :split([point, point]), :moved(point)]
  expect inherited([true, false, true, false, true], dots, fates)
    == [false, true, true, false, false, true]
}
