import ./point { Point }

test "each successor has the patience of the dot that it came from, until the last round" {
  point = Point.of_cell(0, 0)
  free = Dot { point }
  dots = [free, free, Dot.pinned(point), free, free]
  fates: List<Fate> = [:removed, :stayed, :split([point]), :split([point, point]), :moved(point)]
  patience = Patience { has_run_out: [true, false, true, false, true] }
  settings = Settings.new(1, patience: 2)
  expect patience.after_round(settings, 1, dots, fates).has_run_out
    == [false, true, true, false, false, true]
  expect patience.after_round(settings, 2, dots, fates).has_run_out == List.filled(6, true)
}
