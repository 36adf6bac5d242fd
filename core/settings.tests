test "the limits are a third either side of the amount unless they're given" {
  usual = Settings.new(300)
  expect (usual.lower, usual.upper) == (200, 400)
  chosen = Settings.new(300, lower: 1, upper: 300)
  expect (chosen.lower, chosen.upper) == (1, 300)
  expect Settings.new(1).lower == 1
  expect Settings.new(Int.max_value()).upper == Int.max_value()
}

test "limits that leave out the amount are refused" {
  expect Settings.new(each(0, -5, Int.min_value())) fails :limits_out_of_order(_, _, _)
  expect Settings.new(10, lower: each(0, 11)) fails :limits_out_of_order(_, 10, 13)
  expect Settings.new(10, upper: 9) fails :limits_out_of_order(7, 10, 9)
}

test "a radius that can't be drawn is refused" {
  expect Settings.new(10, radius: each(0.0, -1.0, 0.0 / 0.0, F64.infinity())) fails :bad_radius
}

test "a radius is refused if some share's size would be infinite or 0" {
  expect Settings.new(10, radius: each(1e308, 1e300, 5e-324)) fails :bad_radius
  expect Settings.new(10, radius: each(1e299, 1e-300)) succeeds
  expect Settings.new(Int.max_value(), radius: 1e308) succeeds
}

test "a tolerance that isn't a distance is refused" {
  expect Settings.new(10, tolerance: each(-0.1, 0.0 / 0.0, F64.infinity())) fails :bad_tolerance
}

test "four times the share is twice the radius, and a pin never shrinks to nothing" {
  settings = Settings.new(100, radius: 3.0, lower: 25)
  expect settings.radius_for(100, false) == 3.0
  expect settings.radius_for(400, each(false, true)) == 6.0
  expect settings.radius_for(0, false) == 0.0
  expect settings.radius_for(0, true) == 1.5
}
