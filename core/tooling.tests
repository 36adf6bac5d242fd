import ./point { Point }

fn Tooling.wanted_at(self, radius: F64, is_pinned: Bool = false) -> Cells? {
  @wanted_by(Dot { point: Point { x: 2, y: 2 }, is_pinned, radius })
}

test "the drills' order and repeats don't matter" {
  expect Tooling.new([2, 1, 1.5, 1, 2], gap: 0, margin: 0).drills == [1, 1.5, 2]
}

test "tooling that makes no sense is refused, saying what's wrong" {
  expect Tooling.new([], gap: 0, margin: 0) fails :no_drills
  expect Tooling.new([1, 0], gap: 0, margin: 0) fails ToolingError.bad_drill(0)
  expect Tooling.new([-0.01, 1], gap: 0, margin: 0) fails ToolingError.bad_drill(-0.01)
  expect Tooling.new([1], gap: 0, margin: 0, pin_drill: 0) fails ToolingError.bad_pin_drill(0)
  expect Tooling.new([1], gap: 0, margin: 0, pin_drill: -1) fails ToolingError.bad_pin_drill(-1)
  expect Tooling.new([1], gap: -0.01, margin: 0) fails ToolingError.negative_gap(-0.01)
  expect Tooling.new([1], gap: 0, margin: -0.01) fails ToolingError.negative_margin(-0.01)
  expect Tooling.new([0.01], gap: 0, margin: 0, pin_drill: 0.01) succeeds
  expect "{ToolingError.negative_gap(-0.01)}" == "the gap must be at least 0, but it's -0.01"
}

fn refusal(drills: [Cells], pin_drill: Cells, gap: Cells) -> Text {
  _ = Tooling.new(drills, gap, margin: -2, pin_drill: pin_drill) catch e { return "{e}" }
  panic("the margin is negative")
}

test "of several faults in the tooling, the first is named" {
  expect refusal([], pin_drill: 0, gap: -1) == "the list of drills is empty"
  expect refusal([1, 0, -3], pin_drill: 0, gap: -1)
    == "a drill's radius must be above 0, but one is 0.00"
  expect refusal([1], pin_drill: 0, gap: -1)
    == "the pin drill's radius must be above 0, but it's 0.00"
  expect refusal([1], pin_drill: 1, gap: -1) == "the gap must be at least 0, but it's -1.00"
  expect refusal([1], pin_drill: 1, gap: 0) == "the margin must be at least 0, but it's -2.00"
}

test "a dot wants the nearest drill to its rounded radius, or the smaller on a tie" {
  tooling = Tooling.new([1, 1.5, 2], gap: 0, margin: 0)
  expect tooling.wanted_at(each(0.505, 1.0, 1.25, 1.2549)) == 1
  expect tooling.wanted_at(each(1.255, 1.26, 1.5, 1.75)) == 1.5
  expect tooling.wanted_at(each(1.76, 2.0, 9e16, 1e290)) == 2
}

test "a free dot of at most half the smallest drill wants none, but a pin wants one" {
  tooling = Tooling.new([each(1, 1.01), 2], gap: 0, margin: 0)
  radius = each(0.0, 1e-290, 0.5, 0.5049)
  expect tooling.wanted_at(radius) is none
  expect tooling.wanted_at(radius, is_pinned: true) == tooling.drills[0]
  expect tooling.wanted_at(0.51) == tooling.drills[0]
}

test "every pin wants the pin drill, and no free dot does" {
  tooling = Tooling.new([1, 2], gap: 0, margin: 0, pin_drill: 0.4)
  expect tooling.wanted_at(each(0.1, 2.0, 1e290), is_pinned: true) == 0.4
  expect tooling.wanted_at(0.4) is none
  expect tooling.wanted_at(0.6) == 1
}
