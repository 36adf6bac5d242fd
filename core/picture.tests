test "the total leaves out whatever is outside the mask" {
  expect Picture.new(2, 2, [1, 20, -9999, 4000], [true, false, false, true]).total() == 4001
  expect Picture.unmasked(3, 1, [1, 2, 3]).total() == 6
  expect Picture.unmasked(0, 0, []).total() == 0
}

test "a cell includes its top and left edges, and not the others" {
  picture = Picture.new(2, 2, [0, 0, 0, 0], [false, true, true, false])
  expect picture.contains(Point { x: 1, y: 0 })
  expect picture.contains(Point { x: 1.99, y: 0.99 })
  expect not picture.contains(Point { x: 0.99, y: 0 })
  expect not picture.contains(Point { x: 1, y: 1 })
  expect not picture.contains(Point { x: 2, y: 0 })
  expect not picture.contains(Point { x: 0, y: 2 })
}

test "a grid that makes no sense is refused" {
  expect Picture.unmasked(-1, -1, [1]) fails :bad_size(-1, -1)
  expect Picture.unmasked(max_side + 1, 0, []) fails :bad_size(_, 0)
  expect Picture.unmasked(2, 2, [1, 2, 3]) fails :wrong_density_count(4, 3)
  expect Picture.new(2, 1, [1, 2], [true]) fails :wrong_mask_count(2, 1)
  expect Picture.unmasked(3, 2, [0, 0, 0, 0, 0, -1]) fails :negative_density(2, 1)
}

fn refusal(densities: [Int], mask: [Bool]) -> Text {
  _ = Picture.new(2, 2, densities, mask) catch e { return "{e}" }
  panic("the picture was accepted")
}

test "of several faults in a picture, the first is named" {
  expect refusal([1, 2, 3], [true]) == "3 densities were given for 4 cells"
  expect refusal([1, -2, -3, -4], [true]) == "a mask of 1 was given for 4 cells"
  expect refusal([1, -2, -3, -4], [true, false, true, true])
    == "the density in column 0 of row 1 is negative"
}

test "the total may be as large as an Int, and no larger" {
  expect Picture.unmasked(2, 1, [Int.max_value() - 1, 1]).total() == Int.max_value()
  expect Picture.unmasked(2, 1, [Int.max_value(), 1]) fails :total_too_large
}

test "pictures of different widths are compared by column and row" {
  narrow = Picture.new(2, 2, [1, 2, 3, 0], [true, true, true, false])
  wide = Picture.new(3, 2, [1, 9, 0, 3, 0, 5], [true, true, false, true, false, true])
  expect wide.matches_along(narrow, Span { row: 1, start: 0, end: 2 })
  expect not wide.matches_along(narrow, Span { row: 1, start: 0, end: 3 })
  expect not wide.matches_along(narrow, Span { row: 0, start: 0, end: 2 })
}
