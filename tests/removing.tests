import stipple { Dot, Drawing, Picture, Point, Settings }

// Puts a dot on each cell of one row.
fn row_of(densities: [Int], upper: Int = 100) -> Drawing {
  Drawing.new(
    Picture.unmasked(densities.size, 1, densities),
    Settings.new(10, lower: 8, upper: upper),
    List.filled_by(densities.size, column => Dot { point: Point.of_cell(column, 0) }),
  )
}

fn settled_shares(take drawing: Drawing) -> List<Int> {
  expect drawing.settle()
  drawing.dots.map(dot => dot.share)
}

test "a dot is removed just below the lower limit, and not at it" {
  expect settled_shares(row_of([10, 8])) == [10, 8]
  expect settled_shares(row_of([10, 7])) == [17]
}

test "the last dot stays to hold the total, however small" {
  expect settled_shares(row_of([1, 1, 1, 1])) == [4]
  expect settled_shares(row_of([0, 1, 0])) == [1]
}

test "every free dot goes from a blank picture" {
  expect settled_shares(row_of([0, 0, 0])).is_empty()
}

test "starved neighbors don't go in the same round, and the hungrier goes first" {
  var drawing = row_of([10, 5, 4, 10])
  expect drawing.step() == [:stayed, :stayed, :removed, :stayed]
}

test "a starved dot is spared if its share would overload a neighbor" {
  expect settled_shares(row_of([10, 3], upper: 13)) == [13]
  expect settled_shares(row_of([10, 3], upper: 12)) == [10, 3]
}

test "a pin stays with no share at all, and can still be seen" {
  pin = Dot.pinned(Point.of_cell(0, 0))
  var drawing = Drawing.new(Picture.unmasked(2, 1, [0, 0]), Settings.new(10), from: [pin, pin])
  expect drawing.settle()
  expect drawing.dots.map(dot => dot.point) == [pin.point, pin.point]
  expect drawing.dots.all(dot => dot.share == 0 and dot.radius > 0.0)
}

// Puts a dot on each cell of two rows of two. The first cell is as near to the dot on its right as
// to the one below it, which is further left and so wins the tie.
fn square_of(densities: [Int; 4]) -> Drawing {
  Drawing.new(
    Picture.unmasked(2, 2, densities),
    Settings.new(10, upper: 13),
    List.filled_by(4, cell => Dot { point: Point.of_cell(cell % 2, cell / 2) }),
  )
}

test "a starved dot is spared if the neighbor that wins a tie has no room" {
  var drawing = square_of([3, 8, 11, 10])
  expect drawing.step() == [:stayed, :stayed, :stayed, :stayed]
}

test "a starved dot goes if the neighbor that wins a tie has room" {
  expect settled_shares(square_of([3, 11, 8, 10])) == [11, 11, 10]
}
