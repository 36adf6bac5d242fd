// The terms that claims use for a picture's densities, and why == tells whether two are the same.

part of picture

// The density inside the mask, among the first count cells.
spec fn masked_total(densities: [Int], mask: [Bool], count: Int) -> Int {
  range_list(0, count)
    .sum(cell => if mask.get(cell) == true { densities.get(cell) else 0 } else { 0 })
}

internal spec fn Picture.weight_before(self, cell: Int) -> Int { @running.get(cell) else 0 }

// A cell's density, which is 0 outside the mask.
internal spec fn Picture.density(self, cell: Int) -> Int {
  claim result >= 0

  if 0 <= cell < @width * @height { @weight_before(cell + 1) - @weight_before(cell) } else { 0 }
}

// Says that two pictures have the same width, height and mask, and the same densities inside it.
internal spec fn Picture.is_same_as(self, other: Picture) -> Bool {
  @width == other.width
    and @height == other.height
    and (every point: Point { @contains(point) == other.contains(point) })
    and every cell in 0..@width * @height { @density(cell) == other.density(cell) }
}

internal proof fn Picture.equal_if_same(self, other: Picture) {
  claim @is_same_as(other) == (self == other)

  if @is_same_as(other) {
    @mask.equal_if_same(other.mask)
    prove every cell in 0..@running.size { @running[cell] == other.running[cell] }
  }
}
