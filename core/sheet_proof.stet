// Why a search of the tiles near a hole finds every hole that's too close to it, and why there
// are few buckets.

part of sheet

spec fn lists(buckets: [List<List<Int>>], column: Int, row: Int, index: Int) -> Bool {
  if row < 0 or column < 0 or buckets.size == 0 { return false }
  line = buckets[row % buckets.size]
  line.size > 0 and line[column % line.size].has(index)
}

spec fn Sheet.has_hole(self, index: Int) -> Bool {
  0 <= index < @holes.size and @holes[index] is not none
}

// Says that there's a hole with this index, and that the square around it touches the tile.
spec fn Sheet.touches(self, index: Int, column: Int, row: Int) -> Bool {
  0 <= index < @holes.size
    and @holes[index] is some(hole)
    and @is_near(hole.center, hole.radius, column, row)
}

spec fn Sheet.is_near(self, place: Point, reach: Int, column: Int, row: Int) -> Bool {
  is_within(@tile_side, reach, place.x.units, @width, column)
    and is_within(@tile_side, reach, place.y.units, @height, row)
}

spec fn is_within(side: Int, reach: Int, at: Int, length: Int, tile: Int) -> Bool {
  max(at - reach, 0) < (tile + 1) * side and tile * side <= min(at + reach, length)
}

spec fn Sheet.is_block_near(self, block: Block, place: Point, reach: Int) -> Bool {
  every column: Int {
    every row: Int {
      @is_near(place, reach, column, row)
        == (block.left <= column < block.right and block.top <= row < block.bottom)
    }
  }
}

// Says that a walk through the block, row by row, has passed a tile once it gets to x and y.
spec fn Block.has_passed(self, column: Int, row: Int, x: Int, y: Int) -> Bool {
  (@top <= row < y and @left <= column < @right) or (row == y and @left <= column < x)
}

// Says that the tiles which have been passed list this index, and that adding it is the only
// change.
spec fn adds(
  before: [List<List<Int>>],
  after: [List<List<Int>>],
  index: Int,
  block: Block,
  x: Int,
  y: Int,
) -> Bool {
  every other: Int {
    every column: Int {
      every row: Int {
        if lists(before, column, row, other)
            or (other == index and block.has_passed(column, row, x, y)) {
          lists(after, column, row, other)
        } else {
          other == index or not lists(after, column, row, other)
        }
      }
    }
  }
}

// Says that a hole would keep the gap to all those in the tiles which have been passed.
spec fn Sheet.clears_before(self, index: Int, disc: Disc, block: Block, x: Int, y: Int) -> Bool {
  every other: Int {
    every column: Int {
      every row: Int {
        if lists(@buckets, column, row, other) and block.has_passed(column, row, x, y) {
          @clears(index, disc, other)
        }
      }
    }
  }
}

// A hole that's too close has some of its square within reach, and so it's listed in the block.
proof fn Sheet.clears_if_searched(
  self,
  index: Int,
  disc: Disc,
  reach: Int,
  block: Block,
  other: Int,
) {
  require disc.radius > 0, @has_place(disc.center), 0 <= other < @holes.size
  require reach >= min(disc.radius + @gap, Int.max_value())
  require @is_block_near(block, disc.center, reach)
  require @clears_before(index, disc, block, block.left, block.bottom)
  claim @clears(index, disc, other)

  if not @clears(index, disc, other) and @holes[other] is some(hole) {
    (place, center) = (disc.center, hole.center)
    close_along_both(place, center, disc.radius + @gap + hole.radius)

    // The hole's square and the one that was searched have a column in common, and a row.
    shares_tile(@tile_side, place.x.units, reach, center.x.units, hole.radius, @width)
    shares_tile(@tile_side, place.y.units, reach, center.y.units, hole.radius, @height)
  }
}

proof fn close_along_both(a: Point, b: Point, least: Int) {
  require least >= 0, not are_apart(a, b, least)
  claim (a.x.units - b.x.units).abs() < least and (a.y.units - b.y.units).abs() < least
}

proof fn shares_tile(side: Int, at: Int, reach: Int, center: Int, radius: Int, length: Int) {
  require side > 0, reach >= 0, radius >= 0, 0 <= at <= length, 0 <= center <= length
  require (at - center).abs() <= reach + radius
  claim is_within(side, reach, at, length, common_tile(side, at, center, radius))
  claim is_within(side, radius, center, length, common_tile(side, at, center, radius))
}

// The tile in which a hole's square comes nearest to a coordinate.
spec fn common_tile(side: Int, at: Int, center: Int, radius: Int) -> Int {
  if side > 0 { min(max(at, center - radius), center + radius) / side } else { 0 }
}

proof fn buckets_are_few(width: Int, height: Int, count: Int, side: Int) {
  require width >= 0, height >= 0, count > 0
  require side > max(width, height) / count, side * side > width * height / count
  claim (height / side + 1) * (width / side + 1) <= 3 * count

  // Fewer than count whole tiles fit along each side, and fewer than count fit in the area.
  (across, down) = (width / side, height / side)
  prove across < count and down < count
  mul_monotonic(across * side, width, down * side)
  mul_monotonic(down * side, height, width)
  prove width * height < count * (side * side)
  prove across * down < count
}
