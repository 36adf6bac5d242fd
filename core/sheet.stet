// The holes that have been made so far, which always keep the gap between them. Lengths are in
// hundredths of a cell.
//
// The sheet is divided into square tiles, and a hole is listed in each one that the square around
// it touches. So a new hole is only compared with those near it, however large some others are.
// There may be many more tiles than holes, so the lists are kept in a smaller grid of buckets, and
// tiles that are far apart share a bucket.

part sheet_proof

import ./point { Point, Side, squared_distance, units_per_cell }

pub data Disc { center: Point, radius: Int }

pub type Sheet {
  pub readonly width: Int,
  pub readonly height: Int,
  pub readonly gap: Int,
  // Each dot's hole, if it has one.
  pub readonly holes: List<Disc?>,
  tile_side: Int,
  // The indexes of the holes in each bucket, by row and then by column. A tile's row and column
  // wrap around to give its bucket's.
  buckets: List<List<List<Int>>>,
}
  claim @gap >= 0 and @tile_side > 0
  claim every index, hole in @holes {
    if hole is some(disc) {
      disc.radius > 0 and @has_place(disc.center) and @has_room(index, disc)
    }
  }
  claim every index: Int {
    every column: Int {
      every row: Int {
        if lists(@buckets, column, row, index) {
          @has_hole(index)
        } else {
          not @touches(index, column, row)
        }
      }
    }
  }

// A block of tiles, up to but not including those at right and bottom.
data Block { left: Int, right: Int, top: Int, bottom: Int }

pub spec fn are_apart(a: Point, b: Point, least: Int) -> Bool {
  (across, down) = (a.x.units - b.x.units, a.y.units - b.y.units)
  across * across + down * down >= least * least
}

pub spec fn Sheet.has_place(self, point: Point) -> Bool {
  point.x.units <= @width and point.y.units <= @height
}

// Says that if a dot had this hole, it would keep the gap to every other dot's.
pub spec fn Sheet.has_room(self, index: Int, disc: Disc) -> Bool {
  every other in 0..@holes.size { @clears(index, disc, other) }
}

pub spec fn Sheet.clears(self, index: Int, disc: Disc, other: Int) -> Bool {
  if other != index and 0 <= other < @holes.size and @holes[other] is some(hole) {
    are_apart(disc.center, hole.center, disc.radius + @gap + hole.radius)
  }
}

// Says that a dot has a hole that's at least this large.
pub spec fn Sheet.has_at_least(self, index: Int, radius: Int) -> Bool {
  0 <= index < @holes.size and @holes[index] is some(hole) and hole.radius >= radius
}

// Says that this is the same sheet later on, with each hole still in its place and no smaller.
pub spec fn Sheet.keeps_holes_of(self, earlier: Sheet) -> Bool {
  (@width, @height, @gap) == (earlier.width, earlier.height, earlier.gap)
    and @holes.size == earlier.holes.size
    and every index, hole in earlier.holes {
      if hole is some(disc) {
        @holes[index] is some(now) and now.center == disc.center and now.radius >= disc.radius
      }
    }
}

// Makes a sheet without holes. Its sides are in cells. It's quickest if the holes that it's asked
// for have, on average, the area of one with the usual radius.
pub fn Sheet.new(
  columns: Side,
  rows: Side,
  dot_count: Size,
  gap: Int,
  usual_radius: Size,
) -> Sheet {
  require gap >= 0
  claim result.width == 100 * columns and result.height == 100 * rows and result.gap == gap
  claim result.holes.size == dot_count and every hole in result.holes { hole is none }

  // Its memory follows the number of dots, whatever the size and shape of the grid.
  claim every row in result.buckets { result.buckets.size * row.size <= 3 * (dot_count + 1) }

  (width, height) = (columns * units_per_cell, rows * units_per_cell)
  spacing = even_spacing(width, height, dot_count + 1)
  buckets = List.filled(height / spacing + 1, List.filled(width / spacing + 1, List<Int>()))
  tile_side = tile_side_for(spacing, usual_radius, gap)
  Sheet { width, height, gap, holes: List.filled(dot_count, none), tile_side, buckets }
}

// Returns how far apart this many holes would be if they covered the sheet evenly. A sheet gets a
// bucket for each square of that side. On a thin one they'd be in a line, so its length decides.
fn even_spacing(width: Int, height: Int, count: Int) -> Int {
  proved require width >= 0 and height >= 0 and count > 0
  claim result > 0 and (height / result + 1) * (width / result + 1) <= 3 * count

  spacing = max((width * height / count).isqrt(), max(width, height) / count) + 1
  proof buckets_are_few(width, height, count, spacing)
  spacing
}

// The holes may all be in one patch, and so much closer than the even spacing. A tile that's two
// holes wide still lists only a few, and each hole touches at most four. But a search reaches as
// far as the gap, so a wide gap needs wide tiles.
fn tile_side_for(spacing: Int, usual_radius: Size, gap: Int) -> Int {
  usual_width = 2 * usual_radius
  max(min(spacing, 2 * usual_width + 1), gap)  // The 1 keeps a side above 0.
}

// Makes a dot's hole, or widens the one that it has if that's smaller. Returns false and changes
// nothing if it would be closer than the gap to another dot's.
pub fn Sheet.drill(edit self, index: Int, disc: Disc) -> Bool {
  require disc.radius > 0, 0 <= index < @holes.size
  require if @holes[index] is some(hole) { hole.center == disc.center }
  proved require @has_place(disc.center)

  spec is_needed = not (old self).has_at_least(index, disc.radius)
  claim result == (not is_needed or (old self).has_room(index, disc))
  claim @keeps_holes_of(old self)
  claim every at, hole in old @holes {
    @holes[at] == if result and is_needed and at == index { disc } else { hole }
  }

  if @holes[index] is some(hole) and hole.radius >= disc.radius { return true }
  if @is_crowded(index, disc) { return false }

  block = @tiles_near(disc.center, disc.radius)
  add_to_block(edit @buckets, block, index)
  @holes[index] = disc
  true
}

fn add_to_block(edit buckets: List<List<List<Int>>>, block: Block, index: Int) {
  proved require 0 <= block.left <= block.right and 0 <= block.top <= block.bottom
  claim adds(old buckets, buckets, index, block, block.left, block.bottom)

  for row in block.top..block.bottom {
    for column in block.left..block.right {
      invariant adds(old buckets, buckets, index, block, column, row)

      edit line = buckets[row % buckets.size]
      line[column % line.size].push_unique(index)
    }
  }
}

// Says whether this hole of a dot's would be closer than the gap to another dot's.
pub fn Sheet.is_crowded(self, index: Int, disc: Disc) -> Bool {
  require disc.radius > 0
  proved require @has_place(disc.center)
  claim result == not @has_room(index, disc)

  reach = disc.radius.saturating_add(@gap)
  block = @tiles_near(disc.center, reach)
  for row in block.top..block.bottom {
    for column in block.left..block.right {
      invariant @clears_before(index, disc, block, column, row)

      line = @buckets[row % @buckets.size]
      for other in line[column % line.size] {
        if other != index and @holes[other] is some(hole) and are_too_close(disc, hole, @gap) {
          return true
        }
      }
    }
  }

  prove every other in 0..@holes.size { @clears(index, disc, other) } by {
    @clears_if_searched(index, disc, reach, block, other)
  }

  false
}

fn are_too_close(one: Disc, other: Disc, gap: Int) -> Bool {
  needed = i128(one.radius) + i128(gap) + i128(other.radius)
  squared_distance(one.center, other.center) < needed * needed
}

// Returns the tiles that are touched by the square which reaches this far from a place.
fn Sheet.tiles_near(self, place: Point, reach: Int) -> Block {
  proved require reach >= 0 and @has_place(place)
  claim 0 <= result.left < result.right and 0 <= result.top < result.bottom
  claim @is_block_near(result, place, reach)

  (left, right) = tiles_within(@tile_side, reach, place.x.units, @width)
  (top, bottom) = tiles_within(@tile_side, reach, place.y.units, @height)
  Block { left, right, top, bottom }
}

// Along a side of this length, returns the first tile within reach of a coordinate, and the one
// after the last.
fn tiles_within(tile_side: Int, reach: Int, at: Int, length: Int) -> (Int, Int) {
  proved require tile_side > 0 and reach >= 0 and 0 <= at <= length
  claim 0 <= result.0 < result.1
  claim every tile: Int {
    is_within(tile_side, reach, at, length, tile) == (result.0 <= tile < result.1)
  }

  ((at - min(reach, at)) / tile_side, (at + min(reach, length - at)) / tile_side + 1)
}
