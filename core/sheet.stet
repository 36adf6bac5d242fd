// The holes that have been made so far, which always keep the gap between them. Lengths are in
// hundredths of a cell.
//
// The sheet is divided into square tiles, and a hole is listed in each one that the square around
// it touches. So a new hole is only compared with those near it, however large some others are.
// There may be many more tiles than holes, so the lists are kept in a smaller grid of buckets, and
// tiles that are far apart share a bucket.

part sheet_proof

import ./point { Point, Side, squared_distance, units_per_cell }

pub type Sheet {
  pub readonly gap: Int,
  // The places where a hole may go, and the radius of the hole at each, or 0 if it has none.
  pub readonly places: List<Point>,
  pub readonly radii: List<Int>,
  width: Int,
  height: Int,
  tile_side: Int,
  // The indexes of the holes in each bucket, by row and then by column. A tile's row and column
  // wrap around to give its bucket's.
  buckets: List<List<List<Int>>>,
}
  claim @gap >= 0 and @tile_side > 0 and @radii.size == @places.size
  claim every radius in @radii { radius >= 0 }
  claim every place in @places { place.x.units <= @width and place.y.units <= @height }
  claim every index, radius in @radii { radius == 0 or @has_room(index, radius) }
  claim every index: Int {
    every column: Int {
      every row: Int {
        if lists(@buckets, column, row, index) {
          @has_hole(index)
        } else {
          not @touches(index, column, row)
        }
      }
    }
  }

// A block of tiles, up to but not including those at right and bottom.
data Block { left: Int, right: Int, top: Int, bottom: Int }

pub spec fn are_apart(a: Point, b: Point, least: Int) -> Bool {
  (across, down) = (a.x.units - b.x.units, a.y.units - b.y.units)
  across * across + down * down >= least * least
}

// Says that a hole of this radius at one of the places would keep the gap to every other.
pub spec fn Sheet.has_room(self, index: Int, radius: Int) -> Bool {
  every other in 0..@radii.size { @clears(index, radius, other) }
}

pub spec fn Sheet.clears(self, index: Int, radius: Int, other: Int) -> Bool {
  if not (0 <= index < @places.size and 0 <= other < min(@places.size, @radii.size)) {
    return false
  }

  other == index
    or @radii[other] == 0
    or are_apart(@places[index], @places[other], radius + @gap + @radii[other])
}

// Makes a sheet without holes. Its sides are in cells. It's quickest if the holes that it's asked
// for have, on average, the area of one with the usual radius.
pub fn Sheet.new(
  columns: Side,
  rows: Side,
  take places: List<Point>,
  gap: Int,
  usual_radius: Size,
) -> Sheet {
  require gap >= 0
  proved require every place in places { place.column() < columns and place.row() < rows }
  claim result.gap == gap and result.places == old places
  claim every radius in result.radii { radius == 0 }

  // Its memory follows the number of places, whatever the size and shape of the grid.
  claim every row in result.buckets {
    result.buckets.size * row.size <= 3 * (result.places.size + 1)
  }

  (width, height) = (columns * units_per_cell, rows * units_per_cell)
  spacing = even_spacing(width, height, places.size + 1)
  buckets = List.filled(height / spacing + 1, List.filled(width / spacing + 1, List<Int>()))
  tile_side = tile_side_for(spacing, usual_radius, gap)
  Sheet { gap, radii: List.filled(places.size, 0), places, width, height, tile_side, buckets }
}

// Returns how far apart this many holes would be if they covered the sheet evenly. A sheet gets a
// bucket for each square of that side. On a thin one they'd be in a line, so its length decides.
fn even_spacing(width: Int, height: Int, count: Int) -> Int {
  proved require width >= 0 and height >= 0 and count > 0
  claim result > 0 and (height / result + 1) * (width / result + 1) <= 3 * count

  spacing = max((width * height / count).isqrt(), max(width, height) / count) + 1
  proof buckets_are_few(width, height, count, spacing)
  spacing
}

// The holes may all be in one patch, and so much closer than the even spacing. A tile that's two
// holes wide still lists only a few, and each hole touches at most four. But a search reaches as
// far as the gap, so a wide gap needs wide tiles.
fn tile_side_for(spacing: Int, usual_radius: Size, gap: Int) -> Int {
  usual_width = 2 * usual_radius
  max(min(spacing, 2 * usual_width + 1), gap)  // The 1 keeps a side above 0.
}

// Makes a hole at one of the places, or widens the one that's there if it's smaller. Returns false
// and changes nothing if it would be closer than the gap to another.
pub fn Sheet.drill(edit self, index: Int, radius: Int) -> Bool {
  require radius > 0, 0 <= index < @places.size
  claim result == (radius <= old @radii[index] or (old self).has_room(index, radius))
  claim @gap == old @gap and @places == old @places
  claim every at, size in old @radii {
    @radii[at] == if result and at == index { max(size, radius) } else { size }
  }

  if radius <= @radii[index] { return true }
  if @is_crowded(index, radius) { return false }

  block = @tiles_near(index, radius)
  add_to_block(edit @buckets, block, index)
  @radii[index] = radius
  true
}

fn add_to_block(edit buckets: List<List<List<Int>>>, block: Block, index: Int) {
  proved require 0 <= block.left <= block.right and 0 <= block.top <= block.bottom
  claim adds(old buckets, buckets, index, block, block.left, block.bottom)

  for row in block.top..block.bottom {
    for column in block.left..block.right {
      invariant adds(old buckets, buckets, index, block, column, row)

      edit line = buckets[row % buckets.size]
      line[column % line.size].push_unique(index)
    }
  }
}

// Says whether a hole of this radius at one of the places would be closer than the gap to another.
pub fn Sheet.is_crowded(self, index: Int, radius: Int) -> Bool {
  require radius > 0, 0 <= index < @places.size
  claim result == not @has_room(index, radius)

  place = @places[index]
  block = @tiles_near(index, radius.saturating_add(@gap))
  for row in block.top..block.bottom {
    for column in block.left..block.right {
      invariant @clears_before(index, radius, block, column, row)

      line = @buckets[row % @buckets.size]
      for other in line[column % line.size] {
        prove lists(@buckets, column, row, other)
        needed = i128(radius) + i128(@gap) + i128(@radii[other])
        if other != index and squared_distance(place, @places[other]) < needed * needed {
          return true
        }
      }
    }
  }

  prove every other in 0..@radii.size { @clears(index, radius, other) } by {
    @clears_if_searched(index, radius, radius.saturating_add(@gap), block, other)
  }

  false
}

// Returns the tiles that are touched by the square which reaches this far from one of the places.
fn Sheet.tiles_near(self, index: Int, reach: Int) -> Block {
  proved require reach >= 0 and 0 <= index < @places.size
  claim 0 <= result.left < result.right and 0 <= result.top < result.bottom
  claim @is_block_near(result, index, reach)

  (left, right) = tiles_within(@tile_side, reach, @places[index].x.units, @width)
  (top, bottom) = tiles_within(@tile_side, reach, @places[index].y.units, @height)
  Block { left, right, top, bottom }
}

// Along a side of this length, returns the first tile within reach of a coordinate, and the one
// after the last.
fn tiles_within(tile_side: Int, reach: Int, at: Int, length: Int) -> (Int, Int) {
  proved require tile_side > 0 and reach >= 0 and 0 <= at <= length
  claim 0 <= result.0 < result.1
  claim every tile: Int {
    is_within(tile_side, reach, at, length, tile) == (result.0 <= tile < result.1)
  }

  ((at - min(reach, at)) / tile_side, (at + min(reach, length - at)) / tile_side + 1)
}
