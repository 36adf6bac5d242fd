// The holes that have been made so far, which always keep the gap between them. Lengths are in
// hundredths of a cell.
//
// The sheet is divided into square tiles, and a hole is listed in each one that the square around
// it touches. So a new hole is only compared with those near it, however large some others are.

import ./picture { Side }
import ./point { Point, squared_distance, units_per_cell }

pub type Sheet {
  pub readonly gap: Int,
  // The places where a hole may go, and the radius of the hole at each, or 0 if it has none.
  pub readonly places: List<Point>,
  pub readonly radii: List<Int>,
  width: Int,
  height: Int,
  tile_side: Int,
  // The indexes of the holes in each tile, by row and then by column.
  tiles: List<List<List<Int>>>,
}

// Makes a sheet without holes. Its sides are in cells.
pub fn Sheet.new(columns: Side, rows: Side, take places: List<Point>, gap: Int) -> Sheet {
  require gap >= 0

  // There's about one tile for each place, unless a wide gap would have a search cover many.
  (width, height) = (columns * units_per_cell, rows * units_per_cell)
  tile_side = max((width * height / (places.size + 1)).isqrt() + 1, gap)
  tiles = List.filled(height / tile_side + 1, List.filled(width / tile_side + 1, List<Int>()))
  Sheet { gap, radii: List.filled(places.size, 0), places, width, height, tile_side, tiles }
}

// Makes a hole at one of the places, or widens the one that's there if it's smaller. Returns false
// and changes nothing if it would be closer than the gap to another.
pub fn Sheet.drill(edit self, index: Int, radius: Int) -> Bool {
  require radius > 0

  if radius <= @radii[index] { return true }
  if @is_crowded(index, radius) { return false }

  place = @places[index]
  (left, right) = @tiles_within(radius, place.x.units, @width)
  (top, bottom) = @tiles_within(radius, place.y.units, @height)
  for row in top..bottom {
    for column in left..right { @tiles[row][column].push_unique(index) }
  }

  @radii[index] = radius
  true
}

// Says whether a hole of this radius at one of the places would be closer than the gap to another.
pub fn Sheet.is_crowded(self, index: Int, radius: Int) -> Bool {
  place = @places[index]
  reach = radius.saturating_add(@gap)
  (left, right) = @tiles_within(reach, place.x.units, @width)
  (top, bottom) = @tiles_within(reach, place.y.units, @height)
  for row in top..bottom {
    for column in left..right {
      for other in @tiles[row][column] {
        needed = i128(radius) + i128(@gap) + i128(@radii[other])
        if other != index and squared_distance(place, @places[other]) < needed * needed {
          return true
        }
      }
    }
  }

  false
}

// Along a side of this length, returns the first tile within reach of a coordinate, and the one
// after the last.
fn Sheet.tiles_within(self, reach: Int, at: Int, length: Int) -> (Int, Int) {
  ((at - min(reach, at)) / @tile_side, (at + min(reach, length - at)) / @tile_side + 1)
}
