// The mask in bands of rows, so that a search for its edge can pass over many rows at once.

import ./picture { Picture }
import ./stretch { Stretch, find_stretches, overlaps }

// The rows from top up to but not including bottom.
pub data Band {
  top: Int,
  bottom: Int,
  // The columns that are inside the mask in all these rows, from left to right.
  stretches: List<Stretch>,
  // The upper and the lower half, unless the band is small enough to search row by row.
  halves: List<Band> = [],
}

// A band isn't halved if it has at most this many rows or cells, which keeps the bands much smaller
// than the picture.
const small_row_count = 8
const small_cell_count = 256

// Says that the stretches are inside the mask, and that the halves make up the band, all the way
// down. A search is then right. It needs the stretches to be whole and in order only to be quick.
pub spec fn Band.is_true_to(self, picture: Picture) -> Bool {
  @top <= @bottom
    and are_open(picture, @stretches, @top, @bottom)
    and if @halves is [upper, lower] {
      (upper.top, upper.bottom, lower.bottom) == (@top, lower.top, @bottom)
        and upper.is_true_to(picture)
        and lower.is_true_to(picture)
    }
}

pub spec fn Band.is_all_of(self, picture: Picture) -> Bool {
  @top == 0 and @bottom == picture.height and @is_true_to(picture)
}

spec fn are_open(picture: Picture, stretches: [Stretch], top: Int, bottom: Int) -> Bool {
  every stretch in stretches {
    every column in stretch.start..stretch.end {
      every row in top..bottom { picture.is_open(column, row) }
    }
  }
}

pub fn Band.of(picture: Picture, top: Int, bottom: Int) -> Band {
  proved require 0 <= top <= bottom <= picture.height
  claim result.top == top and result.bottom == bottom and result.is_true_to(picture)
  decreases bottom - top

  cell_count = (bottom - top) * picture.width
  if cell_count == 0 { return Band { top, bottom, stretches: [] } }
  if bottom - top <= small_row_count or cell_count <= small_cell_count {
    return Band { top, bottom, stretches: find_stretches(picture.open_columns(top, bottom)) }
  }

  middle = top + (bottom - top) / 2
  (upper, lower) = (Band.of(picture, top, middle), Band.of(picture, middle, bottom))
  stretches = overlaps(upper.stretches, lower.stretches)
  Band { top, bottom, stretches, halves: [upper, lower] }
}
