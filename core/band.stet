// The mask in bands of rows, so that a search for its edge can pass over many rows at once.

import ./mask { Mask }
import ./stretch { Stretch, overlaps }

// The rows from top up to but not including bottom.
pub data Band {
  top: Int,
  bottom: Int,
  // The columns that are inside the mask in all these rows, from left to right.
  stretches: List<Stretch>,
  // The upper and the lower half, unless the band is small enough to search row by row.
  halves: List<Band> = [],
}

// A band isn't halved if it has at most this many rows or cells, which keeps the bands much smaller
// than the mask.
const small_row_count = 8
const small_cell_count = 256

// Says that the stretches are inside the mask, and that the halves make up the band, all the way
// down. A search is then right. It needs the stretches to be whole and in order only to be quick.
pub spec fn Band.is_true_to(self, mask: Mask) -> Bool {
  @top <= @bottom
    and are_open(mask, @stretches, @top, @bottom)
    and if @halves is [upper, lower] {
      (upper.top, upper.bottom, lower.bottom) == (@top, lower.top, @bottom)
        and upper.is_true_to(mask)
        and lower.is_true_to(mask)
    }
}

pub spec fn Band.is_all_of(self, mask: Mask) -> Bool {
  @top == 0 and @bottom == mask.height and @is_true_to(mask)
}

spec fn are_open(mask: Mask, stretches: [Stretch], top: Int, bottom: Int) -> Bool {
  every stretch in stretches {
    every column in stretch.start..stretch.end {
      every row in top..bottom { mask.is_open(column, row) }
    }
  }
}

pub fn Band.of(mask: Mask, top: Int, bottom: Int) -> Band {
  proved require 0 <= top <= bottom <= mask.height
  claim result.top == top and result.bottom == bottom and result.is_true_to(mask)
  decreases bottom - top

  row_count = bottom - top
  if row_count <= small_row_count or row_count * mask.width <= small_cell_count {
    return Band { top, bottom, stretches: mask.common_stretches(top, bottom) }
  }

  middle = top + row_count / 2
  (upper, lower) = (Band.of(mask, top, middle), Band.of(mask, middle, bottom))
  stretches = overlaps(upper.stretches, lower.stretches)
  Band { top, bottom, stretches, halves: [upper, lower] }
}
