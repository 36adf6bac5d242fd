// The mask in bands of rows, so that a search for its edge can pass over many rows at once.

import ./picture { Picture }

// Some columns, from start up to but not including end.
pub data Opening { start: Int, end: Int }

// The rows from top up to but not including bottom.
pub data Band {
  top: Int,
  bottom: Int,
  // The columns that are inside the mask in all these rows, from left to right.
  openings: List<Opening>,
  // The upper and the lower half, unless the band is small enough to search row by row.
  halves: List<Band> = [],
}

// A band isn't halved if it has at most this many rows or cells, which keeps the bands much smaller
// than the picture.
const small_row_count = 8
const small_cell_count = 256

// Says that the openings are inside the mask, and that the halves make up the band, all the way
// down. A search is then right. It needs the openings to be whole and in order only to be quick.
pub spec fn Band.is_true_to(self, picture: Picture) -> Bool {
  @top <= @bottom
    and are_open(picture, @openings, @top, @bottom)
    and if @halves is [upper, lower] {
      (upper.top, upper.bottom, lower.bottom) == (@top, lower.top, @bottom)
        and upper.is_true_to(picture)
        and lower.is_true_to(picture)
    }
}

pub spec fn Band.is_all_of(self, picture: Picture) -> Bool {
  @top == 0 and @bottom == picture.height and @is_true_to(picture)
}

spec fn are_open(picture: Picture, openings: [Opening], top: Int, bottom: Int) -> Bool {
  every opening in openings {
    every column in opening.start..opening.end {
      every row in top..bottom { picture.is_open(column, row) }
    }
  }
}

pub fn Band.of(picture: Picture, top: Int, bottom: Int) -> Band {
  proved require 0 <= top <= bottom <= picture.height
  claim result.top == top and result.bottom == bottom and result.is_true_to(picture)
  decreases bottom - top

  cell_count = (bottom - top) * picture.width
  if cell_count == 0 { return Band { top, bottom, openings: [] } }
  if bottom - top <= small_row_count or cell_count <= small_cell_count {
    return Band { top, bottom, openings: find_openings(picture.open_columns(top, bottom)) }
  }

  middle = top + (bottom - top) / 2
  (upper, lower) = (Band.of(picture, top, middle), Band.of(picture, middle, bottom))
  openings = overlaps(upper.openings, lower.openings)
  Band { top, bottom, openings, halves: [upper, lower] }
}

// Returns the opening that has this column, if there is one.
pub fn Band.opening_at(self, column: Int) -> Opening? {
  claim if result is some(found) { @openings.has(found) and found.start <= column < found.end }

  opening = try @openings.get(@openings.partition_point(other => other.end <= column))
  if opening.start <= column < opening.end { opening } else { none }
}

fn find_openings(line: [Bool]) -> List<Opening> {
  claim every opening in result {
    every column in opening.start..opening.end { 0 <= column < line.size and line[column] }
  }

  var openings = List<Opening>(), start = 0
  for column, is_inside in line {
    invariant 0 <= start <= column and every done in start..column { line[done] }

    if not is_inside {
      start = column + 1
    } else if column + 1 == line.size or not line[column + 1] {
      openings.push(Opening { start, end: column + 1 })
    }
  }

  openings
}

fn overlaps(upper: [Opening], lower: [Opening]) -> List<Opening> {
  claim every opening in result {
    is_within_one(opening, upper) and is_within_one(opening, lower)
  }

  var found = List<Opening>(), above = 0, below = 0
  while above < upper.size and below < lower.size {
    start = max(upper[above].start, lower[below].start)
    end = min(upper[above].end, lower[below].end)
    if start < end { found.push(Opening { start, end }) }
    if upper[above].end == end { above += 1 } else { below += 1 }
  }

  found
}

spec fn is_within_one(opening: Opening, others: [Opening]) -> Bool {
  any other in others { other.start <= opening.start and opening.end <= other.end }
}
