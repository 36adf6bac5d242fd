// The stretches of a line of cells that are inside the mask.

import ./point { max_side }

// Some columns, from start up to but not including end. A speckled mask has millions of stretches,
// and any column fits in half an Int.
pub data Stretch { start: i32, end: i32 }

// Says that these are all the line's stretches, from left to right, and that each is whole.
pub spec fn are_stretches_of(stretches: [Stretch], line: [Bool]) -> Bool {
  are_stretches_before(stretches, line, line.size)
}

spec fn are_stretches_before(stretches: [Stretch], line: [Bool], end: Int) -> Bool {
  (every stretch in stretches { is_stretch_of(stretch, line) and stretch.end <= end })
    and (every j in 0..stretches.size {
      every i in 0..j { stretches[i].end < stretches[j].start }
    })
    and every column, is_inside in line {
      if is_inside and column < end {
        any stretch in stretches { stretch.start <= column < stretch.end }
      }
    }
}

spec fn is_stretch_of(stretch: Stretch, line: [Bool]) -> Bool {
  0 <= stretch.start < stretch.end <= line.size
    and (stretch.start == 0 or not line[stretch.start - 1])
    and (stretch.end == line.size or not line[stretch.end])
    and every column in stretch.start..stretch.end { line[column] }
}

pub fn find_stretches(line: [Bool]) -> List<Stretch> {
  require line.size <= max_side
  claim are_stretches_of(result, line)

  var stretches = List<Stretch>(), start = 0
  for column, is_inside in line {
    invariant 0 <= start <= column and (start == 0 or not line[start - 1])
    invariant every done in start..column { line[done] }
    invariant are_stretches_before(
      stretches,
      line,
      if column < line.size and line[column] { start } else { column },
    )

    if not is_inside {
      start = column + 1
    } else if column + 1 == line.size or not line[column + 1] {
      // Most lines have one stretch, and a list of one is quicker to make than to grow.
      stretch = Stretch { start: i32(start), end: i32(column + 1) }
      if stretches.is_empty() { stretches = [stretch] } else { stretches.push(stretch) }
    }
  }

  stretches
}

// Returns the stretch that has this column, if there is one.
pub fn stretch_with(stretches: [Stretch], column: Int) -> Stretch? {
  claim if result is some(found) { stretches.has(found) and found.start <= column < found.end }

  stretch = try stretches.get(count_before(stretches, column))
  if stretch.start <= column < stretch.end { stretch } else { none }
}

// Counts the stretches that lie wholly to the left of a column.
pub fn count_before(stretches: [Stretch], column: Int) -> Int {
  stretches.partition_point(stretch => stretch.end <= column)
}

// Returns the columns that two lines have in common.
pub fn overlaps(upper: [Stretch], lower: [Stretch]) -> List<Stretch> {
  claim every stretch in result {
    is_within_one(stretch, upper) and is_within_one(stretch, lower)
  }

  var found = List<Stretch>(), above = 0, below = 0
  while above < upper.size and below < lower.size {
    start = max(upper[above].start, lower[below].start)
    end = min(upper[above].end, lower[below].end)
    if start < end { found.push(Stretch { start, end }) }
    if upper[above].end == end { above += 1 } else { below += 1 }
  }

  found
}

spec fn is_within_one(stretch: Stretch, others: [Stretch]) -> Bool {
  any other in others { other.start <= stretch.start and stretch.end <= other.end }
}
