// Gives each cell of a grid to the dot that's nearest to its middle.
//
// It never looks at a single cell. Along one row each dot wins one stretch at most, so a row is
// solved from the few dots that may win part of it. To find those, note that a dot's territory is
// convex and contains the dot: once it has missed a row, it can't reach any row further off.

part nearest_proof

import ./dot { Dot }
import ./picture { Span }
import ./point { Side, middle, units_per_cell }

// A span, and the index of the dot that's nearest to all its cells.
pub data Run { dot: Int, span: Span }

// A dot's position in hundredths of a cell.
type Site { x: Offset, y: Offset, dot: Int }
type Offset = Int where 0 <= it < 1_000_000_000

// A site as it's seen from one row: its index, its x, and the square of its distance from the row.
type Rival { site: Int, x: Offset, gap: Int }

// Returns runs that cover the grid, row by row and from left to right. A tie goes to the leftmost
// dot and then to the topmost. Among dots in one place, it goes to the first pin, or to the first
// dot if none is pinned.
pub fn assign(width: Side, height: Side, dots: [Dot]) -> List<Run> {
  require not dots.is_empty()
  proved require every dot in dots { dot.point.row() < height }
  claim covers(result, width, width * height)
  claim every run in result {
    every column in run.span.start..run.span.end { is_nearest(dots, run.dot, column, run.span.row) }
  }

  sites = sites_from_left(dots)
  first_rows = first_rows_reached(sites, height)
  arrivals = group_by_row(first_rows, height)
  var runs = List<Run>(), active = List<Int>(), winners = List<Rival>()
  var last_won = List.filled(sites.size, -1)
  for row in 0..height {
    // A site that has arrived is active until the sweep passes it, and then while it's exposed.
    invariant every site, first in first_rows {
      if first < row and (sites[site].y >= 100 * row - 50 or is_exposed(sites, site, row - 1)) {
        active.has(site)
      }
    }

    proof exposed_on_the_way(sites, row - 1, row)
    active = merged(active, arrivals[row])
    prove every site, first in first_rows {
      if (first <= row and sites[site].y >= 100 * row + 50) or is_exposed(sites, site, row) {
        active.has(site)
      }
    }

    find_winners(sites, active, row, edit winners)
    add_runs(sites, winners, row, width, edit runs)

    // A site that lost may still win a later row, but only if the sweep hasn't passed it yet.
    for winner in winners { last_won[winner.site] = row }
    prove every winner in winners { last_won[winner.site] == row }

    active.retain(site => last_won[site] == row or sites[site].y >= middle(row))
  }

  prove every run in runs {
    every column in run.span.start..run.span.end { is_nearest(dots, run.dot, column, run.span.row) }
  } by {
    owner_is_nearest(sites, dots, column, run.span.row)
  }

  runs
}

// Says that no other dot is nearer to the middle of the cell, or wins a tie with this one.
pub spec fn is_nearest(dots: [Dot], dot: Int, column: Int, row: Int) -> Bool {
  0 <= dot < dots.size and every index, other in dots {
    rank(dots[dot], dot, column, row) <= rank(other, index, column, row)
  }
}

spec fn rank(dot: Dot, index: Int, column: Int, row: Int) -> (Int, Int, Int, Int, Int) {
  (across, down) = (dot.point.x.units - (100 * column + 50), dot.point.y.units - (100 * row + 50))
  (across * across + down * down, across, down, if dot.is_pinned { 0 } else { 1 }, index)
}

// Says that the runs follow each other without a gap or an overlap, from cell 0 up to cell_count.
pub spec fn covers(runs: [Run], width: Int, cell_count: Int) -> Bool {
  reach(runs, width, runs.size) == cell_count and every at, run in runs {
    0 <= run.span.row
      and 0 <= run.span.start < run.span.end <= width
      and run.span.row * width + run.span.start == reach(runs, width, at)
  }
}

// The cell that comes after the first count runs.
pub spec fn reach(runs: [Run], width: Int, count: Int) -> Int {
  if runs.get(count - 1) is some(run) { run.span.row * width + run.span.end } else { 0 }
}

// Returns one site for each place, which stands for the dot that gets the cells there.
fn sites_from_left(dots: [Dot]) -> List<Site> {
  claim is_from_left(result) and stand_for(result, dots)

  var sites = List.filled_by(dots.size, dot => {
    Site { x: dots[dot].point.x.units, y: dots[dot].point.y.units, dot }
  })

  sites.sort_by_int(
    site => (site.x * 1_000_000_000 + site.y) * 2 + Int(not dots[site.dot].is_pinned)
  )
  sites.dedup_by(site => (site.x, site.y))
  sites
}

// Sweeps up the grid, and returns for each site a row above which it can't win anything.
fn first_rows_reached(sites: [Site], height: Int) -> List<Int> {
  proved require is_from_left(sites) and every site in sites { site.y < 100 * height }
  claim result.size == sites.size and every first in result { first >= 0 }
  claim every site, first in result {
    every row in 0..first { not is_exposed(sites, site, row) }
  }

  rows_above = sites.map(site => (site.y - middle(0)).floor_div(units_per_cell))
  arrivals = group_by_row(rows_above, height)
  var first_rows = rows_above.map(row => row + 1)
  var active = List<Int>(), winners = List<Rival>()
  for row in reverse 0..height {
    invariant is_rising(active)
      and every site in active { 0 <= site < sites.size and rows_above[site] >= row }
    invariant first_rows.size == sites.size
      and every site, first in first_rows { 0 <= first <= rows_above[site] + 1 }
    invariant every site in 0..sites.size {
      if rows_above[site] >= row and is_exposed(sites, site, row) { active.has(site) }
    }

    proof exposed_on_the_way(sites, row + 1, row)
    find_winners(sites, merged(active, arrivals[row]), row, edit winners)
    active = winners.map(winner => winner.site)
    prove every site in 0..sites.size {
      if rows_above[site] >= row and is_exposed(sites, site, row) { active.has(site) }
    }

    spec before = first_rows
    for at, site in active {
      invariant first_rows.size == before.size and every other in 0..before.size {
        first_rows[other] == if active[..at].has(other) { row } else { before[other] }
      }

      first_rows[site] = row
    }
  }

  first_rows
}

// Lists the sites that belong to each row, and leaves out any whose row is off the grid.
fn group_by_row(rows: [Int], height: Int) -> List<List<Int>> {
  claim result.size == height
  claim every row, group in result {
    is_rising(group) and every site in group { 0 <= site < rows.size and rows[site] == row }
  }

  claim every site, row in rows {
    if 0 <= row < height { result[row].has(site) }
  }

  var groups = List.filled(height, List<Int>())
  for site, row in rows {
    if 0 <= row < height { groups[row].push(site) }
  }

  groups
}

fn merged(sorted: [Int], others: [Int]) -> List<Int> {
  proved require is_rising(sorted) and is_rising(others)
  claim is_rising(result) and is_permutation(result, sorted + others)

  var all = List<Int>(), done = 0
  all.reserve(sorted.size + others.size)
  for at, site in sorted {
    invariant is_rising(all) and is_permutation(all, sorted[..at] + others[..done])
    invariant every item in all {
      (at == sorted.size or item <= sorted[at]) and (done == others.size or item <= others[done])
    }

    while done < others.size and others[done] < site {
      all.push(others[done])
      done += 1
    }

    all.push(site)
  }

  all.extend(others[done..])
  all
}

// Finds the candidates that are nearest to some stretch of the line through the middle of a row,
// even a stretch that falls between two cells or off the grid.
fn find_winners(sites: [Site], candidates: [Int], row: Int, edit winners: List<Rival>) {
  proved require is_from_left(sites) and is_rising(candidates)
  claim is_chain(sites, winners, row) and is_rising(winners.map(winner => winner.site))
  claim every winner in winners { candidates.has(winner.site) }
  claim every site in candidates {
    if is_exposed(sites, site, row) { has_won(winners, site) }
  }

  winners.clear()
  for at, site in candidates {
    invariant is_chain(sites, winners, row) and is_rising(winners.map(winner => winner.site))
    invariant every winner in winners { candidates[..at].has(winner.site) }

    down = sites[site].y - middle(row)
    rival = Rival { site, x: sites[site].x, gap: down * down }
    if winners.last() is some(last) and last.x == rival.x {
      if last.gap <= rival.gap { continue }
      _ = winners.pop()
    }

    while winners.size >= 2
        and is_hidden(winners[winners.size - 2], winners[winners.size - 1], rival) {
      invariant is_chain(sites, winners, row) and is_rising(winners.map(winner => winner.site))

      invariant winners.is_empty() or winners[winners.size - 1].x < rival.x

      spec (left, hidden) = (winners[winners.size - 2].site, winners[winners.size - 1].site)
      prove room(sites[left], sites[hidden], sites[site], row) <= 0

      // So a site that could win a cell is never the one that's dropped.
      prove not is_exposed(sites, hidden, row)
      _ = winners.pop()
    }

    winners.push(rival)
  }
}

// Says whether left and right leave no stretch of the row to the rival between them.
fn is_hidden(left: Rival, between: Rival, right: Rival) -> Bool {
  before = between.x - left.x
  after = right.x - between.x
  i128(lift(between) - lift(left)) * i128(after) >= i128(lift(right) - lift(between)) * i128(before)
}

// The square of the distance from the start of the row. Two rivals are equally near at the x that's
// half the difference of their lifts, divided by the difference of their own x's.
fn lift(rival: Rival) -> Int { rival.x * rival.x + rival.gap }

// Returns the first column whose middle is nearer to right than to left. It may be off the grid.
fn boundary(left: Rival, right: Rival) -> Int {
  apart = (right.x - left.x) * units_per_cell
  (lift(right) - lift(left) + apart).floor_div(2 * apart)
}

fn add_runs(sites: [Site], winners: [Rival], row: Int, width: Int, edit runs: List<Run>) {
  require not winners.is_empty()
  proved require row >= 0 and width >= 0 and covers(runs, width, row * width)
  proved require is_from_left(sites) and is_chain(sites, winners, row)
  proved require every site in 0..sites.size {
    if is_exposed(sites, site, row) { has_won(winners, site) }
  }

  proved require every run in runs { is_owned(sites, run) }
  claim covers(runs, width, (row + 1) * width) and every run in runs { is_owned(sites, run) }

  var start = 0
  for at, winner in winners {
    invariant 0 <= start <= width and covers(runs, width, row * width + start)
    invariant at == 0
      or every column in start..width { takes_over(sites, winners, at, column, row) }

    end = if at + 1 < winners.size { min(boundary(winner, winners[at + 1]), width) } else { width }
    prove every column in 0..width {
      takes_over(sites, winners, at + 1, column, row) == (end <= column)
    } by {
      if at + 1 < winners.size { takes_over_at_boundary(sites, winners, at + 1, column, row) }
    }

    if end > start {
      prove every column in start..end { winner.site == owner(sites, column, row) } by {
        winner_owns(sites, winners, at, column, row)
      }

      runs.push(Run { dot: sites[winner.site].dot, span: Span { row, start, end } })
      start = end
    }
  }
}
