// Why the sweep finds every cell's nearest site.
//
// A site is exposed in a row if no other site, and no two, take the whole row from it. A row's
// winners include every candidate that's exposed there. A site that's exposed in some row is also
// exposed in the rows on the way to it, so the sweep never drops it too early.

part of nearest

spec fn gap_at(site: Site, row: Int) -> Int {
  (site.y - (100 * row + 50)) * (site.y - (100 * row + 50))
}

spec fn lift_at(site: Site, row: Int) -> Int { site.x * site.x + gap_at(site, row) }

// This is above 0 if left and right leave some stretch of the row to the site between them.
spec fn room(left: Site, between: Site, right: Site, row: Int) -> Int {
  opaque

  (lift_at(right, row) - lift_at(between, row)) * (between.x - left.x)
    - (lift_at(between, row) - lift_at(left, row)) * (right.x - between.x)
}

spec fn is_exposed(sites: [Site], site: Int, row: Int) -> Bool {
  0 <= site < sites.size and leads_column(sites, site, row) and has_room(sites, sites[site], row)
}

// Says that this site beats all those that are straight above or below it.
spec fn leads_column(sites: [Site], site: Int, row: Int) -> Bool {
  0 <= site < sites.size and every at, other in sites {
    if other.x == sites[site].x {
      gap_at(sites[site], row) + Int(at < site) <= gap_at(other, row)
    }
  }
}

spec fn has_room(sites: [Site], site: Site, row: Int) -> Bool {
  every left in sites {
    every right in sites {
      if left.x < site.x < right.x { room(left, site, right, row) > 0 }
    }
  }
}

spec fn is_from_left(sites: [Site]) -> Bool {
  every j in 0..sites.size {
    every i in 0..j {
      sites[i].x < sites[j].x or (sites[i].x == sites[j].x and sites[i].y < sites[j].y)
    }
  }
}

spec fn is_rising(indexes: [Int]) -> Bool {
  every j in 0..indexes.size {
    every i in 0..j { indexes[i] <= indexes[j] }
  }
}

spec fn is_view(sites: [Site], rival: Rival, row: Int) -> Bool {
  0 <= rival.site < sites.size
    and rival.x == sites[rival.site].x
    and rival.gap == gap_at(sites[rival.site], row)
}

// Says that the winners go from left to right, and that none is hidden by the two beside it.
spec fn is_chain(sites: [Site], winners: [Rival], row: Int) -> Bool {
  (every winner in winners { is_view(sites, winner, row) })
    and (every at in 1..winners.size { winners[at - 1].x < winners[at].x })
    and every at in 2..winners.size {
      room(sites[winners[at - 2].site], sites[winners[at - 1].site], sites[winners[at].site], row)
        > 0
    }
}

spec fn has_won(winners: [Rival], site: Int) -> Bool {
  any winner in winners { winner.site == site }
}

// Says that row is next to far, on the way there from the site.
spec fn leads_to(site: Site, row: Int, far: Int) -> Bool {
  (far == row + 1 and site.y <= 100 * row + 50) or (far == row - 1 and site.y >= 100 * row + 50)
}

// Room changes at a steady rate from row to row, and there's always some at the site's own height.
proof fn room_on_the_way(left: Site, site: Site, right: Site, row: Int, far: Int) {
  require left.x < site.x < right.x, leads_to(site, row, far), room(left, site, right, far) > 0
  claim room(left, site, right, row) > 0

  (before, after) = (site.x - left.x, right.x - site.x)
  rate = (right.y - site.y) * before + (left.y - site.y) * after
  own = (after * after + (right.y - site.y) * (right.y - site.y)) * before
    + (before * before + (left.y - site.y) * (left.y - site.y)) * after
  weighted_square(after, right.y - site.y, before)
  weighted_square(before, left.y - site.y, after)
  prove own > 0
  prove room(left, site, right, row) == own + 2 * rate * (site.y - (100 * row + 50))
  prove room(left, site, right, far) == room(left, site, right, row) - 200 * rate * (far - row)
  if rate >= 0 and far < row { mul_nonnegative(rate, site.y - (100 * row + 50)) }
  if rate <= 0 and far > row { mul_nonnegative(-rate, 100 * row + 50 - site.y) }
}

proof fn weighted_square(across: Int, down: Int, weight: Int) {
  require across > 0, weight > 0
  claim (across * across + down * down) * weight > 0
}

proof fn exposed_on_the_way(sites: [Site], row: Int, far: Int) {
  claim every at, site in sites {
    if is_exposed(sites, at, far) and leads_to(site, row, far) { is_exposed(sites, at, row) }
  } by {
    prove every left in sites {
      every right in sites {
        if left.x < site.x < right.x { room(left, site, right, row) > 0 }
      }
    } by {
      room_on_the_way(left, site, right, row, far)
    }
  }
}

spec fn distance_at(site: Site, column: Int, row: Int) -> Int {
  opaque

  (site.x - (100 * column + 50)) * (site.x - (100 * column + 50)) + gap_at(site, row)
}

// The site that's nearest to a cell, or the first of those that tie.
spec fn owner(sites: [Site], column: Int, row: Int) -> Int {
  claim sites.is_empty() or 0 <= result < sites.size
  claim every at, other in sites {
    distance_at(sites[result], column, row) + Int(at < result) <= distance_at(other, column, row)
  }

  last = sites.size - 1
  if last <= 0 { return 0 }
  best = owner(sites[..last], column, row)
  if distance_at(sites[last], column, row) < distance_at(sites[best], column, row) {
    last
  } else {
    best
  }
}

spec fn is_owned(sites: [Site], run: Run) -> Bool {
  sites.size > 0 and every column in run.span.start..run.span.end {
    run.dot == sites[owner(sites, column, run.span.row)].dot
  }
}

// At any cell, a site that beats both its neighbors has room, and one that beats neither has none.
proof fn room_at_cell(left: Site, site: Site, right: Site, column: Int, row: Int) {
  require left.x < site.x < right.x

  spec left_lead = distance_at(left, column, row) - distance_at(site, column, row)
  spec right_lead = distance_at(right, column, row) - distance_at(site, column, row)
  claim if left_lead > 0 and right_lead >= 0 { room(left, site, right, row) > 0 }
  claim if left_lead <= 0 and right_lead <= 0 { room(left, site, right, row) <= 0 }

  prove room(left, site, right, row)
    == left_lead * (right.x - site.x) + right_lead * (site.x - left.x)
}

proof fn owner_is_exposed(sites: [Site], column: Int, row: Int) {
  require sites.size > 0, is_from_left(sites)
  claim is_exposed(sites, owner(sites, column, row), row)

  site = sites[owner(sites, column, row)]
  prove every left in sites {
    every right in sites {
      if left.x < site.x < right.x { room(left, site, right, row) > 0 }
    }
  } by {
    room_at_cell(left, site, right, column, row)
  }
}

// Along a chain, the distance to a cell falls and then rises. So a winner that beats its neighbors
// beats the rest too.
proof fn winner_owns(sites: [Site], winners: [Rival], at: Int, column: Int, row: Int) {
  require is_from_left(sites), is_chain(sites, winners, row), 0 <= at < winners.size
  require every site in 0..sites.size {
    if is_exposed(sites, site, row) { has_won(winners, site) }
  }

  require at == 0 or takes_over(sites, winners, at, column, row)
  require not takes_over(sites, winners, at + 1, column, row)
  claim winners[at].site == owner(sites, column, row)

  owner_is_exposed(sites, column, row)
  prove every next in 2..winners.size {
    if takes_over(sites, winners, next, column, row) {
      takes_over(sites, winners, next - 1, column, row)
    }
  } by {
    room_at_cell(
      sites[winners[next - 2].site],
      sites[winners[next - 1].site],
      sites[winners[next].site],
      column,
      row,
    )
  }

  prove every back in 0..at { takes_over(sites, winners, at - back, column, row) }
  prove every next in at + 1..winners.size { not takes_over(sites, winners, next, column, row) }
  if winners.find_where(winner => winner.site == owner(sites, column, row)) is some(found) {
    prove found == 0 or takes_over(sites, winners, found, column, row)
  }
}

// Says that this winner is nearer to the cell than the one before it is.
spec fn takes_over(sites: [Site], winners: [Rival], at: Int, column: Int, row: Int) -> Bool {
  0 < at < winners.size
    and sites.get(winners[at - 1].site) is some(left)
    and sites.get(winners[at].site) is some(right)
    and distance_at(right, column, row) < distance_at(left, column, row)
}

proof fn takes_over_at_boundary(sites: [Site], winners: [Rival], at: Int, column: Int, row: Int) {
  require is_chain(sites, winners, row), 0 < at < winners.size

  spec (left, right) = (sites[winners[at - 1].site], sites[winners[at].site])
  spec apart = (right.x - left.x) * 100
  spec lead = lift_at(right, row) - lift_at(left, row) + apart
  claim takes_over(sites, winners, at, column, row) == (lead.floor_div(2 * apart) <= column)

  prove distance_at(right, column, row) - distance_at(left, column, row)
    == lead - 2 * apart * (column + 1)
}

spec fn is_at(site: Site, dot: Dot) -> Bool {
  site.x == dot.point.x.units and site.y == dot.point.y.units
}

// Says that each site is one of the dots, and that each place has a site for its first pin, or for
// its first dot if none is pinned.
spec fn stand_for(sites: [Site], dots: [Dot]) -> Bool {
  (every site in sites { 0 <= site.dot < dots.size and is_at(site, dots[site.dot]) })
    and every index, dot in dots {
      any site in sites {
        is_pinned = dots[site.dot].is_pinned
        is_at(site, dot) and if is_pinned == dot.is_pinned { site.dot <= index } else { is_pinned }
      }
    }
}

proof fn owner_is_nearest(sites: [Site], dots: [Dot], column: Int, row: Int) {
  require sites.size > 0, is_from_left(sites), stand_for(sites, dots)
  claim is_nearest(dots, sites[owner(sites, column, row)].dot, column, row)
}
