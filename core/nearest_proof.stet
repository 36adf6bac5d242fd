// Why the sweep finds every cell's nearest site.
//
// A site is exposed in a row if no other site, and no two, take the whole row from it. A row's
// winners include every candidate that's exposed there. A site that's exposed in some row is also
// exposed in the rows on the way to it, so the sweep never drops it too early.

part of nearest

spec fn gap_at(site: Site, row: Int) -> Int {
  (site.y - (100 * row + 50)) * (site.y - (100 * row + 50))
}

spec fn lift_at(site: Site, row: Int) -> Int { site.x * site.x + gap_at(site, row) }

// This is above 0 if left and right leave some stretch of the row to the site between them.
spec fn room(left: Site, between: Site, right: Site, row: Int) -> Int {
  opaque

  (lift_at(right, row) - lift_at(between, row)) * (between.x - left.x)
    - (lift_at(between, row) - lift_at(left, row)) * (right.x - between.x)
}

spec fn is_exposed(sites: [Site], site: Int, row: Int) -> Bool {
  0 <= site < sites.size and leads_column(sites, site, row) and has_room(sites, sites[site], row)
}

// Says that this site beats all those that are straight above or below it.
spec fn leads_column(sites: [Site], site: Int, row: Int) -> Bool {
  0 <= site < sites.size and every at, other in sites {
    if other.x == sites[site].x {
      gap_at(sites[site], row) + Int(at < site) <= gap_at(other, row)
    }
  }
}

spec fn has_room(sites: [Site], site: Site, row: Int) -> Bool {
  every left in sites {
    every right in sites {
      if left.x < site.x < right.x { room(left, site, right, row) > 0 }
    }
  }
}

spec fn is_from_left(sites: [Site]) -> Bool {
  every j in 0..sites.size {
    every i in 0..j {
      sites[i].x < sites[j].x or (sites[i].x == sites[j].x and sites[i].y <= sites[j].y)
    }
  }
}

spec fn is_rising(indexes: [Int]) -> Bool {
  every j in 0..indexes.size {
    every i in 0..j { indexes[i] <= indexes[j] }
  }
}

spec fn is_view(sites: [Site], rival: Rival, row: Int) -> Bool {
  0 <= rival.site < sites.size
    and rival.x == sites[rival.site].x
    and rival.gap == gap_at(sites[rival.site], row)
}

// Says that the winners go from left to right, and that none is hidden by the two beside it.
spec fn is_chain(sites: [Site], winners: [Rival], row: Int) -> Bool {
  (every winner in winners { is_view(sites, winner, row) })
    and (every at in 1..winners.size { winners[at - 1].x < winners[at].x })
    and every at in 2..winners.size {
      room(sites[winners[at - 2].site], sites[winners[at - 1].site], sites[winners[at].site], row)
        > 0
    }
}

spec fn has_won(winners: [Rival], site: Int) -> Bool {
  any winner in winners { winner.site == site }
}

// Says that row is next to far, on the way there from the site.
spec fn leads_to(site: Site, row: Int, far: Int) -> Bool {
  (far == row + 1 and site.y <= 100 * row + 50) or (far == row - 1 and site.y >= 100 * row + 50)
}

// Room changes at a steady rate from row to row, and there's always some at the site's own height.
proof fn room_on_the_way(left: Site, site: Site, right: Site, row: Int, far: Int) {
  require left.x < site.x < right.x, leads_to(site, row, far), room(left, site, right, far) > 0
  claim room(left, site, right, row) > 0

  (before, after) = (site.x - left.x, right.x - site.x)
  rate = (right.y - site.y) * before + (left.y - site.y) * after
  own = (after * after + (right.y - site.y) * (right.y - site.y)) * before
    + (before * before + (left.y - site.y) * (left.y - site.y)) * after
  weighted_square(after, right.y - site.y, before)
  weighted_square(before, left.y - site.y, after)
  prove own > 0
  prove room(left, site, right, row) == own + 2 * rate * (site.y - (100 * row + 50))
  prove room(left, site, right, far) == room(left, site, right, row) - 200 * rate * (far - row)
  if rate >= 0 and far < row { mul_nonnegative(rate, site.y - (100 * row + 50)) }
  if rate <= 0 and far > row { mul_nonnegative(-rate, 100 * row + 50 - site.y) }
}

proof fn weighted_square(across: Int, down: Int, weight: Int) {
  require across > 0, weight > 0
  claim (across * across + down * down) * weight > 0

  prove across * across > 0 and down * down >= 0

  mul_monotonic(1, across * across + down * down, weight)
}

proof fn gap_on_the_way(site: Site, other: Site, margin: Int, row: Int, far: Int) {
  require 0 <= margin <= 1,
    leads_to(site, row, far),
    gap_at(site, far) + margin <= gap_at(other, far)
  claim gap_at(site, row) + margin <= gap_at(other, row)

  prove gap_at(other, row) - gap_at(site, row)
    == (other.y - site.y) * (other.y + site.y - 200 * row - 100)
}

proof fn exposed_on_the_way(sites: [Site], row: Int, far: Int) {
  claim every at, site in sites {
    if is_exposed(sites, at, far) and leads_to(site, row, far) { is_exposed(sites, at, row) }
  } by {
    prove every index, other in sites {
      if other.x == site.x { gap_at(site, row) + Int(index < at) <= gap_at(other, row) }
    } by {
      gap_on_the_way(site, other, Int(index < at), row, far)
    }

    prove every left in sites {
      every right in sites {
        if left.x < site.x < right.x { room(left, site, right, row) > 0 }
      }
    } by {
      room_on_the_way(left, site, right, row, far)
    }
  }
}
