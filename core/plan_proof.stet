// What has to be true of a plan. Only claims use this.

part of plan

// Says that each hole is of a drill that the machine has for it, and keeps the margin and the gap.
internal spec fn Plan.can_be_cut(self, mask: Mask, tooling: Tooling) -> Bool {
  every at, hole in @holes {
    tooling.offers(hole.radius, hole.is_pinned)
      and hole.radius <= hole.wanted
      and stays_inside(mask, hole.point, hole.radius.units + tooling.margin.units)
      and every other in @holes[..at] {
        are_apart(
          hole.point,
          other.point,
          hole.radius.units + tooling.gap.units + other.radius.units,
        )
      }
  }
}

internal spec fn Plan.has_every_pin(self, dots: [Dot]) -> Bool {
  every dot in dots {
    if dot.is_pinned {
      any hole in @holes { hole.is_pinned and hole.point == dot.point }
    }
  }
}

internal spec fn Plan.has_holes_in_place(
  self,
  mask: Mask,
  dots: [Dot],
  increment: Increment,
) -> Bool {
  every hole in @holes {
    dots.get(hole.index) is some(dot) and hole.point == hole_place(mask, dot, increment)
  }
}

// Says that the two lists have each dot once, in order, and nothing else. Each is just as it is,
// apart from where a hole goes.
internal spec fn Plan.lists_each_once(self, dots: [Dot]) -> Bool {
  lists_first(@holes, @left_out, dots, dots.size)
}

spec fn lists_first(holes: [Hole], left_out: [LeftOut], dots: [Dot], count: Int) -> Bool {
  count <= dots.size
    and (every index in 0..count {
      holes.count(hole => hole.index == index) + left_out.count(dot => dot.index == index) == 1
    })
    and (every at, hole in holes {
      0 <= hole.index < count
        and hole.share == dots[hole.index].share
        and hole.is_pinned == dots[hole.index].is_pinned
        and every earlier in holes[..at] { earlier.index < hole.index }
    })
    and every at, dot in left_out {
      0 <= dot.index < count
        and dot.point == dots[dot.index].point
        and dot.share == dots[dot.index].share
        and every earlier in left_out[..at] { earlier.index < dot.index }
    }
}

internal spec fn Plan.total(self) -> Int {
  @holes.sum(hole => hole.share) + @left_out.sum(dot => dot.share)
}

// Says that a dot is at the edge or crowded only if the smallest drill really doesn't fit where its
// hole would go.
internal spec fn Plan.gives_true_reasons(
  self,
  mask: Mask,
  tooling: Tooling,
  increment: Increment,
) -> Bool {
  smallest = tooling.drills[0].units
  every dot in @left_out {
    place = hole_place(mask, Dot { point: dot.point }, increment)
    keeps_margin = fits_mask(mask, place, smallest + tooling.margin.units)
    (if dot.reason is :at_edge { not keeps_margin })
      and if dot.reason is :crowded {
        keeps_margin and place is some(center) and any hole in @holes {
          not are_apart(center, hole.point, smallest + tooling.gap.units + hole.radius.units)
        }
      }
  }
}

// Says that the lists agree with the first count cuts.
spec fn follows(holes: [Hole], left_out: [LeftOut], all: [Cut], count: Int) -> Bool {
  (every hole in holes {
    all.get(hole.index) == Cut.hole(hole.point, hole.radius, hole.wanted)
  })
    and (every dot in left_out { all.get(dot.index) == Cut.left_out(dot.reason) })
    and every index, cut in all {
      if index < count and cut is :hole(_, _, _) {
        any hole in holes { hole.index == index }
      }
    }
}
