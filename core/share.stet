// Gives each dot its share of a picture.

part share_proof

import ./dot { Dot, only_pins_coincide, pins, same_places }
import ./nearest { Run, is_nearest }
import ./picture { Picture }
import ./settings { Settings }

// Says that each dot holds the density of the cells that are nearest to it.
pub spec fn is_shared_out(picture: Picture, dots: [Dot]) -> Bool {
  every index, dot in dots {
    dot.share == due(picture, dots, index, picture.width * picture.height)
  }
}

// What a dot should get from the first count cells.
spec fn due(picture: Picture, dots: [Dot], dot: Int, count: Int) -> Int {
  claim result >= 0

  if count <= 0 or picture.width == 0 { return 0 }
  cell = count - 1
  is_own = is_nearest(dots, dot, cell % picture.width, cell / picture.width)
  due(picture, dots, dot, cell) + if is_own { picture.density(cell) } else { 0 }
}

pub spec fn are_sized(settings: Settings, dots: [Dot]) -> Bool {
  every dot in dots {
    identical(dot.radius, settings.radius_for(dot.share, dot.is_pinned))
  }
}

// Gives each dot the density of the cells that are nearest to it, and a size to match.
pub fn share_out(picture: Picture, settings: Settings, edit dots: List<Dot>) -> List<Run> {
  proved require not dots.is_empty() or picture.total() == 0
  proved require every dot in dots { picture.contains(dot.point) }
  claim dots.sum(dot => dot.share) == picture.total()
  claim is_shared_out(picture, dots) and every dot in dots { dot.share >= 0 }
  claim are_sized(settings, dots)
  claim same_places(dots, old dots) and pins(dots) == pins(old dots)

  if dots.is_empty() { return [] }

  runs = nearest.assign(picture.width, picture.height, dots)
  var shares = List.filled(dots.size, 0)
  for at, run in runs {
    invariant shares.sum() == picture.weight_before(nearest.reach(runs, picture.width, at))
    invariant every dot, share in shares {
      share == due(picture, dots, dot, nearest.reach(runs, picture.width, at))
    }

    shares[run.dot] += picture.weight(run.span)
    prove every dot, share in shares {
      share == due(picture, dots, dot, nearest.reach(runs, picture.width, at + 1))
    } by {
      due_along(picture, dots, run, dot)
    }
  }

  for index, edit dot in dots {
    dot.share = shares[index]
    dot.radius = settings.radius_for(dot.share, dot.is_pinned)
  }

  spec cell_count = picture.width * picture.height
  prove every index, dot in dots { dot.share == due(picture, dots, index, cell_count) } by {
    due_by_places(picture, dots, old dots, index, cell_count)
  }

  runs
}
