// Decides what one round does to each dot.

import ./dot { Dot }
import ./fate { Fate }
import ./mass { Mass }
import ./moving
import ./nearest { Run }
import ./picture { Picture }
import ./settings { Settings }

pub fn plan(picture: Picture, settings: Settings, dots: [Dot], runs: [Run]) -> List<Fate> {
  var masses = List.filled(dots.size, Mass {})
  for run in runs { masses[run.dot].add(picture.mass(run.span)) }

  List.filled_by(dots.size, index => {
    match moving.destination(picture, settings, dots[index], masses[index]) {
      some(point) => Fate.moved(point)
      none => Fate.stayed
    }
  })
}
