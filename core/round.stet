// Decides what one round does to each dot.

import ./dot { Dot }
import ./fate { Fate }
import ./mass { Mass }
import ./moving
import ./nearest { Run }
import ./picture { Picture, Span }
import ./settings { Settings }
import ./splitting

pub fn plan(picture: Picture, settings: Settings, dots: [Dot], runs: [Run]) -> List<Fate> {
  var masses = List.filled(dots.size, Mass {}), spans = List.filled(dots.size, List<Span>())
  for run in runs {
    masses[run.dot].add(picture.mass(run.span))
    if dots[run.dot].share > settings.upper { spans[run.dot].push(run.span) }
  }

  List.filled_by(dots.size, index => {
    dot = dots[index]
    if dot.share > settings.upper
        and splitting.offspring(picture, settings, dot, spans[index]) is some(points) {
      Fate.split(points)
    } else if moving.destination(picture, settings, dot, masses[index]) is some(point) {
      Fate.moved(point)
    } else {
      Fate.stayed
    }
  })
}
