// Decides what one round does to each dot.

import ./dot { Dot }
import ./fate { Fate }
import ./moving
import ./nearest { Run }
import ./picture { Picture }
import ./removing
import ./settings { Settings }
import ./splitting
import ./territory { survey }

pub fn plan(picture: Picture, settings: Settings, dots: [Dot], runs: [Run]) -> List<Fate> {
  is_unbalanced = dots.map(dot => is_overloaded(settings, dot) or is_starved(settings, dot))
  territories = survey(picture, runs, is_unbalanced)
  var fates = List.filled_by(dots.size, index => {
    match moving.destination(picture, settings, dots[index], territories[index].mass) {
      some(point) => Fate.moved(point)
      none => Fate.stayed
    }
  })

  for index in worst_first(settings, dots, is_unbalanced) {
    dot = dots[index]
    territory = territories[index]

    // If a whole patch of starved dots went at once, it would leave a hole.
    is_crowded = territory.neighbors.any(neighbor => fates[neighbor] is :split(_) | :removed)
    if is_overloaded(settings, dot) {
      if splitting.offspring(picture, settings, dot, territory.spans) is some(points) {
        fates[index] = :split(points)
      }
    } else if dot.share == 0
        or (not is_crowded and removing.can_be_absorbed(picture, settings, dots, territory)) {
      fates[index] = :removed
    }
  }

  fates
}

fn is_overloaded(settings: Settings, dot: Dot) -> Bool { dot.share > settings.upper }

fn is_starved(settings: Settings, dot: Dot) -> Bool {
  dot.share < settings.lower and not dot.is_pinned
}

// Returns the indexes of the chosen dots, starting with those furthest from the amount.
fn worst_first(settings: Settings, dots: [Dot], is_chosen: [Bool]) -> List<Int> {
  List
    .filled_by(dots.size, index => index)
    .filter(index => is_chosen[index])
    .sorted_by(index => -(dots[index].share - settings.amount).abs())
}
