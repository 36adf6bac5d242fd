// Decides what one round does to each dot.

import ./balancing
import ./dot { Dot }
import ./fate { Fate, is_lawful }
import ./moving
import ./nearest { Run }
import ./patience { Patience }
import ./picture { Picture }
import ./settings { Settings }
import ./territory { survey }

// Each dot moves or rests, unless its share is outside the limits and it splits or goes instead.
pub fn decide_fates(
  picture: Picture,
  settings: Settings,
  dots: [Dot],
  runs: [Run],
  patience: Patience,
) -> List<Fate> {
  claim result.size == dots.size
  claim every index, dot in dots { is_lawful(picture, settings, dot, result[index]) }
  claim if dots.any(dot => dot.share > 0) { result.any(fate => fate is not :removed) }
  claim every index, dot in dots {
    if dot.share == 0 and not dot.is_pinned { result[index] is :removed }
  }

  is_unbalanced = List.filled_by(dots.size, index => {
    balancing.is_unbalanced(settings, dots[index], patience.is_left_for(index))
  })

  territories = survey(picture, runs, is_unbalanced, (index, mass) => {
    moving.needs_spans(settings, dots[index], patience.is_left_for(index), mass)
  })

  var fates = List.filled_by(dots.size, index => {
    has_patience = patience.is_left_for(index)
    moving.move_or_rest(picture, settings, dots[index], has_patience, territories[index])
  })

  balancing.rebalance(picture, settings, dots, territories, is_unbalanced, edit fates)
  fates
}
