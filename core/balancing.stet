// Decides which dots split or are removed, to bring the shares within their limits.

import ./dot { Dot }
import ./fate { Fate, is_lawful }
import ./picture { Picture }
import ./removing
import ./settings { Settings }
import ./splitting
import ./territory { Territory }

// Says whether a dot should split or go if it can. Without patience, it only goes if it's empty.
pub fn is_unbalanced(settings: Settings, dot: Dot, has_patience: Bool) -> Bool {
  is_overloaded(settings, dot) or (is_starved(settings, dot) and (has_patience or dot.share == 0))
}

// Splits or removes the chosen dots that can be, in place of whatever else they'd have done. Their
// territories have to have spans and neighbors.
pub fn rebalance(
  picture: Picture,
  settings: Settings,
  dots: [Dot],
  territories: [Territory],
  is_chosen: [Bool],
  edit fates: List<Fate>,
) {
  proved require fates.size == dots.size and is_chosen.size == dots.size
  proved require every index, dot in dots {
    is_lawful(picture, settings, dot, fates[index]) and fates[index] is not :removed
  }

  claim fates.size == dots.size
  claim every index, dot in dots { is_lawful(picture, settings, dot, fates[index]) }
  claim if dots.any(dot => dot.share > 0) { fates.any(fate => fate is not :removed) }
  claim every index, dot in dots {
    if is_chosen[index] and dot.share == 0 and not dot.is_pinned { fates[index] is :removed }
  }

  heaviest = dots.find_max_by(dot => dot.share)
  order = worst_first(settings, dots, is_chosen)
  for done, index in order {
    invariant if heaviest is some(at) and dots[at].share > 0 { fates[at] is not :removed }
    invariant every at in order[..done] {
      if dots[at].share == 0 and not dots[at].is_pinned { fates[at] is :removed }
    }

    if should_wait(settings, dots[index], territories[index], fates) { continue }
    if remedy(picture, settings, dots, index, territories[index]) is some(fate) {
      // However little there is, some dot has to stay and hold it.
      if fate is :removed and index == heaviest and dots[index].share > 0 { continue }
      fates[index] = fate
    }
  }
}

// A neighbor's split or removal may be enough for this dot too. If a whole patch acted at once, it
// would overshoot and leave a clump or a hole. That can't happen to a dot that's empty or worth
// two.
fn should_wait(settings: Settings, dot: Dot, territory: Territory, fates: [Fate]) -> Bool {
  if dot.share == 0 or dot.share / 2 >= settings.amount { return false }
  territory.neighbors.any(neighbor => fates[neighbor] is :split(_) | :removed)
}

// Returns the split or the removal that a dot needs, if it can have it.
fn remedy(
  picture: Picture,
  settings: Settings,
  dots: [Dot],
  index: Int,
  territory: Territory,
) -> Fate? {
  claim if result is some(fate) { is_lawful(picture, settings, dots[index], fate) }

  dot = dots[index]
  if is_overloaded(settings, dot) {
    :split(try splitting.offspring(picture, settings, dot, territory.spans))
  } else if is_starved(settings, dot)
      and (dot.share == 0 or removing.can_be_absorbed(picture, settings, dots, territory)) {
    :removed
  } else {
    none
  }
}

fn is_overloaded(settings: Settings, dot: Dot) -> Bool { dot.share > settings.upper }

fn is_starved(settings: Settings, dot: Dot) -> Bool {
  dot.share < settings.lower and not dot.is_pinned
}

// Returns the indexes of the chosen dots, starting with those furthest from the amount.
fn worst_first(settings: Settings, dots: [Dot], is_chosen: [Bool]) -> List<Int> {
  claim every index in result { 0 <= index < dots.size }
  claim every index in 0..dots.size {
    if is_chosen[index] { result.has(index) }
  }

  List
    .filled_by(dots.size, index => index)
    .filter(index => is_chosen[index])
    .sorted_by(index => -(dots[index].share - settings.amount).abs())
}
