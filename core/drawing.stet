// A picture, and the dots that share it out.

part drawing_proof

import ./cutting { PinDoesNotFit, pins_fit }
import ./dot { Dot, only_pins_coincide, pins, same_places }
import ./fate { Fate, is_lawful, lawful_outcome, outcome, successors }
import ./nearest { Run }
import ./patience { Patience }
import ./picture { Picture }
import ./plan { Plan, make_plan }
import ./point { Cells, Point }
import ./round
import ./settings { Settings }
import ./share { apart_unless_empty, are_sized, is_shared_out, share_out }
import ./stops {
  BadIncrement, PinBetweenStops, check_pins_on_stops, finest_increment, is_nearest_stop,
  pins_are_on_stops,
}
import ./territory { each_border }
import ./tooling { Tooling }

pub type Drawing {
  pub readonly picture: Picture,
  pub readonly settings: Settings,
  pub readonly dots: List<Dot>,
  // The cells that make up each dot's share.
  runs: List<Run>,
  // The number of rounds that have been run on this picture.
  pub readonly rounds: Int = 0,
  patience: Patience,
}
  claim @dots.sum(dot => dot.share) == @picture.total()
  claim is_shared_out(@picture, @dots)
  claim every dot in @dots { dot.share >= 0 }
  claim are_sized(@settings, @dots)
  claim every dot in @dots { @picture.contains(dot.point) }
  claim every pub method { pins(@dots) == pins(old @dots) }
  // Patience has run out as soon as its last round has been run.
  claim @rounds < @settings.patience or @patience.is_all_spent()

// The index is the pin's place among the dots that were given.
pub data PinOutsideMask { index: Int, point: Point }

pub PinOutsideMask is Shown {
  fn text(self) -> Text {
    "the dot that's pinned at ({@point.x}, {@point.y}) is outside the mask"
  }
}

// Starts from the given dots, or from a single dot if there are none. A free dot that's outside the
// mask is moved to the nearest cell inside it.
pub fn Drawing.new(take picture: Picture, settings: Settings, from: [Dot] = []) -> Drawing
    fails PinOutsideMask {
  claim fails == from.any(dot => dot.is_pinned and not picture.contains(dot.point))
  claim if succeeds { pins(result.dots) == pins(from) }
  claim if succeeds { carries_over(result.picture, from, result.dots) }
  claim if succeeds {
    identical(result.picture, old picture) and identical(result.settings, settings)
  }

  var dots = fitted_to_mask(picture, from)
  if dots.is_empty() and picture.total() > 0 {
    point = picture.nearest_inside(Point.of_cell(picture.width / 2, picture.height / 2))
      else panic("a mask that holds density isn't empty")
    dots.push(Dot { point })
  }

  runs = share_out(picture, settings, edit dots)
  Drawing { picture, settings, dots, runs, patience: Patience.new(settings, dots.size) }
}

// Swaps in another picture, and keeps the dots as Drawing.new does. They have their new shares at
// once, and settle adapts them. A dot that has run out of patience gets more only if the picture
// has changed in its own cells or a neighbor's. If a pin is outside the new mask, nothing changes.
//
// The picture that the drawing already has changes nothing either, and any other restarts the count
// of rounds. Densities outside the mask don't make a picture different.
pub fn Drawing.set_picture(edit self, take picture: Picture) fails PinOutsideMask {
  claim fails == (old @dots).any(dot => dot.is_pinned and not (old picture).contains(dot.point))
  claim if succeeds { identical(@picture, old picture) } else { identical(self, old self) }
  claim if succeeds { carries_over(@picture, old @dots, @dots) }
  claim identical(@settings, old @settings)
  claim if (old picture).is_same_as(old @picture) {
    succeeds and identical(self, old self)
  } else {
    fails or @rounds == 0
  }

  proof picture.equal_if_same(@picture)
  if picture == @picture { return }

  var next = Drawing.new(picture, @settings, from: @dots)
  next.patience = @patience.after_change(@settings, next.dots.size, () => near_change(self, next))
  self = next
}

// Marks each dot whose place or cells differ between two drawings, and its neighbors.
fn near_change(before: Drawing, after: Drawing) -> List<Bool> {
  require before.dots.size == after.dots.size

  var is_changed = List.filled_by(after.dots.size, index => after.dots[index] != before.dots[index])
  for run in after.runs {
    if not is_changed[run.dot] and not after.picture.matches_along(before.picture, run.span) {
      is_changed[run.dot] = true
    }
  }

  var is_near = copy is_changed
  each_border(after.runs, (one, other) => {
    if is_changed[one] or is_changed[other] { (is_near[one], is_near[other]) = (true, true) }
  })

  is_near
}

// Runs one round, and returns what became of each dot that the drawing had before it.
pub fn Drawing.step(edit self) -> List<Fate> {
  claim result.size == old @dots.size
  claim every index, dot in old @dots { is_lawful(@picture, @settings, dot, result[index]) }
  claim same_places(@dots, outcome(old @dots, result, result.size))
  claim every index, dot in old @dots {
    if dot.share == 0 and not dot.is_pinned { result[index] is :removed }
  }

  claim if result.all(fate => fate is :stayed) { only_pins_coincide(@dots) }
  claim @rounds == old @rounds + 1
  claim identical(@picture, old @picture) and identical(@settings, old @settings)

  fates = round.decide_fates(@picture, @settings, @dots, @runs, @patience)
  proof apart_unless_empty(@picture, @dots)
  proof lawful_outcome(@picture, @settings, @dots, fates, fates.size)
  @rounds += 1
  @patience = @patience.after_round(@settings, @rounds, @dots, fates)
  @dots = successors(@dots, fates)
  @runs = share_out(@picture, @settings, edit @dots)
  fates
}

// Runs rounds until one changes nothing, and says whether that happened within max_rounds. The
// drawing keeps all its rules either way, and another call carries on from there.
pub fn Drawing.settle(edit self, max_rounds: Size = 500) -> Bool {
  // It does just what some calls of step would do.
  claim 0 <= @rounds - old @rounds <= max_rounds
  claim identical(after_rounds(old self, @rounds - old @rounds), some(self))

  // It stops at the first round in which every dot stays, and gives up only at max_rounds.
  claim if result { @rounds > old @rounds } else { @rounds == old @rounds + max_rounds }
  claim every done in 0..@rounds - old @rounds {
    is_still(old self, done) == (result and old @rounds + done + 1 == @rounds)
  }

  claim if result { only_pins_coincide(@dots) }
  claim identical(@picture, old @picture) and identical(@settings, old @settings)

  for done in 0..max_rounds {
    invariant @rounds == old @rounds + done and identical(after_rounds(old self, done), some(self))

    if @step().all(fate => fate is :stayed) { return true }
  }

  false
}

// Returns the holes that this tooling can cut for the dots as they are now, settled or not. There's
// no plan if a pin's hole doesn't fit.
pub fn Drawing.cutting_plan(self, tooling: Tooling) -> Plan fails PinDoesNotFit {
  claim succeeds == pins_fit(@picture.mask, @dots, tooling)
  claim if succeeds {
    result.can_be_cut(@picture.mask, tooling) and result.has_every_pin(@dots)
  }

  claim if succeeds {
    result.lists_each_once(@dots) and result.total() == @picture.total()
  }

  claim if succeeds {
    every hole in result.holes { hole.point == @dots[hole.index].point }
  }

  claim if succeeds {
    result.gives_true_reasons(@picture.mask, tooling, finest_increment)
  }

  make_plan(@picture.mask, @dots, tooling, finest_increment)
}

// Returns a cutting plan for a machine that only stops at the multiples of an increment. Each free
// dot's hole goes to the nearest stop, and has to fit there. There's no plan if a pin's hole
// doesn't fit, or if a pin is between stops.
//
// The increment isn't part of a Tooling, since its refusals would then be new cases or failures of
// Tooling.new and cutting_plan, and programs that handle all of theirs would stop compiling.
pub fn Drawing.rounded_cutting_plan(self, tooling: Tooling, increment: Cells) -> Plan
    fails BadIncrement | PinDoesNotFit | PinBetweenStops {
  claim succeeds
    == (increment > 0
      and pins_fit(@picture.mask, @dots, tooling)
      and pins_are_on_stops(@dots, increment))
  claim if succeeds {
    result.can_be_cut(@picture.mask, tooling) and result.has_every_pin(@dots)
  }

  claim if succeeds {
    result.lists_each_once(@dots) and result.total() == @picture.total()
  }

  claim if succeeds {
    every hole in result.holes {
      is_nearest_stop(hole.point, @dots[hole.index].point, increment)
    }
  }

  claim if succeeds { result.gives_true_reasons(@picture.mask, tooling, increment) }

  if increment <= 0 { fail BadIncrement { increment } }
  rounded = make_plan(@picture.mask, @dots, tooling, increment)

  // This comes last so that a pin which doesn't fit is named first, as it is with no increment.
  check_pins_on_stops(@dots, increment)
  rounded
}

fn fitted_to_mask(picture: Picture, dots: [Dot]) -> List<Dot> fails PinOutsideMask {
  claim fails == dots.any(dot => dot.is_pinned and not picture.contains(dot.point))
  claim if succeeds { pins(result) == pins(dots) }
  claim if succeeds { picture.mask.is_empty() or keeps_each(picture, dots, result) }

  claim if succeeds {
    every dot in result { picture.contains(dot.point) }
  }

  var fitted = List<Dot>()
  for index, dot in dots {
    if dot.is_pinned and not picture.contains(dot.point) {
      fail PinOutsideMask { index, point: dot.point }
    }

    // An empty mask leaves every dot a share of 0, which is below any lower limit.
    if picture.nearest_inside(dot.point) is some(point) { fitted.push(Dot { ..dot, point }) }
  }

  fitted
}
