// Which dots still have patience. One that has run out doesn't move, and only splits, or goes if
// it's empty. That's what keeps a few restless dots from stirring a drawing forever.

import ./dot { Dot }
import ./fate { Fate }
import ./settings { Settings }

pub type Patience { has_run_out: List<Bool> }

pub fn Patience.is_left_for(self, dot: Int) -> Bool { not @has_run_out[dot] }

pub spec fn Patience.is_all_spent(self) -> Bool { not @has_run_out.has(false) }

// Gives every dot all the patience that the settings allow.
pub fn Patience.new(settings: Settings, dot_count: Size) -> Patience {
  claim settings.patience > 0 or result.is_all_spent()

  Patience { has_run_out: List.filled(dot_count, settings.patience == 0) }
}

// Returns the patience of the dots that follow from these fates, once a picture has had this many
// rounds. Each has that of the dot that it came from, until the last round ends it for them all.
pub fn Patience.after_round(
  self,
  settings: Settings,
  rounds: Int,
  dots: [Dot],
  fates: [Fate],
) -> Patience {
  claim rounds < settings.patience or result.is_all_spent()

  var has_run_out = List<Bool>()
  for index, had_run_out in @has_run_out {
    heir_count = match fates[index] {
      :stayed | :moved(_) => 1
      :split(points) => points.size + Int(dots[index].is_pinned)
      :removed => 0
    }

    has_run_out.grow_by(heir_count, had_run_out or rounds >= settings.patience)
  }

  Patience { has_run_out }
}

// Returns the patience that the dots have for a new picture. Those that had run out would set off
// again if they got more, though nothing near them has changed. So of those, only the ones that
// near_change marks get it. It's slow, and is only called if the answer matters.
pub fn Patience.after_change(
  self,
  settings: Settings,
  dot_count: Size,
  near_change: fn() -> List<Bool>,
) -> Patience {
  claim settings.patience > 0 or result.is_all_spent()

  var next = Patience.new(settings, dot_count)

  // The count differs only if the drawing has just lost all its dots, or gained its first.
  if dot_count == @has_run_out.size and @has_run_out.has(true) {
    for index, is_near in near_change() {
      if @has_run_out[index] and not is_near { next.has_run_out[index] = true }
    }
  }

  next
}
