// The drills that a machine has, and how much metal has to be left around its holes.

import ./dot { Dot }
import ./point { Cells }

pub type Tooling {
  // The radii from small to large, without repeats.
  pub readonly drills: List<Cells>,
  pub readonly gap: Cells,
  pub readonly margin: Cells,
  pub readonly pin_drill: Cells?,
} where not drills.is_empty()
  claim every j in 0..@drills.size {
    every i in 0..j { @drills[i] < @drills[j] }
  }
  claim every drill in @drills { drill > 0 }
  claim @gap >= 0 and @margin >= 0 and (@pin_drill else 1) > 0

pub type ToolingError =
  | no_drills
  | bad_drill(Cells)
  | bad_pin_drill(Cells)
  | negative_gap(Cells)
  | negative_margin(Cells)

pub ToolingError is Shown {
  fn text(self) -> Text {
    match self {
      :no_drills => "the list of drills is empty"
      :bad_drill(radius) => "a drill's radius must be above 0, but one is {radius}"
      :bad_pin_drill(radius) => "the pin drill's radius must be above 0, but it's {radius}"
      :negative_gap(gap) => "the gap must be at least 0, but it's {gap}"
      :negative_margin(margin) => "the margin must be at least 0, but it's {margin}"
    }
  }
}

// - drills are radii, in any order.
// - gap is the least metal between two holes' rims.
// - margin is the least metal between a hole's rim and anything outside the mask.
// - pin_drill is the radius of every pin's hole. It needn't be among the drills.
pub fn Tooling.new(drills: [Cells], gap: Cells, margin: Cells, pin_drill: Cells? = none) -> Tooling
    fails ToolingError {
  claim succeeds
    == (drills.size > 0
      and drills.all(drill => drill > 0)
      and (pin_drill else 1) > 0
      and gap >= 0
      and margin >= 0)
  claim if succeeds {
    result.gap == gap and result.margin == margin and result.pin_drill == pin_drill
  }

  claim if succeeds {
    every drill: Cells { result.drills.has(drill) == drills.has(drill) }
  }

  if drills.is_empty() { fail :no_drills }
  if drills.first_where(drill => drill <= 0) is some(radius) { fail :bad_drill(radius) }
  if pin_drill is some(radius) and radius <= 0 { fail :bad_pin_drill(radius) }
  if gap < 0 { fail :negative_gap(gap) }
  if margin < 0 { fail :negative_margin(margin) }

  var rising = drills.sorted()
  rising.dedup()
  Tooling { drills: rising, gap, margin, pin_drill }
}

// Says that the machine may use this drill for a dot.
internal spec fn Tooling.offers(self, radius: Cells, is_pinned: Bool) -> Bool {
  if is_pinned and @pin_drill is some(drill) { radius == drill } else { @drills.has(radius) }
}

// Returns the drill that a dot's hole starts with.
internal fn Tooling.first_drill(self, is_pinned: Bool) -> Cells {
  if is_pinned and @pin_drill is some(drill) { drill } else { @drills[0] }
}

// Returns the drill that a dot would get if there were room, or none if it's too small for any.
internal fn Tooling.wanted_by(self, dot: Dot) -> Cells? {
  claim if result is some(drill) { @offers(drill, dot.is_pinned) } else { not dot.is_pinned }

  if dot.is_pinned and @pin_drill is some(drill) { return drill }

  // A radius that's too large for Cells is larger than any drill.
  radius = Cells.from_float(dot.radius, :half_up) else return @drills[@drills.size - 1]
  if not dot.is_pinned and radius <= @drills[0].div(2, :floor) { return none }
  @nearest_drill(radius)
}

// A tie goes to the smaller drill.
fn Tooling.nearest_drill(self, radius: Cells) -> Cells {
  claim @drills.has(result)
  claim every drill in @drills {
    ((result.units - radius.units).abs(), result) <= ((drill.units - radius.units).abs(), drill)
  }

  above = @drills.partition_point(drill => drill < radius)
  smaller = @drills.get(above - 1) else return @drills[0]
  larger = @drills.get(above) else return smaller
  if radius - smaller <= larger - radius { smaller } else { larger }
}
