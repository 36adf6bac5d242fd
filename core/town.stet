// Says whether a dot is too far from a town that makes up most of its share.
//
// The tolerance goes by the width of a whole share, however faint most of it is. So if nine tenths
// of the share lie within a square of cells, a dot also has to be within that square's side of its
// center.

import ./mass { Mass }
import ./picture { Picture, Span }
import ./settings { Settings, default_tolerance }
import ./territory { Territory }

// A center is rounded, so the exact one may be up to this many cells further away.
const center_error = 0.01

// The dot is off_center cells from its center. The spans are only read if it may be too far.
pub fn is_too_far(
  picture: Picture,
  settings: Settings,
  territory: Territory,
  off_center: F64,
) -> Bool {
  may_be_too_far(settings, territory.mass, off_center)
    and off_center + center_error > F64(core_side(picture, territory.spans))
}

pub fn may_be_too_far(settings: Settings, mass: Mass, off_center: F64) -> Bool {
  holds_dots_to_towns(settings) and off_center + center_error > rough_side(mass)
}

// The rule is there so that a map comes out right for a user who hasn't chosen a tolerance, or has
// chosen a finer one. One who raises it has asked for dots that rest further off, and gets them.
fn holds_dots_to_towns(settings: Settings) -> Bool { settings.tolerance <= default_tolerance }

// Returns a side that no square with nine tenths of the weight can be shorter than, since n cells
// weigh at most the root of n times the sum of their squares. It's quick, and clears most dots. But
// it's far too short at an ordinary hard edge, where dots that were held to it wouldn't settle.
fn rough_side(mass: Mass) -> F64 { 0.9 * F64(mass.weight) / mass.squares.sqrt() }

// Returns the longer side of the box that's left when up to a tenth of the weight is cut from each
// of the four sides. Any square with nine tenths of the weight covers that box.
fn core_side(picture: Picture, spans: [Span]) -> Int {
  width = core_length(picture.width, column => {
    spans.sum(span => picture.weight(Span { ..span, end: column.clamp(span.start, span.end) }))
  })

  height = core_length(picture.height, row => {
    spans.sum(span => if span.row < row { picture.weight(span) } else { 0 })
  })

  max(width, height)
}

// Measures that box across this many columns or rows.
fn core_length(line_count: Int, weight_before: fn(Int) -> Int) -> Int {
  weight = weight_before(line_count)
  first = line_that_reaches(weight / 10 + 1, line_count, weight_before)
  last = line_that_reaches(weight - weight / 10, line_count, weight_before)
  last - first + 1
}

// Returns the column or row that brings the weight so far up to the target.
fn line_that_reaches(target: Int, line_count: Int, weight_before: fn(Int) -> Int) -> Int {
  var line = 0, end = line_count
  while end - line > 1 {
    tried = line + (end - line) / 2
    if weight_before(tried) < target { line = tried } else { end = tried }
  }

  line
}
