// What the scripts share. They print what they measure, and fail with the first rule that's broken.

import stipple { Cells, Drawing, Picture, Plan, Tooling }

pub data Broken { subject: Text, rule: Text }

pub fn check(subject: Str, rule: Str, holds: Bool) fails Broken {
  if not holds { fail Broken { subject, rule } }
}

// A cell whose density is none is outside the mask.
pub fn picture_of(width: Int, height: Int, density: fn(Int, Int) -> Int?) -> Picture {
  var densities = List<Int>(), mask = List<Bool>()
  for row in 0..height {
    for column in 0..width {
      found = density(column, row)
      densities.push(found else 0)
      mask.push(found is not none)
    }
  }

  Picture.new(width, height, densities, mask)
}

// Settles a drawing whose dots are in patches, and returns the time that a plan for it is allowed.
// That's the time that settling took, or a second if that's more.
pub fn timed_settle(edit drawing: Drawing) -> Duration {
  start = Clock.monotonic()
  _ = drawing.settle()
  max(Clock.monotonic() - start, 1s)
}

// Makes a plan, and checks that it takes no longer than it's allowed.
pub fn timed_plan(
  name: Str,
  drawing: Drawing,
  tooling: Tooling,
  increment: Cells?,
  allowed: Duration,
) -> Plan {
  start = Clock.monotonic()
  plan = if increment is some(length) {
    drawing.rounded_cutting_plan(tooling, length)
  } else {
    drawing.cutting_plan(tooling)
  }

  time = Clock.monotonic() - start
  Console.print("{name}: {plan.holes.size} holes of {plan.drills.size} sizes, {time}")
  check(name, "it takes no longer than {allowed}", time <= allowed)
  plan
}
