// Checks that the plan for a grid without cells comes at once, and needs next to no memory. It has
// a script to itself, since it goes by the most memory that the process has ever used.

import stipple { Drawing, Picture, Plan, Settings, Tooling }
import unix { Process }
import ./helpers/checks { check }

fn peak_memory() -> Int {
  :ok(_, _, bytes) = Process.resource_usage() else panic("a process can read its own usage")
  bytes
}

fn check_grid(width: Int, height: Int) {
  (start, memory_at_start) = (Clock.monotonic(), peak_memory())
  drawing = Drawing.new(Picture.unmasked(width, height, []), Settings.new(1))
  tooling = Tooling.new([1], gap: 0, margin: 0)
  plans = [drawing.cutting_plan(tooling), drawing.rounded_cutting_plan(tooling, increment: 0.25)]
  (time, memory) = (Clock.monotonic() - start, peak_memory() - memory_at_start)
  name = "{width} by {height}"
  Console.print("{name}: {time}, {memory} bytes")

  empty = Plan { holes: [], left_out: [], drills: [], open_area: 0.0, dot_area: 0.0 }
  check(name, "the plans are empty", plans.all(plan => plan == empty))
  check(name, "they take a few megabytes at most", memory <= 5_000_000)
  check(name, "they come at once", time <= 1s)
}

fn main() {
  for length in [100_000, 10_000_000] {
    check_grid(0, length)
    check_grid(length, 0)
  }
}
