import system { FakeLog, FakeStdout }

test "the demo prints two drawings, each with its two pins" {
  set_time_limit(120s)
  var stdout = FakeStdout.new()
  code = with Console = edit stdout, Log = FakeLog.new() { main() }
  expect code == 0
  svg = stdout.out.utf8_lossy()
  expect svg.starts_with("<svg") and svg.ends_with("</svg>\n")
  expect svg.count(`<circle cx="150.00" cy="80.00"`) == 2 and svg.count("crimson") == 4
  expect svg.count("<circle") > 10_000
}
