import system { FakeLog, FakeStdout }

test "the rooms are like the tanks, and something should play the valve" {
  var stdout = FakeStdout.new()
  code = with Console = edit stdout, Log = FakeLog.new() { main() }
  printed = stdout.out.utf8_lossy()
  expect code == 0
  expect printed.starts_with("tanks: score 14\nfull_tank -> kitchen\nlow_tank -> hall\n")
  expect printed.contains("conjecture: prevents(closed(?valve), flow(heat, kitchen, hall))\n")
  expect printed.ends_with("floor plan: score 3\nkitchen -> kitchen\nhall -> hall\n\n")
}
