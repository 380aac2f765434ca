import system { FakeLog, FakeStdout }

test "the demo finds its three faults, and nothing else" {
  var stdout = FakeStdout.new()
  code = with Console = edit stdout, Log = FakeLog.new() { main() }
  expect code == 0
  printed = stdout.out.utf8_lossy()
  expect printed.starts_with("3 suspects in 1,000 requests\n")
  expect printed.contains("1. $.is_stale (value)")
  expect printed.contains("2. $.sessions.?.role (value)")
  expect printed.contains("3. $.items[].cents (value)")
}
