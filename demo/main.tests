import system { FakeLog, FakeStdout }

test "the demo reports each delay, and hides the stall that fits in the buffer" {
  set_time_limit(120s)
  var stdout = FakeStdout.new()
  code = with Console = edit stdout, Log = FakeLog.new() { main() }
  expect code == 0
  expect stdout.out.utf8_lossy().lines() == [
    "volume 60: heard after 20ms, redid 478560 frames",
    "skip: heard after 300ms, redid 465120 frames",
    "  buffered: 3.2s to 3.5s is track 0 from frame 153600",
    "  buffered: 3.5s to 13.19s is track 1 from frame 0",
    "stall of 8s: 0s missing",
    "stall of 12s: 2s missing",
  ]
}
