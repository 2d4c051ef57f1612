import system { FakeLog, FakeStdout }

test "the demo finds each of its three faults" {
  var stdout = FakeStdout.new()
  code = with Console = edit stdout, Log = FakeLog.new() { main() }
  expect code == 0
  expect stdout.out.utf8_lossy() == """
    Fetching 地図.zip
    Saved to disk., 3 seconds left

    500ms: "[####----] 50%, 6 seconds left" flickered for 30ms
    990ms: "warning: disk nearly full" vanished after 10ms
    1.5s: ", 3 seconds left" was left over by "Saved to disk."

    """
}
