import system { FakeLog, FakeStdout }

test "a cleanup's failure replaces the timeout, and each cleanup still runs once" {
  var stdout = FakeStdout.new()
  code = with Console = edit stdout, Log = FakeLog.new() { main() }
  expect code == 0
  expect stdout.out.utf8_lossy().lines()
    == ["step 0", "step 1", "step 2", "close", "skip", "disconnect", "step 3", "unlock", "done"]
}
