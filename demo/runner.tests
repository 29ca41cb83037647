import system { FakeLog, FakeStdout }

test "a cleanup's failure replaces the timeout, and each cleanup still runs once" {
  var stdout = FakeStdout.new()
  code = with Console = edit stdout, Log = FakeLog.new() { main() }
  expect code == 0
  expect stdout.out.utf8_lossy().lines()
    == ["step 0", "step 1", "step 2", "close", "skip", "disconnect", "step 3", "unlock", "done"]
}

const readme: [u8] = embed "../README.md"
const source: [u8] = embed "runner.stet"

test "the README's runner is the one that's tested here" {
  (_, after_imports) = readme.cut_bytes("Table, Target }\n")
  (runner, _) = (after_imports else panic("the README has a runner")).cut_bytes("```")
  expect runner.contains("fn run(") and source.contains(runner)
}
