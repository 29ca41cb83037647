import system { FakeLog, FakeStdout }

test "a cleanup's failure replaces the timeout, and each cleanup still runs once" {
  var stdout = FakeStdout.new()
  code = with Console = edit stdout, Log = FakeLog.new() { main() }
  expect code == 0
  expect stdout.out.utf8_lossy().lines()
    == ["step 0", "step 1", "step 2", "close", "skip", "disconnect", "step 3", "unlock", "done"]
}

// Each step, handler and cleanup that ran, and then how the run ended.
fn transcript(flat: Table<Text>, job: Job) -> List<Text> {
  var stdout = FakeStdout.new()
  ending: Text = with Console = edit stdout {
    (if run(flat, job) is not none { "uncaught" } else { "done" }) catch refusal { "{refusal}" }
  }

  stdout.out.utf8_lossy().lines().map(line => copy line) + [ending]
}

fn Demo.kind(self, name: Str) -> Kind { @kinds.find(name) else panic("the demo has it") }

test "when an unmarked cleanup fails, those around it still run" {
  var demo = Demo.new()
  demo.regions[2].cleanup_may_fail = false
  expect transcript(handlers.compile(demo.kinds, demo.regions), demo.job)[3..] == [
    "close",
    "disconnect",
    "unlock",
    "the cleanup of region 2 isn't marked as one that may fail",
  ]
}

test "when a step raises an unknown kind, every cleanup runs, even if some fail" {
  var demo = Demo.new()
  flat = handlers.compile(demo.kinds, demo.regions)
  demo.job.steps[2] = :raise(demo.kinds.add("late"))
  demo.job.failing_cleanups["disconnect"] = demo.kind("network")
  expect transcript(flat, demo.job)[3..] == [
    "close",
    "disconnect",
    "unlock",
    "kind 3 comes from another hierarchy, or was added after compiling",
  ]
}

test "when an unmarked handler fails, its own region is cleaned up too" {
  var demo = Demo.new()
  demo.job.failing_cleanups.clear()
  demo.job.handlers["retry"] = :raise(demo.kind("network"))
  expect transcript(handlers.compile(demo.kinds, demo.regions), demo.job)[3..] == [
    "close",
    "retry",
    "disconnect",
    "unlock",
    "handler 0 of region 1 isn't marked as one that may fail",
  ]
}

const readme: [u8] = embed "../README.md"
const source: [u8] = embed "runner.stet"

test "the README's runner is the one that's tested here" {
  (_, after_imports) = readme.cut_bytes("Table, Target }\n")
  (runner, _) = (after_imports else panic("the README has a runner")).cut_bytes("```")
  expect runner.contains("fn run(") and source.contains(runner)
}
