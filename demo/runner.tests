import handlers { HandlerId, RunError }
import system { FakeLog, FakeStdout }

import ../tests/helpers { expect_each_cleanup_once }
import ../tests/model { KindNumber, Plan, Position, World, around, build, may_fail, places }

test "a cleanup's failure replaces the timeout, and each cleanup still runs once" {
  var stdout = FakeStdout.new()
  code = with Console = edit stdout, Log = FakeLog.new() { main() }
  expect code == 0
  expect stdout.out.utf8_lossy().lines()
    == ["step 0", "step 1", "step 2", "close", "skip", "disconnect", "step 3", "unlock", "done"]
}

// Each step, handler and cleanup that ran, and then how the run ended.
fn transcript(flat: Table<Text>, job: Job) -> List<Text> {
  var stdout = FakeStdout.new()
  ending: Text = with Console = edit stdout {
    (run(flat, job).map(kind => "uncaught {kind}") else "done") catch refusal { "{refusal}" }
  }

  stdout.out.utf8_lossy().lines().map(line => copy line) + [ending]
}

fn Demo.kind(self, name: Str) -> Kind { @kinds.find(name) else panic("the demo has it") }

test "a cleanup's failure replaces a return too" {
  var demo = Demo.new()
  demo.job.steps[2] = :go(:out)
  expect transcript(handlers.compile(demo.kinds, demo.regions), demo.job)[3..]
    == ["close", "skip", "disconnect", "step 3", "unlock", "done"]
}

test "when the last cleanup fails, it has still run once, and its signal is uncaught" {
  var demo = Demo.new()
  timeout = demo.kind("timeout")
  demo.regions[0].cleanup_may_fail = true
  demo.job.failing_cleanups["unlock"] = timeout
  expect transcript(handlers.compile(demo.kinds, demo.regions), demo.job)[3..]
    == ["close", "skip", "disconnect", "step 3", "unlock", "uncaught {timeout}"]
}

test "when an unmarked cleanup fails, those around it still run" {
  var demo = Demo.new()
  demo.regions[2].cleanup_may_fail = false
  expect transcript(handlers.compile(demo.kinds, demo.regions), demo.job)[3..] == [
    "close",
    "disconnect",
    "unlock",
    "the cleanup of region 2 isn't marked as one that may fail",
  ]
}

test "when a step raises an unknown kind, every cleanup runs, even if some fail" {
  var demo = Demo.new()
  flat = handlers.compile(demo.kinds, demo.regions)
  demo.job.steps[2] = :raise(demo.kinds.add("late"))
  demo.job.failing_cleanups["disconnect"] = demo.kind("network")
  expect transcript(flat, demo.job)[3..] == [
    "close",
    "disconnect",
    "unlock",
    "kind 3 comes from another hierarchy, or was added after compiling",
  ]
}

test "when an unmarked handler fails, its own region is cleaned up too" {
  var demo = Demo.new()
  demo.job.failing_cleanups.clear()
  demo.job.handlers["retry"] = :raise(demo.kind("network"))
  expect transcript(handlers.compile(demo.kinds, demo.regions), demo.job)[3..] == [
    "close",
    "retry",
    "disconnect",
    "unlock",
    "handler 0 of region 1 isn't marked as one that may fail",
  ]
}

// The line that the job prints at a place, which is also the action there.
fn name(place: Place) -> Text {
  match place {
    :position(position) => "step {position}"
    :handler(id) => "handler {id.handler} of {id.region}"
    :cleanup(region) => "cleanup {region}"
  }
}

fn named_regions(world: World) -> List<Region<Text>> {
  List.filled_by(world.regions.size, index => {
    region = world.regions[index]
    Region<Text> {
      start: region.start,
      end: region.end,
      handlers: List.filled_by(region.handlers.size, at => Handler<Text> {
        kind: region.handlers[at].kind,
        action: name(:handler(HandlerId { region: index, handler: at })),
        may_fail: region.handlers[at].may_fail,
        leaves_out: region.handlers[at].leaves_out,
      }),
      cleanup: region.cleanup.map(_ => name(:cleanup(index))),
      cleanup_may_fail: region.cleanup_may_fail,
    }
  })
}

// A job that takes its steps in this order, and raises these kinds. A handler carries on after the
// last of its region's steps, so no step runs twice.
fn job_of(world: World, order: [Int], raised: Map<Place, Kind>) -> Job {
  var job = Job { steps: List.filled(10, Next.go(:out)), handlers: Map(), failing_cleanups: Map() }
  for place in places(world) {
    match place {
      :position(position) => if order.find(position) is some(at) {
        job.steps[position] = raised.get(place).map(kind => Next.raise(kind)) else after(order, at)
      }
      :handler(id) => {
        last =
          order.find_last_where(position => around(world, position).has(id.region)) else continue
        job.handlers[name(place)] =
          raised.get(place).map(kind => Next.raise(kind)) else after(order, last)
      }
      :cleanup(_) => if raised.get(place) is some(kind) { job.failing_cleanups[name(place)] = kind }
    }
  }

  job
}

fn after(order: [Int], at: Int) -> Next {
  :go(if order.get(at + 1) is some(position) { :position(position) } else { :out })
}

// Any place may fail, marked or not. A failure with no number has a kind that the table doesn't.
test "however a run stops, each region that it entered is cleaned up once, innermost first" (
  plan: Plan,
  jumps: List<Position>,
  failures: List<(u8, KindNumber?)>,
) {
  world = build(plan)
  var order: List<Int> = [0], raised = Map<Place, Kind>(), grown = copy world.kinds
  for position in jumps { order.push_unique(position) }

  (late, all_places) = (grown.add("late"), places(world))
  for (pick, number) in failures {
    raised[all_places[all_places.size - 1 - pick % all_places.size]] =
      number.map(known => world.all_kinds[known]) else late
  }

  var lines =
    transcript(handlers.compile(world.kinds, named_regions(world)), job_of(world, order, raised))
  ending = lines.pop() else panic("a transcript has an ending")
  visited = lines.map(line => {
    all_places.first_where(known => name(known) == line) else panic("each line is a place")
  })

  expect_each_cleanup_once(world, visited)

  // After the first refusal only cleanups run, and the run ends with it.
  var refusal: RunError? = none
  for place in visited {
    expect refusal is none or place is :cleanup(_)
    if refusal is none and raised.get(place) is some(kind) {
      if not may_fail(world, place) {
        refusal = :unmarked(place)
      } else if kind == late {
        refusal = :unknown_kind(kind)
      }
    }
  }

  if refusal is some(first) {
    expect ending == "{first}"
  } else {
    expect ending == "done" or world.all_kinds.any(kind => ending == "uncaught {kind}")
  }
}

const readme: [u8] = embed "../README.md"
const source: [u8] = embed "runner.stet"

test "the README's runner is the one that's tested here" {
  (_, after_imports) = readme.cut_bytes("Table, Target }\n")
  (runner, _) = (after_imports else panic("the README has a runner")).cut_bytes("```")
  expect runner.contains("fn run(") and source.contains(runner)
}
