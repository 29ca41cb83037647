// Follows runs through a million nested regions, and prints the times. Each would take hours if an
// answer cost time for the regions that stay open.
import handlers { Handler, Kinds, Place, Region, any_kind }

import ./workloads { on, region, timed_within }

const count = 1_000_000

data WrongAnswer { run: Run }

fn concentric(index: Int) -> Region<Int> { region(index, 2 * count - index, cleanup: index) }

fn counts_down(actions: [Int]) -> Bool { actions == List.filled_by(count, n => count - 1 - n) }

fn step_by_step() -> Bool {
  flat = handlers.compile(Kinds.new(), List.filled_by(count, concentric))
  var cleaned = List<Int>()
  for position in 0..2 * count {
    for call in flat.move(:position(position), :position(position + 1)) {
      cleaned.push(call.action)
    }
  }

  counts_down(cleaned)
}

// Each handler fails, and then the cleanup of its region, which the next handler out catches.
fn failure_by_failure() -> Bool {
  flat = handlers.compile(
    Kinds.new(),
    List.filled_by(count, index => Region {
      ..concentric(index),
      handlers: [Handler { ..on(any_kind, action: index), may_fail: true }],
      cleanup_may_fail: true,
    }),
  )

  var cleaned = List<Int>(), place = Place.position(count)
  while flat.signal(place, any_kind).handler is some(handler) {
    [cleanup] = flat.signal(handler.place, any_kind).cleanups else return false
    cleaned.push(cleanup.action)
    place = cleanup.place
  }

  counts_down(cleaned)
}

// All the regions have one range, so each handler is only reached by the one inside it. The chain
// breaks at the unmarked one in the middle.
fn chain_of_marks() -> Bool {
  regions = List.filled_by(count, index => region(0, 1, [
    Handler { ..on(any_kind, action: index), may_fail: index != count / 2 },
  ]))

  handlers.unreachable_handlers(Kinds.new(), regions).map(report => Int(report.id.region))
    == List.filled_by(count / 2, index => index)
}

type Run = step_by_step | failure_by_failure | chain_of_marks

fn Run.is_right(self) -> Bool {
  match self {
    :step_by_step => step_by_step()
    :failure_by_failure => failure_by_failure()
    :chain_of_marks => chain_of_marks()
  }
}

fn main() {
  for run in Run.all {
    (is_right, ms) = timed_within(10s, () => run.is_right())
    if not is_right { fail WrongAnswer { run } }
    Console.print("{run.name}: {ms} ms")
  }
}
