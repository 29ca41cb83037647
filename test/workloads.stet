// What the scripts here share, to build large inputs and to time them. It has no main, so it isn't
// run itself.
import handlers { Handler, Kind, Region }
import tasks

// A handler that leaves out the kinds in `but`.
pub fn on(kind: Kind, action: Int = 0, but: [Kind] = []) -> Handler<Int> {
  Handler { kind, action, leaves_out: but }
}

pub fn region(
  start: Int,
  end: Int,
  handlers: [Handler<Int>] = [],
  cleanup: Int? = none,
) -> Region<Int> {
  Region { start, end, handlers, cleanup }
}

// A region with a handler for each of these kinds.
pub fn catching(start: Int, end: Int, caught: [Kind]) -> Region<Int> {
  region(start, end, caught.map(kind => on(kind)))
}

// The numbers below a count, out of order. Multiplying by a prime that doesn't divide the count
// gives each of them once.
pub fn shuffled(count: Size) -> List<Int> {
  require count % 7919 != 0

  List.filled_by(count, n => n * 7919 % count)
}

// Returns the work's result, and how many milliseconds it took.
pub fn timed<R: Owned, E>(work: fn() -> R fails E) -> (R, Int) {
  began = Clock.monotonic()
  found = work()
  (found, (Clock.monotonic() - began).ms())
}

// The same, but it stops the work and fails once that has used this much processor time.
pub fn timed_within<R: Owned + Copy, E: Copy>(
  limit: Duration,
  work: concurrent fn() -> R fails E,
) -> (R, Int) {
  timed(() => tasks.isolated(limits: tasks.Limits { cpu: :total(limit) }, work))
}
