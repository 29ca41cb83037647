// Checks that finding unreachable handlers stays quick when they're for many different kinds.
import handlers { Handler, Kinds, Region, any_kind }
import tasks

const step_count = 1_000_000

data WrongAnswer {}

fn count_hidden() -> Int {
  var kinds = Kinds.new()
  outer = List.filled_by(1000, n => Handler<Int> { kind: kinds.add("kind {n}"), action: 0 })
  var regions = List.filled_by(step_count, start => Region<Int> {
    start,
    end: start + 1,
    handlers: [Handler { kind: any_kind, action: 0 }],
  })

  // No region catches anything at the last position, so each outer handler is reached there.
  regions.push(Region { start: 0, end: step_count + 1, handlers: outer })
  handlers.unreachable_handlers(kinds, regions).size
}

fn main() {
  limits = tasks.Limits { cpu: :total(10s) }
  if tasks.isolated(limits: limits, () => count_hidden()) != 0 { fail WrongAnswer {} }
}
