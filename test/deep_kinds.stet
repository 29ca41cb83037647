// Checks that compiling and finding unreachable handlers stay quick when handlers leave out kinds
// that are far below their own, and prints the times.
import handlers { Handler, Kind, Kinds, Region, any_kind }
import tasks

const count = 200_000
const limits = tasks.Limits { cpu: :total(2s) }

data WrongAnswer {}

fn main() {
  var kinds = Kinds.new(), all: List<Kind> = [any_kind]
  for n in 0..count { all.push(kinds.add("kind {n}", all[n])) }

  regions = List.filled_by(count, n => Region<Int> {
    start: n,
    end: n + 1,
    handlers: [Handler { kind: any_kind, leaves_out: [all[n + 1]], action: 0 }],
  })

  began = Clock.monotonic()
  flat = tasks.isolated(limits: limits, () => handlers.compile(kinds, regions))
  compiled = Clock.monotonic()
  hidden = tasks.isolated(limits: limits, () => handlers.unreachable_handlers(kinds, regions))
  analyzed = Clock.monotonic()
  if flat.rows.size != count or flat.links.size != count or not hidden.is_empty() {
    fail WrongAnswer {}
  }

  Console.print("compile {(compiled - began).ms()} ms, report {(analyzed - compiled).ms()} ms")
}
