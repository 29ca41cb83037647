// A program that uses the package. It works out what a deployment does when one of its steps fails.
import handlers { Handler, Kind, Kinds, Region, Table, any_kind }

// A step's position is its place in this list.
const steps: List<Text> = ["lock", "connect", "upload", "verify", "migrate", "switch", "announce"]

fn on(kind: Kind, action: Str) -> Handler<Text> { Handler { kind, action } }

fn describe(kinds: Kinds, handler: Handler<Text>) -> Text {
  var text: Text = kinds.name(handler.kind)
  for at, out in handler.leaves_out {
    text.add(" {if at == 0 { "but not" } else { "or" }} {kinds.name(out)}")
  }

  text
}

fn print_table(kinds: Kinds, flat: Table<Text>) {
  Console.print("Rows")
  for row in flat.rows {
    Console.print("  {row.start}..{row.end} -> link {row.chain}")
  }

  Console.print("Links")
  for index, link in flat.links {
    step = match link.step {
      :handle(handler) => "on {describe(kinds, handler)}: {handler.action}"
      :clean_up(action) => "clean up: {action}"
    }

    Console.print("  {index}  {step}{link.next.map(next => " -> link {next}") else ""}")
  }
}

fn print_failure(kinds: Kinds, flat: Table<Text>, position: Int, kind: Kind) {
  outcome = flat.lookup(position, kind)
  actions = outcome.cleanups + [outcome.handler else "nobody catches it"]
  Console.print("  {kinds.name(kind)} at {steps[position]}: {actions.join(", then ")}")
}

fn main() {
  var kinds = Kinds.new()
  network = kinds.add("network")
  timeout = kinds.add("timeout", network)
  bad_data = kinds.add("bad data")

  regions: List<Region<Text>> = [
    Region { start: 1, end: 6, handlers: [on(network, "page someone")], cleanup: "unlock" },
    Region { start: 2, end: 4, handlers: [on(timeout, "retry")], cleanup: "disconnect" },
    Region {
      start: 4,
      end: 6,
      handlers: [on(any_kind, "roll back"), on(bad_data, "skip the row")],
    },
    Region {
      start: 6,
      end: 7,
      handlers: [Handler { kind: any_kind, leaves_out: [timeout, bad_data], action: "log" }],
    },
  ]

  flat = handlers.compile(kinds, regions)
  print_table(kinds, flat)

  Console.print("Failures")
  print_failure(kinds, flat, 2, timeout)
  print_failure(kinds, flat, 2, network)
  print_failure(kinds, flat, 3, bad_data)
  print_failure(kinds, flat, 4, bad_data)

  Console.print("Warnings")
  for report in handlers.unreachable_handlers(kinds, regions) { Console.print("  {report}") }
}
