// Printing a whole table and its hierarchy, for a machine that runs it elsewhere.
import handlers {
  Handler, Kinds, Outcome, Region, Row, Table, any_kind, compile, unreachable_handlers,
}

import ./helpers { auth, disk, kinds, network, on, region, stall, timeout }
import ./model { Plan, build }

fn logging_table() -> Table<Text> {
  log = on(any_kind, "log", but: [timeout, disk])
  compile(kinds, [region(0, 4, [log, on(network, "retry")], cleanup: "close")])
}

test "a kind prints as its number" { expect "{any_kind}" == "kind 0" and "{disk}" == "kind 3" }

test "a link prints as its step, and the link that follows" {
  expect logging_table().links.map(link => "{link}") == [
    "clean up: close",
    "on kind 1: retry -> link 0",
    "on kind 0 but not kind 2 or kind 3: log -> link 1",
  ]
}

test "a link prints the kinds that it leaves out as they were given" {
  leaves_out = [disk, timeout, network, disk]
  handlers = [Handler<Int> { kind: any_kind, leaves_out, action: 7, may_fail: true }]
  flat = compile(kinds, [Region { start: 0, end: 1, handlers }])
  expect "{flat.links[0]}" == "on kind 0 but not kind 3 or kind 2 or kind 1 or kind 3: 7"
}

type Ticket { number: Int }

test "an action that can't be printed works for everything else" {
  ticket = Ticket { number: 7 }
  regions = [Region<Ticket> { start: 0, end: 1, cleanup: ticket }]
  flat = compile(kinds, regions)
  expect flat.links[0].step == :clean_up(ticket) and flat.lookup(0, any_kind).cleanups == [ticket]
  expect flat.signal(:position(0), any_kind).cleanups == flat.move(:position(0), :out)
  expect unreachable_handlers(kinds, regions).is_empty()
}

test "the rows and the links each print in one go" {
  flat = logging_table()
  expect "{flat.rows}" == "[Row \{ start: 0, end: 4, chain: 2 }]"
  expect "{flat.links}"
    == "[clean up: close, on kind 1: retry -> link 0, "
      + "on kind 0 but not kind 2 or kind 3: log -> link 1]"
}

test "a hierarchy lists its kinds by number, and gives their parents" {
  expect kinds.all() == [any_kind, network, timeout, disk, auth, stall]
  expect kinds.all().map(kind => kinds.parent(kind))
    == [none, any_kind, network, any_kind, network, timeout]
  expect Kinds.new().all() == [any_kind]
}

// A machine that only has the rows, the links as they print, and each printed kind's parent.
type Machine { rows: List<Row>, links: List<Text>, parents: Map<Text, Text?> }

fn number(text: Str) -> Int { text.to_int() else panic("it's a number") }

fn Machine.is_a(self, kind: Str, ancestor: Str) -> Bool {
  kind == ancestor or (@parents[kind] is some(parent) and @is_a(parent, ancestor))
}

fn Machine.catches(self, handler: Str, kind: Str) -> Bool {
  (own, left_out) = handler.trim_prefix("on ").cut_text(" but not ")
  @is_a(kind, own)
    and not (left_out is some(listed) and listed.split_text(" or ").any(out => @is_a(kind, out)))
}

fn Machine.lookup(self, position: Int, kind: Str) -> Outcome<Int> {
  var cleanups = List<Int>()
  var chain: Int? = @rows.first_where(row => row.start <= position < row.end)?.chain
  while chain is some(link) {
    (step, next) = @links[link].cut_text(" -> link ")
    (head, tail) = step.cut_text(": ")
    action = number(tail else panic("a step has an action"))
    if head == "clean up" {
      cleanups.push(action)
    } else if @catches(head, kind) {
      return Outcome { cleanups, handler: action }
    }

    chain = next.map(text => number(text))
  }

  Outcome { cleanups, handler: none }
}

test "what's printed of a table and its hierarchy is enough to answer every lookup" (plan: Plan) {
  world = build(plan)
  flat = compile(world.kinds, world.regions)
  machine = Machine {
    rows: flat.rows,
    links: flat.links.map(link => "{link}"),
    parents: Map.of(
      world.kinds.all(),
      kind => ("{kind}", world.kinds.parent(kind).map(parent => "{parent}")),
    ),
  }

  for position in -1..=9 {
    for kind in world.all_kinds {
      expect machine.lookup(position, "{kind}") == flat.lookup(position, kind)
    }
  }
}
