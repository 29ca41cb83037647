// Looking up a signal at a position.
import handlers { Handler, Kinds, Outcome, Region, Table, any_kind, compile }

import ./helpers { on }

fn outcome(take cleanups: List<Text>, take handler: Text?) -> Outcome<Text> {
  Outcome { cleanups, handler }
}

test "a signal goes to the nearest handler for its kind, after the cleanups on the way" {
  var kinds = Kinds.new()
  io = kinds.add("io")
  timeout = kinds.add("timeout", io)
  parse = kinds.add("parse")
  regions: List<Region<Text>> = [
    Region { start: 3, end: 5, handlers: [on(timeout, "retry")], cleanup: "hang up" },
    Region { start: 0, end: 10, handlers: [on(io, "alert")], cleanup: "unlock" },
    Region { start: 2, end: 8, cleanup: "close" },
  ]

  flat = compile(kinds, regions)
  expect flat.lookup(3, timeout) == outcome([], "retry")
  expect flat.lookup(4, io) == outcome(["hang up", "close"], "alert")
  expect flat.lookup(5, timeout) == outcome(["close"], "alert")
  expect flat.lookup(4, parse) == outcome(["hang up", "close", "unlock"], none)
  expect flat.lookup(each(-1, 10), timeout) == outcome([], none)
}

test "the first handler that fits wins, even over a closer fit" {
  var kinds = Kinds.new()
  io = kinds.add("io")
  flat =
    compile(kinds, [Region { start: 0, end: 1, handlers: [on(any_kind, "all"), on(io, "io")] }])
  expect flat.lookup(0, io) == outcome([], "all")
}

test "a second region with the same range runs a cleanup before the handler" {
  regions: List<Region<Text>> = [
    Region { start: 0, end: 4, handlers: [on(any_kind, "recover")] },
    Region { start: 0, end: 4, cleanup: "close" },
  ]

  expect compile(Kinds.new(), regions).lookup(2, any_kind) == outcome(["close"], "recover")
  expect compile(Kinds.new(), regions.reversed()).lookup(2, any_kind) == outcome([], "recover")
}

test "with no regions, nothing is caught" {
  flat = compile(Kinds.new(), List<Region<Text>>())
  expect flat.rows.is_empty() and flat.lookup(0, any_kind) == outcome([], none)
}

test "the ends of Int's range are positions too" {
  (low, high) = (Int.min_value(), Int.max_value())
  flat = compile(Kinds.new(), [Region<Text> { start: low, end: high, cleanup: "close" }])
  expect flat.lookup(each(low, high - 1), any_kind) == outcome(["close"], none)
  expect flat.lookup(high, any_kind) == outcome([], none)
}

test "an action can be optional, and one that's none isn't taken for a missing one" {
  nothing: Int? = none
  regions: List<Region<Int?>> = [
    Region { start: 0, end: 2, handlers: [Handler<Int?> { kind: any_kind, action: nothing }] },
    Region { start: 0, end: 1, cleanup: some(nothing) },
  ]

  found = compile(Kinds.new(), regions).lookup(0, any_kind)
  expect found.cleanups == [nothing] and found.handler is some(action) and action is none
}

fn catch_all() -> Table<Text> {
  regions = [Region { start: 0, end: 1, handlers: [on(any_kind, "recover")] }]
  compile(Kinds.new(), regions) catch _ { panic("one region always nests") }
}

const built_early: Table<Text> = catch_all()

test "a table can be a constant" {
  expect built_early.lookup(0, any_kind) == outcome([], "recover")
  expect built_early.signal(:position(0), any_kind).handler?.action == "recover"
}
