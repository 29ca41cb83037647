// The report of the handlers that no signal can reach.
import handlers { Handler, Kinds, Reason, Region, any_kind, unreachable_handlers }

import ./helpers { catching, on }

// Each report's region, handler and reason.
fn reports(kinds: Kinds, regions: [Region<Text>]) -> List<(Int, Int, Reason)> {
  unreachable_handlers(kinds, regions)
    .map(report => (Int(report.id.region), Int(report.id.handler), report.reason))
}

test "a handler is hidden by an earlier one for the same kind or a wider one" {
  var kinds = Kinds.new()
  io = kinds.add("io")
  timeout = kinds.add("timeout", io)
  expect reports(kinds, [catching(0, 4, [io, timeout, any_kind, io])])
    == [(0, 1, :earlier_handler(0)), (0, 3, :earlier_handler(0))]
}

test "of several earlier handlers that catch a kind, the first is named" {
  var kinds = Kinds.new()
  io = kinds.add("io")
  timeout = kinds.add("timeout", io)
  expect reports(kinds, [catching(0, 4, [io, io, any_kind, timeout, timeout])])
    == [(0, 1, :earlier_handler(0)), (0, 3, :earlier_handler(0)), (0, 4, :earlier_handler(0))]
}

test "catching every subkind first doesn't hide a handler, as its own kind can be signaled" {
  var kinds = Kinds.new()
  io = kinds.add("io")
  timeout = kinds.add("timeout", io)
  expect reports(kinds, [catching(0, 4, [timeout, io]), catching(0, 4, [timeout])])
    == [(0, 0, :inner_regions)]
}

test "inner regions at different depths hide a handler together" {
  var kinds = Kinds.new()
  io = kinds.add("io")
  regions = [
    catching(0, 9, [io]),
    catching(0, 3, [any_kind]),
    catching(3, 9, []),
    catching(3, 5, [io]),
    catching(5, 9, [io]),
  ]
  expect reports(kinds, regions) == [(0, 0, :inner_regions)]
}

test "one position that inner regions miss is enough to reach a handler" {
  gap = each(0, 4, 8)
  regions = [
    catching(0, 9, [any_kind]),
    catching(0, gap, [any_kind]),
    catching(gap + 1, 9, [any_kind]),
  ]
  expect reports(Kinds.new(), regions).all(((region, _, _)) => region != 0)
}

test "of several reasons, an empty region comes first, and then an earlier handler" {
  twice = [any_kind, any_kind]
  expect reports(Kinds.new(), [
    catching(0, 4, twice),
    catching(0, 4, [any_kind]),
    catching(2, 2, twice),
  ])
    == [
      (0, 0, :inner_regions),
      (0, 1, :earlier_handler(0)),
      (2, 0, :empty_region),
      (2, 1, :empty_region),
    ]
}

test "each reason is put in words" {
  regions = [
    catching(0, 4, [any_kind]),
    catching(0, 4, [any_kind, any_kind]),
    catching(2, 2, [any_kind]),
  ]
  expect unreachable_handlers(Kinds.new(), regions).map(report => "{report}") == [
    "handler 0 of region 0 is never reached, as inner regions catch its kind at every position",
    "handler 1 of region 1 is never reached, as handler 0 catches its kind first",
    "handler 0 of region 2 is never reached, as its region is empty",
  ]
}

// Three regions from 0 to 4, each with a cleanup and a handler for network. The lists say whose are
// marked, and the result whose are reported.
fn reported_of_three(marked_handlers: [Int], marked_cleanups: [Int]) -> List<Int> {
  var kinds = Kinds.new()
  network = kinds.add("network")
  regions = List.filled_by(3, n => Region<Text> {
    start: 0,
    end: 4,
    handlers: [Handler { kind: network, action: "{n}", may_fail: marked_handlers.has(n) }],
    cleanup: "{n}",
    cleanup_may_fail: marked_cleanups.has(n),
  })

  found = reports(kinds, regions)
  expect found.all(((_, handler, reason)) => handler == 0 and reason == :inner_regions)
  found.map(report => report.0)
}

test "a marked handler reaches the handlers around it, but only if it's reached itself" {
  expect reported_of_three([], []) == [0, 1]
  expect reported_of_three([1], []) == [0, 1]
  expect reported_of_three([2], []) == [0]
  expect reported_of_three([1, 2], []).is_empty()
}

test "a marked cleanup reaches the handlers around its region, and not that region's own" {
  expect reported_of_three([], [2]) == [0]
  expect reported_of_three([], [1]) == [1]
}

test "a mark counts for nothing on a missing cleanup, an empty region or a hidden handler" {
  failing = Handler { ..on(any_kind), may_fail: true }
  var regions = [
    catching(0, 4, [any_kind]),
    catching(0, 4, [any_kind]),
    Region<Text> {
      start: 2,
      end: 2,
      handlers: [failing],
      cleanup: "close",
      cleanup_may_fail: true,
    },
  ]

  regions[1].cleanup_may_fail = true
  regions[1].handlers.push(failing)
  expect reports(Kinds.new(), regions)
    == [(0, 0, :inner_regions), (1, 1, :earlier_handler(0)), (2, 0, :empty_region)]
}

test "a failing cleanup only reaches the handlers that nothing hides on its way out" {
  var kinds = Kinds.new()
  io = kinds.add("io")
  parse = kinds.add("parse")
  regions = [
    catching(0, 4, [io, parse]),
    catching(0, 2, [io]),
    Region<Text> { ..catching(0, 2, [any_kind]), cleanup: "close", cleanup_may_fail: true },
    catching(2, 4, [any_kind]),
    Region<Text> { start: 4, end: 6, cleanup: "close", cleanup_may_fail: true },
  ]

  expect reports(kinds, regions) == [(0, 0, :inner_regions)]
}
