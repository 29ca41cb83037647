// The report of the handlers that no signal can reach.
import handlers { Handler, Kinds, Place, Reason, Region, any_kind, compile, unreachable_handlers }

import ./helpers { actions, auth, catching, disk, id, kinds, network, on, region, stall, timeout }

// Each report's region, handler and reason.
fn reports(regions: [Region<Text>], known: Kinds = kinds) -> List<(Int, Int, Reason)> {
  unreachable_handlers(known, regions)
    .map(report => (Int(report.id.region), Int(report.id.handler), report.reason))
}

test "a handler is hidden by an earlier one for the same kind or a wider one" {
  expect reports([catching(0, 4, [network, timeout, any_kind, network])])
    == [(0, 1, :earlier_handler(0)), (0, 3, :earlier_handler(0))]
}

test "of several earlier handlers that catch a kind, the first is named" {
  expect reports([catching(0, 4, [network, network, any_kind, timeout, timeout])])
    == [(0, 1, :earlier_handler(0)), (0, 3, :earlier_handler(0)), (0, 4, :earlier_handler(0))]
}

test "catching every subkind first doesn't hide a handler, as its own kind can be signaled" {
  expect reports([catching(0, 4, [timeout, auth, network]), catching(0, 4, [timeout])])
    == [(0, 0, :inner_regions)]
}

test "inner regions at different depths hide a handler together" {
  regions = [
    catching(0, 9, [network]),
    catching(0, 3, [any_kind]),
    region(3, 9),
    catching(3, 5, [network]),
    catching(5, 9, [network]),
  ]
  expect reports(regions) == [(0, 0, :inner_regions)]
}

test "one position that inner regions miss is enough to reach a handler" {
  gap = each(0, 4, 8)
  regions = [
    catching(0, 9, [any_kind]),
    catching(0, gap, [any_kind]),
    catching(gap + 1, 9, [any_kind]),
  ]
  expect reports(regions, Kinds.new()).all(((index, _, _)) => index != 0)
}

test "of several reasons, an empty region comes first, and then an earlier handler" {
  twice = [any_kind, any_kind]
  regions = [catching(0, 4, twice), catching(0, 4, [any_kind]), catching(2, 2, twice)]
  expect reports(regions, Kinds.new()) == [
    (0, 0, :inner_regions),
    (0, 1, :earlier_handler(0)),
    (2, 0, :empty_region),
    (2, 1, :empty_region),
  ]
}

test "each reason is put in words" {
  regions = [
    catching(0, 4, [any_kind]),
    catching(0, 4, [any_kind, any_kind]),
    catching(2, 2, [any_kind]),
  ]
  expect unreachable_handlers(Kinds.new(), regions).map(report => "{report}") == [
    "handler 0 of region 0 is never reached, as inner regions catch its kind at every position",
    "handler 1 of region 1 is never reached, as handler 0 catches its kind first",
    "handler 0 of region 2 is never reached, as its region is empty",
  ]
}

// Three regions from 0 to 4, each with a cleanup and a handler for network. The lists say whose are
// marked, and the result whose are reported.
fn reported_of_three(marked_handlers: [Int], marked_cleanups: [Int]) -> List<Int> {
  regions = List.filled_by(3, n => Region<Text> {
    start: 0,
    end: 4,
    handlers: [Handler { kind: network, action: "{n}", may_fail: marked_handlers.has(n) }],
    cleanup: "{n}",
    cleanup_may_fail: marked_cleanups.has(n),
  })

  found = reports(regions)
  expect found.all(((_, handler, reason)) => handler == 0 and reason == :inner_regions)
  found.map(report => report.0)
}

test "a marked handler reaches the handlers around it, but only if it's reached itself" {
  expect reported_of_three([], []) == [0, 1]
  expect reported_of_three([1], []) == [0, 1]
  expect reported_of_three([2], []) == [0]
  expect reported_of_three([1, 2], []).is_empty()
}

test "a marked cleanup reaches the handlers around its region, and not that region's own" {
  expect reported_of_three([], [2]) == [0]
  expect reported_of_three([], [1]) == [1]
}

test "a mark counts for nothing on a missing cleanup, an empty region or a hidden handler" {
  failing = Handler { ..on(any_kind), may_fail: true }
  var regions = [
    catching(0, 4, [any_kind]),
    catching(0, 4, [any_kind]),
    Region<Text> {
      start: 2,
      end: 2,
      handlers: [failing],
      cleanup: "close",
      cleanup_may_fail: true,
    },
  ]

  regions[1].cleanup_may_fail = true
  regions[1].handlers.push(failing)
  expect reports(regions, Kinds.new())
    == [(0, 0, :inner_regions), (1, 1, :earlier_handler(0)), (2, 0, :empty_region)]
}

test "a failing cleanup only reaches the handlers that nothing hides on its way out" {
  regions = [
    catching(0, 4, [network, disk]),
    catching(0, 2, [network]),
    Region<Text> { ..catching(0, 2, [any_kind]), cleanup: "close", cleanup_may_fail: true },
    catching(2, 4, [any_kind]),
    Region<Text> { start: 4, end: 6, cleanup: "close", cleanup_may_fail: true },
  ]

  expect reports(regions) == [(0, 0, :inner_regions)]
}

test "a handler isn't reported if it only gets a kind that another leaves out" {
  (most, rest) = (on(network, but: [stall]), on(each(network, timeout, stall)))
  expect reports([region(0, 4, [most, rest])]).is_empty()
  expect reports([region(0, 4, [rest]), region(0, 4, [most])]).is_empty()
}

test "a handler is reported if it leaves out all that gets to it" {
  (first, second) = (on(network, but: [stall]), on(network, but: [each(timeout, stall)]))
  expect reports([region(0, 4, [first, second])]) == [(0, 1, :earlier_handler(0))]
  expect reports([region(0, 4, [second]), region(0, 4, [first])]) == [(0, 0, :inner_regions)]
}

test "when handlers hide one between them, the reason is about its own kind" {
  (most, rest, all) = (on(network, but: [timeout]), on(timeout), on(network))
  expect reports([region(0, 4, [most, rest, all])]) == [(0, 2, :earlier_handler(0))]
  expect reports([region(0, 4, [most, rest, rest])]) == [(0, 2, :earlier_handler(1))]
  expect reports([region(0, 4, [rest, all]), region(0, 4, [most])]) == [(0, 1, :inner_regions)]
}

test "a kind that's left out at only some positions still reaches a handler" {
  outer = region(0, 4, [on(timeout), on(auth), on(network)])
  (left, right) =
    (region(0, 2, [on(network, but: [stall])]), region(2, 4, [on(network, but: [auth])]))
  expect reports([outer, left, right]) == [(0, 2, :inner_regions)]
}

test "a marked handler that only gets a kind that's left out still reaches those around it" {
  failing = Handler { ..on(any_kind), may_fail: true }
  outer = region(0, 4, [on(disk)])
  expect reports([outer, region(0, 4, [on(any_kind, but: [stall]), failing])]).is_empty()
}

test "the table still answers signals from a handler that's reported" {
  retry = Handler { ..on(network, "retry"), may_fail: true }
  regions = [
    region(0, 4, [on(disk, "page")], cleanup: "unlock"),
    region(0, 4, [on(any_kind, "log"), retry], cleanup: "close"),
  ]
  expect reports(regions) == [(0, 0, :inner_regions), (1, 1, :earlier_handler(0))]

  (flat, in_retry) = (compile(kinds, regions), Place.handler(id(1, 1)))
  expect actions(flat, in_retry, disk) == ["close", "page"]
  expect actions(flat, in_retry, network) == ["close", "unlock", "uncaught"]
}
