// Handlers that leave out some kinds.
import handlers {
  Handler, HandlerId, Kind, Link, Place, Reason, Region, Row, Step, Table, any_kind, compile,
  unreachable_handlers,
}

import ./helpers { auth, disk, id, kinds, network, on, region, stall, timeout }

test "neighbors that leave out the same kinds share a row and a link" {
  retry = on(network, but: [timeout])
  flat = compile(kinds, [region(0, 2, [retry]), region(2, 4, [retry])])
  expect flat.rows == [Row { start: 0, end: 4, chain: 0 }]
  expect flat.links == [Link { step: :handle(retry), next: none }]
}

test "each link shows the kinds that it leaves out as they were given" {
  given = [
    on(network),
    on(network, but: [timeout]),
    on(network, but: [timeout, stall, timeout]),
    on(network, but: [stall, timeout, timeout]),
  ]

  flat = compile(kinds, List.filled_by(4, n => region(n, n + 1, [given[n]])))
  expect flat.rows.map(row => flat.links[row.chain].step)
    == given.map(handler => Step<Text>.handle(handler))
}

// The cleanups that a signal gets, and then its handler or "uncaught". A lookup has to agree.
fn actions(flat: Table<Text>, place: Place, kind: Kind) -> List<Text> {
  route = flat.signal(place, kind)
  cleanups = route.cleanups.map(call => call.action)
  if place is :position(position) {
    outcome = flat.lookup(position, kind)
    expect outcome.cleanups == cleanups and outcome.handler == route.handler?.action
  }

  cleanups + [route.handler?.action else "uncaught"]
}

fn three_regions() -> Table<Text> {
  compile(kinds, [
    region(0, 10, [on(any_kind, "page")], cleanup: "unlock"),
    region(2, 6, [on(network, but: [timeout])], cleanup: "disconnect"),
    Region { ..region(3, 5), cleanup: "close", cleanup_may_fail: true },
  ])
}

test "a kind that's left out, or one below it, goes outward with the usual cleanups" {
  flat = three_regions()
  expect actions(flat, :position(4), each(network, auth)) == ["close", "retry"]
  expect actions(flat, :position(4), each(timeout, stall, disk)) == ["close", "disconnect", "page"]
}

test "so it does from a cleanup" {
  flat = three_regions()
  expect actions(flat, :cleanup(2), auth) == ["retry"]
  expect actions(flat, :cleanup(2), stall) == ["disconnect", "page"]
}

test "a kind that's left out goes on to the region's later handlers" {
  both = [on(network, but: [timeout, auth]), on(any_kind, "log", but: [stall])]
  flat = compile(kinds, [region(0, 4, both, cleanup: "close")])
  expect actions(flat, :position(1), network) == ["retry"]
  expect actions(flat, :position(1), each(timeout, auth, disk)) == ["log"]
  expect actions(flat, :position(1), stall) == ["close", "uncaught"]
}

test "a kind may be listed twice, or with one above it" {
  flat = compile(kinds, [region(0, 4, [on(network, but: [timeout, stall, timeout])])])
  expect actions(flat, :position(0), each(network, auth)) == ["retry"]
  expect actions(flat, :position(0), each(any_kind, disk, timeout, stall)) == ["uncaught"]
}

fn reports(regions: [Region<Text>]) -> List<(HandlerId, Reason)> {
  unreachable_handlers(kinds, regions).map(report => (report.id, report.reason))
}

test "a handler isn't reported if it only gets a kind that another leaves out" {
  (most, rest) = (on(network, but: [stall]), on(each(network, timeout, stall)))
  expect reports([region(0, 4, [most, rest])]).is_empty()
  expect reports([region(0, 4, [rest]), region(0, 4, [most])]).is_empty()
}

test "a handler is reported if it leaves out all that gets to it" {
  (first, second) = (on(network, but: [stall]), on(network, but: [each(timeout, stall)]))
  expect reports([region(0, 4, [first, second])]) == [(id(0, 1), :earlier_handler(0))]
  expect reports([region(0, 4, [second]), region(0, 4, [first])]) == [(id(0, 0), :inner_regions)]
}

test "when handlers hide one between them, the reason is about its own kind" {
  (most, rest, all) = (on(network, but: [timeout]), on(timeout), on(network))
  expect reports([region(0, 4, [most, rest, all])]) == [(id(0, 2), :earlier_handler(0))]
  expect reports([region(0, 4, [most, rest, rest])]) == [(id(0, 2), :earlier_handler(1))]
  expect reports([region(0, 4, [rest, all]), region(0, 4, [most])]) == [(id(0, 1), :inner_regions)]
}

test "a kind that's left out at only some positions still reaches a handler" {
  outer = region(0, 4, [on(timeout), on(auth), on(network)])
  (left, right) =
    (region(0, 2, [on(network, but: [stall])]), region(2, 4, [on(network, but: [auth])]))
  expect reports([outer, left, right]) == [(id(0, 2), :inner_regions)]
}

test "a marked handler that only gets a kind that's left out still reaches those around it" {
  failing = Handler { ..on(any_kind), may_fail: true }
  outer = region(0, 4, [on(disk)])
  expect reports([outer, region(0, 4, [on(any_kind, but: [stall]), failing])]).is_empty()
}
