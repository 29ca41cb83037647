// Which rows and links a table has.
import handlers { Kinds, Link, Region, Row, Step, any_kind, compile }

import ./helpers { kinds, network, on, region, stall, timeout }

test "neighbors that do the same thing share a row, and idle regions have none" {
  var regions = List.filled_by(100, start => Region {
    start,
    end: start + 1,
    handlers: [on(any_kind, "retry")],
  })

  regions.push(Region { start: 200, end: 300 })
  regions.push(Region { start: 300, end: 301, handlers: [on(any_kind, "retry")] })
  flat = compile(Kinds.new(), regions)
  expect flat.rows == [Row { start: 0, end: 100, chain: 0 }, Row { start: 300, end: 301, chain: 0 }]
  expect flat.links.size == 1
}

test "neighbors that leave out the same kinds share a row and a link" {
  retry = on(network, but: [timeout])
  flat = compile(kinds, [region(0, 2, [retry]), region(2, 4, [retry])])
  expect flat.rows == [Row { start: 0, end: 4, chain: 0 }]
  expect flat.links == [Link { step: :handle(retry), next: none }]
}

test "each link shows the kinds that it leaves out as they were given" {
  given = [
    on(network),
    on(network, but: [timeout]),
    on(network, but: [timeout, stall, timeout]),
    on(network, but: [stall, timeout, timeout]),
  ]

  flat = compile(kinds, List.filled_by(4, n => region(n, n + 1, [given[n]])))
  expect flat.rows.map(row => flat.links[row.chain].step)
    == given.map(handler => Step<Text>.handle(handler))
}
