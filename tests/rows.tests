// Which rows and links a table has.
import handlers { Call, Kinds, Link, Region, Row, Step, any_kind, compile }

import ./helpers { kinds, network, on, region, stall, timeout }

test "neighbors that do the same thing share a row, and idle regions have none" {
  var regions = List.filled_by(100, start => Region {
    start,
    end: start + 1,
    handlers: [on(any_kind, "retry")],
  })

  regions.push(Region { start: 200, end: 300 })
  regions.push(Region { start: 300, end: 301, handlers: [on(any_kind, "retry")] })
  flat = compile(Kinds.new(), regions)
  expect flat.rows == [Row { start: 0, end: 100, chain: 0 }, Row { start: 300, end: 301, chain: 0 }]
  expect flat.links.size == 1
}

test "neighbors that leave out the same kinds share a row and a link" {
  retry = on(network, but: [timeout])
  flat = compile(kinds, [region(0, 2, [retry]), region(2, 4, [retry])])
  expect flat.rows == [Row { start: 0, end: 4, chain: 0 }]
  expect flat.links == [Link { step: :handle(retry), next: none }]
}

test "each link shows the kinds that it leaves out as they were given" {
  given = [
    on(network),
    on(network, but: [timeout]),
    on(network, but: [timeout, stall, timeout]),
    on(network, but: [stall, timeout, timeout]),
  ]

  flat = compile(kinds, List.filled_by(4, n => region(n, n + 1, [given[n]])))
  expect flat.rows.map(row => flat.links[row.chain].step)
    == given.map(handler => Step<Text>.handle(handler))
}

test "an idle region and an empty one make no rows or links, and have nothing to clean up" {
  flat = compile(kinds, [region(0, 4), region(2, 2, cleanup: "never")])
  expect "{flat.rows}" == "[]" and "{flat.links}" == "[]"
  expect flat.move(:position(1), :out).is_empty()
}

test "nested regions with equal cleanups have a link each, at negative positions too" {
  flat = compile(kinds, [region(-6, -1, cleanup: "close"), region(-4, -2, cleanup: "close")])
  expect flat.rows == [
    Row { start: -6, end: -4, chain: 0 },
    Row { start: -4, end: -2, chain: 1 },
    Row { start: -2, end: -1, chain: 0 },
  ]
  expect "{flat.links}" == "[clean up: close, clean up: close -> link 0]"

  outer = Call<Text> { action: "close", place: :cleanup(0) }
  inner = Call<Text> { action: "close", place: :cleanup(1) }
  expect flat.move(:position(-3), :position(-2)) == [inner]
  expect flat.move(:position(-3), :out) == [inner, outer]
}
