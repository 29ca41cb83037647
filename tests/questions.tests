// The signals and moves that a runner asks about.
import handlers { Call, Handler, Kinds, Place, Region, Route, RunError, Table, any_kind, compile }

import ./helpers { disk, id, kinds, network, on, stranger, timeout }

fn example() -> Table<Text> {
  regions: List<Region<Text>> = [
    Region { start: 0, end: 10, handlers: [on(network, "page")], cleanup: "unlock" },
    Region {
      start: 2,
      end: 6,
      handlers: [
        Handler { kind: timeout, action: "retry", may_fail: true },
        on(network, "reroute"),
      ],
      cleanup: "disconnect",
    },
    Region { start: 3, end: 5, cleanup: "close", cleanup_may_fail: true },
    Region { start: 7, end: 7, cleanup: "never" },
  ]

  compile(kinds, regions)
}

fn in_handler(region: Size, handler: Size) -> Place { :handler(id(region, handler)) }

fn route(take cleanups: List<Call<Text>>, take handler: Call<Text>?) -> Route<Text> {
  Route { cleanups, handler }
}

const page = Call<Text> { action: "page", place: in_handler(0, 0) }
const retry = Call<Text> { action: "retry", place: in_handler(1, 0) }
const reroute = Call<Text> { action: "reroute", place: in_handler(1, 1) }
const unlock = Call<Text> { action: "unlock", place: :cleanup(0) }
const disconnect = Call<Text> { action: "disconnect", place: :cleanup(1) }
const close = Call<Text> { action: "close", place: :cleanup(2) }

test "a signal names the place of each cleanup, and of its handler" {
  flat = example()
  expect flat.signal(:position(4), timeout) == route([close], retry)
  expect flat.signal(:position(4), disk) == route([close, disconnect, unlock], none)
}

test "a signal from a handler skips that region's handlers, and leaves it" {
  flat = example()
  expect flat.signal(retry.place, network) == route([disconnect], page)
}

test "a signal from a cleanup starts in the region around it" {
  flat = example()
  expect flat.signal(close.place, network) == route([], reroute)
  expect flat.signal(close.place, disk) == route([disconnect, unlock], none)
}

test "a move cleans up the regions that don't cover its target" {
  flat = example()
  expect flat.move(:position(4), :position(each(3, 4))).is_empty()
  expect flat.move(:position(4), :position(5)) == [close]
  expect flat.move(:position(4), :position(each(6, 1))) == [close, disconnect]
  expect flat.move(:position(4), :position(10)) == [close, disconnect, unlock]
  expect flat.move(:position(4), :out) == [close, disconnect, unlock]
  expect flat.move(:position(12), :position(4)).is_empty()
}

test "a handler's region is still open, and a cleanup's isn't" {
  flat = example()
  expect flat.move(retry.place, :position(4)).is_empty()
  expect flat.move(retry.place, :position(6)) == [disconnect]
  expect flat.move(reroute.place, :out) == [disconnect, unlock]
  expect flat.move(close.place, :position(7)) == [disconnect]
}

test "a signal from an unmarked place is refused, even if its kind is unknown too" {
  flat = example()
  place = each(reroute.place, disconnect.place)
  expect flat.signal(place, each(network, stranger())) fails :unmarked(named) and named == place
}

test "a signal of an unknown kind is refused" {
  place = each(retry.place, close.place, Place.position(4), Place.position(12))
  kind = stranger()
  expect example().signal(place, kind) fails :unknown_kind(named) and named == kind
}

test "a place that doesn't exist, or whose region is empty, is refused" {
  place = each(in_handler(1, 2), in_handler(4, 0), Place.cleanup(3), Place.cleanup(4))
  flat = example()
  expect flat.move(place, :out) fails :unknown_place(named) and named == place
  expect flat.signal(place, each(network, stranger())) fails :unknown_place(named)
    and named == place
}

test "a missing cleanup and an empty region's handler are refused, even if they're marked" {
  retries = [Handler<Text> { kind: any_kind, action: "retry", may_fail: true }]
  flat = compile(Kinds.new(), [
    Region<Text> { start: 0, end: 4, handlers: retries, cleanup_may_fail: true },
    Region<Text> { start: 2, end: 2, handlers: retries },
  ])

  place = each(Place.cleanup(0), in_handler(1, 0))
  expect flat.move(place, :out) fails :unknown_place(_)
  expect flat.signal(place, any_kind) fails :unknown_place(_)
}

test "regions that share a row and their links keep their own places" {
  flat = compile(kinds, [
    Region<Text> { start: 0, end: 2, handlers: [on(network, "retry")], cleanup: "close" },
    Region<Text> { start: 2, end: 4, handlers: [on(network, "retry")], cleanup: "close" },
  ])

  expect flat.rows.size == 1 and flat.links.size == 2
  expect flat.signal(:position(1), network).handler?.place == in_handler(0, 0)
  expect flat.signal(:position(2), network).handler?.place == in_handler(1, 0)
  expect flat.move(:position(1), :position(2))
    == [Call<Text> { action: "close", place: :cleanup(0) }]
}

test "a move can go to and from the ends of Int's range" {
  (low, high) = (Int.min_value(), Int.max_value())
  flat = compile(Kinds.new(), [Region<Text> { start: low, end: high, cleanup: "unlock" }])
  expect flat.move(:position(high - 1), :position(low)).is_empty()
  expect flat.move(:position(low), :position(high)) == [unlock]
  expect flat.move(:position(high), :out).is_empty()
}

test "each refusal is put in words" {
  expect "{RunError.unknown_place(in_handler(1, 2))}"
    == "handler 2 of region 1 doesn't exist, or its region is empty"
  expect "{RunError.unmarked(:cleanup(1))}"
    == "the cleanup of region 1 isn't marked as one that may fail"
  expect "{RunError.unknown_kind(stranger())}"
    == "kind 1 comes from another hierarchy, or was added after compiling"
}
