// Handlers that leave out some kinds.
import handlers {
  Handler, HandlerId, Kind, Kinds, Link, Refusal, Region, Row, Step, any_kind, compile,
  unreachable_handlers,
}

fn hierarchy() -> Kinds {
  var built = Kinds.new()
  for (name, parent) in [
    ("network", "any"),
    ("disk", "any"),
    ("timeout", "network"),
    ("auth", "network"),
    ("stall", "timeout"),
  ] {
    above = built.find(parent) else panic("a parent comes first")
    _ = built.add(name, above) catch _ { panic("the names differ") }
  }

  built
}

fn named(name: Str) -> Kind { kinds.find(name) else panic("it's in the hierarchy") }

const kinds: Kinds = hierarchy()
const network = named("network")
const disk = named("disk")
const timeout = named("timeout")
const auth = named("auth")
const stall = named("stall")

fn stranger() -> Kind {
  var others = Kinds.new()
  others.add("stranger")
}

fn on(kind: Kind, leaves_out: [Kind], action: Str = "retry") -> Handler<Text> {
  Handler { kind, leaves_out, action }
}

fn region(start: Int, end: Int, handlers: [Handler<Text>] = []) -> Region<Text> {
  Region { start, end, handlers }
}

fn id(region: Size, handler: Size) -> HandlerId { HandlerId { region, handler } }

fn expect_refusal(regions: [Region<Text>], expected: Refusal) {
  expect compile(kinds, regions) fails refusal and refusal == expected
  expect unreachable_handlers(kinds, regions) fails refusal and refusal == expected
}

test "a kind that's left out has to be strictly below the handler's own, even in an empty region" {
  handler = on(network, [each(network, any_kind, disk)])
  expect_refusal([region(0, each(0, 4), [handler])], :left_out_not_below(id(0, 0)))
}

test "an unknown kind wins over one that isn't below, and the handler's own comes first" {
  leaves_out = each([disk, stranger()], [stranger(), disk])
  expect_refusal([region(0, 4, [on(network, leaves_out)])], :left_out_unknown(id(0, 0)))
  expect_refusal([region(0, 4, [on(stranger(), leaves_out)])], :unknown_kind(id(0, 0)))
}

test "a fault in what's left out takes the same turn as a handler's unknown kind" {
  (not_below, unknown) = (on(timeout, [auth]), on(stranger(), []))
  expect_refusal(
    [region(0, 4), region(2, 6), region(7, 7, [not_below]), region(9, 8)],
    :left_out_not_below(id(2, 0)),
  )
  expect_refusal([region(9, 8, [not_below])], :backward(0))
  expect_refusal([region(0, 4, [on(disk, []), not_below, unknown])], :left_out_not_below(id(0, 1)))
  expect_refusal([region(0, 4, [unknown, not_below])], :unknown_kind(id(0, 0)))
}

test "neighbors that leave out the same kinds share a row and a link" {
  retry = on(network, [timeout])
  flat = compile(kinds, [region(0, 2, [retry]), region(2, 4, [retry])])
  expect flat.rows == [Row { start: 0, end: 4, chain: 0 }]
  expect flat.links == [Link { step: :handle(retry), next: none }]
}

test "each link shows the kinds that it leaves out as they were given" {
  given = [
    on(network, []),
    on(network, [timeout]),
    on(network, [timeout, stall, timeout]),
    on(network, [stall, timeout, timeout]),
  ]

  flat = compile(kinds, List.filled_by(4, n => region(n, n + 1, [given[n]])))
  expect flat.rows.map(row => flat.links[row.chain].step)
    == given.map(handler => Step<Text>.handle(handler))
}
