// What a table does with kinds that came from another hierarchy, or were added after compiling.
import handlers { HandlerId, Kind, Kinds, Region, any_kind, compile, unreachable_handlers }

import ./helpers { on, region }

fn retrying(kind: Kind) -> List<Region<Text>> { [region(0, 1, [on(kind, "retry")])] }

test "a signal from another hierarchy never gets the handler for the kind with its number" {
  var kinds = Kinds.new(), others = Kinds.new()
  network = kinds.add("network")
  parse = others.add("parse")
  expect compile(kinds, retrying(network)).lookup(0, parse) fails :unknown_kind(_)
}

test "a handler for a kind from another hierarchy is refused" {
  var kinds = Kinds.new(), others = Kinds.new()
  _ = kinds.add("network")
  regions = retrying(others.add("parse"))
  expect compile(kinds, regions) fails :unknown_kind(HandlerId { region: 0, handler: 0 })
  expect unreachable_handlers(kinds, regions) fails :unknown_kind(_)
}

test "a kind with the same number and name is refused if a kind above it differs" {
  var kinds = Kinds.new(), others = Kinds.new()
  network = kinds.add("network")
  _ = kinds.add("timeout", kinds.add("read", network))
  timeout = others.add("timeout", others.add("read", others.add("parse")))
  expect compile(kinds, retrying(network)).lookup(0, timeout) fails :unknown_kind(_)
}

// A search of a few seconds found these two names, whose 64-bit SipHash-1-3 is the same.
test "names that were chosen to collide are still different kinds" {
  var kinds = Kinds.new(), others = Kinds.new()
  ours = kinds.add("aeianlclngobkcka")
  theirs = others.add("kflabnndjmjkfelo")
  expect compile(kinds, retrying(ours)).lookup(0, theirs) fails :unknown_kind(_)
  expect compile(kinds, retrying(theirs)) fails :unknown_kind(_)
}

test "copies of a hierarchy share just the kinds that they had before they parted" {
  var kinds = Kinds.new()
  network = kinds.add("network")
  var others = copy kinds
  _ = kinds.add("timeout", network)
  parse = others.add("parse")
  flat = compile(kinds, retrying(network))
  expect flat.lookup(0, others.find("network") else panic("it was copied")).handler == "retry"
  expect flat.lookup(0, parse) fails :unknown_kind(_)
}

test "a hierarchy that's built again in the same way has the same kinds" {
  var kinds = Kinds.new(), again = Kinds.new()
  network = kinds.add("network")
  _ = kinds.add("timeout", network)
  timeout = again.add("timeout", again.add("network"))
  expect compile(kinds, retrying(network)).lookup(0, timeout).handler == "retry"
}

test "a kind that was added after compiling is refused, until the regions are compiled again" {
  var kinds = Kinds.new()
  network = kinds.add("network")
  regions = [region(0, 4, [on(each(network, any_kind), "retry")])]
  early = compile(kinds, regions)
  stall = kinds.add("stall", network)
  expect early.lookup(1, stall) fails :unknown_kind(_)

  again = compile(kinds, regions)
  expect again.rows == early.rows and again.links == early.links
  expect again.lookup(1, stall).handler == "retry"
}

test "the same names in another order are other kinds, and a parent is refused before a name" {
  var kinds = Kinds.new(), others = Kinds.new()
  (network, disk) = (kinds.add("network"), kinds.add("disk"))
  (their_disk, their_network) = (others.add("disk"), others.add("network"))
  expect not kinds.has(their_disk) and not kinds.has(their_network)
  expect kinds.add("disk", their_network) fails error
    and "{error}" == "kind 2 comes from another hierarchy, or was added after compiling"
  expect kinds.all() == [any_kind, network, disk] and kinds.all().map(kind => kind.id) == [0, 1, 2]
  expect kinds.add("timeout").id == 3
}

// Each kind of a small hierarchy, with the names that lead to it from the root.
data Family { kinds: Kinds, paths: List<(Kind, List<Text>)> }

// Joined without a break, some of these paths would look alike.
const names: List<Text> = ["a", "b", "ab", ""]

// Returns one of the 4^3 * 3! ways to try adding three kinds.
fn family(number: Int) -> Family {
  var built = Family { kinds: Kinds.new(), paths: [(any_kind, [])] }, rest = number
  for step in 1..=3 {
    name = names[rest % 4]
    (parent, path) = built.paths[rest / 4 % step % built.paths.size]
    rest /= 4 * step
    if built.kinds.find(name) is none {
      built.paths.push((built.kinds.add(name, parent), path + [name]))
    }
  }

  built
}

test "two small hierarchies share a kind exactly when its number and its path are the same" {
  families = List.filled_by(384, family)
  for ours in families {
    for theirs in families {
      for (kind, path) in theirs.paths {
        expect ours.kinds.has(kind) == (ours.paths.get(kind.id)?.1 == path)
      }
    }
  }
}

test "every call that refuses a kind gives its number, and both ways that it can be unknown" {
  var kinds = Kinds.new(), others = Kinds.new()
  network = kinds.add("network")
  (flat, early) = (compile(kinds, retrying(network)), copy kinds)
  late = kinds.add("late")
  (parse, disk, cancel) = (others.add("parse"), others.add("disk"), others.add("cancel"))

  kind = each(parse, disk, cancel, late)
  words = "kind {kind.id} comes from another hierarchy, or was added after compiling"
  expect flat.lookup(0, kind) fails error and "{error}" == words
  expect flat.signal(:position(0), kind) fails error and "{error}" == words
  expect early.name(kind) fails error and "{error}" == words
  expect early.parent(kind) fails error and "{error}" == words
  if kind != late {
    expect kinds.add("child", kind) fails error and "{error}" == words
  }
}
