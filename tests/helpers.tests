// What the tests share. Like them, it sees only what the package's users see.
import handlers { Handler, HandlerId, Kind, Kinds, Place, Region, Table, unreachable_handlers }

import ./model { World, around }

// The hierarchy of most examples, with each kind's number:
//
//   any (0)
//     network (1)
//       timeout (2)
//         stall (5)
//       auth (4)
//     disk (3)
pub const kinds: Kinds = hierarchy()
pub const network = named("network")
pub const timeout = named("timeout")
pub const disk = named("disk")
pub const auth = named("auth")
pub const stall = named("stall")

fn hierarchy() -> Kinds {
  var built = Kinds.new()
  for (name, parent) in [
    ("network", "any"),
    ("timeout", "network"),
    ("disk", "any"),
    ("auth", "network"),
    ("stall", "timeout"),
  ] {
    above = built.find(parent) else panic("a parent comes first")
    _ = built.add(name, above) catch _ { panic("the names differ") }
  }

  built
}

fn named(name: Str) -> Kind { kinds.find(name) else panic("it's in the hierarchy") }

// Kind 1 of another hierarchy, which has the same number as network.
pub fn stranger() -> Kind {
  var others = Kinds.new()
  others.add("stranger")
}

// A handler that leaves out the kinds in `but`.
pub fn on(kind: Kind, action: Str = "retry", but: [Kind] = []) -> Handler<Text> {
  Handler { kind, action, leaves_out: but }
}

pub fn region(
  start: Int,
  end: Int,
  handlers: [Handler<Text>] = [],
  take cleanup: Text? = none,
) -> Region<Text> {
  Region { start, end, handlers, cleanup }
}

// A region with a handler for each of these kinds.
pub fn catching(start: Int, end: Int, caught: [Kind]) -> Region<Text> {
  region(start, end, caught.map(kind => on(kind)))
}

pub fn id(region: Size, handler: Size) -> HandlerId { HandlerId { region, handler } }

// The cleanups that a signal gets, and then its handler or "uncaught". A lookup has to agree.
pub fn actions(flat: Table<Text>, place: Place, kind: Kind) -> List<Text> {
  route = flat.signal(place, kind)
  cleanups = route.cleanups.map(call => call.action)
  if place is :position(position) {
    outcome = flat.lookup(position, kind)
    expect outcome.cleanups == cleanups and outcome.handler == route.handler?.action
  }

  cleanups + [route.handler?.action else "uncaught"]
}

// The same world, with every handler deleted that the package reports as unreachable.
pub fn without_reported(world: World) -> World {
  var trimmed = copy world
  for report in reverse unreachable_handlers(world.kinds, world.regions) {
    _ = trimmed.regions[report.id.region].handlers.remove(report.id.handler)
  }

  trimmed
}

// Checks a finished run, given the place of each step, handler and cleanup that it ran. Each time
// that it entered a region, that one's cleanup has to run once, innermost first, and before any
// step outside the region.
pub fn expect_each_cleanup_once(world: World, visited: [Place]) {
  // The regions that were entered and whose cleanups haven't run, outermost first.
  var owed = List<Size>()
  for place in visited {
    match place {
      :position(position) => {
        open = around(world, position)
          .reversed()
          .filter(index => world.regions[index].cleanup is not none)
        expect open.first_items(owed.size) == owed
        owed = open
      }
      :cleanup(index) => { expect owed.pop() == index }
      :handler(_) => {}
    }
  }

  expect owed == []
}
