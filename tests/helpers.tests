// What the tests share for writing examples. Like them, it sees only what the package's users see.
import handlers { Handler, HandlerId, Kind, Kinds, Region }

// The hierarchy of most examples, with each kind's number:
//
//   any (0)
//     network (1)
//       timeout (2)
//         stall (5)
//       auth (4)
//     disk (3)
pub const kinds: Kinds = hierarchy()
pub const network = named("network")
pub const timeout = named("timeout")
pub const disk = named("disk")
pub const auth = named("auth")
pub const stall = named("stall")

fn hierarchy() -> Kinds {
  var built = Kinds.new()
  for (name, parent) in [
    ("network", "any"),
    ("timeout", "network"),
    ("disk", "any"),
    ("auth", "network"),
    ("stall", "timeout"),
  ] {
    above = built.find(parent) else panic("a parent comes first")
    _ = built.add(name, above) catch _ { panic("the names differ") }
  }

  built
}

fn named(name: Str) -> Kind { kinds.find(name) else panic("it's in the hierarchy") }

// Kind 1 of another hierarchy, which has the same number as network.
pub fn stranger() -> Kind {
  var others = Kinds.new()
  others.add("stranger")
}

// A handler that leaves out the kinds in `but`.
pub fn on(kind: Kind, action: Str = "retry", but: [Kind] = []) -> Handler<Text> {
  Handler { kind, action, leaves_out: but }
}

pub fn region(
  start: Int,
  end: Int,
  handlers: [Handler<Text>] = [],
  take cleanup: Text? = none,
) -> Region<Text> {
  Region { start, end, handlers, cleanup }
}

// A region with a handler for each of these kinds.
pub fn catching(start: Int, end: Int, caught: [Kind]) -> Region<Text> {
  region(start, end, caught.map(kind => on(kind)))
}

pub fn id(region: Size, handler: Size) -> HandlerId { HandlerId { region, handler } }
