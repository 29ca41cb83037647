import ./kinds { any_kind }

fn with_steps(handlers: [(Kind, Int)], cleanup: Int?) -> Region<Int> {
  Region {
    start: 0,
    end: 1,
    handlers: handlers.map(((kind, action)) => Handler { kind, action }),
    cleanup,
  }
}

test "a chain tries a region's handlers in order, and cleans up before it goes outward" {
  var kinds = Kinds.new(), builder = Builder<Int>.new()
  io = kinds.add("io")
  timeout = kinds.add("timeout", io)
  parse = kinds.add("parse")
  outer = builder.add_region(with_steps([(parse, 1)], 10), none)
  inner = builder.add_region(with_steps([(timeout, 2), (io, 3)], 20), outer)
  expect follow(kinds.ancestry, builder.links, inner, timeout)
    == Outcome { cleanups: [], handler: 2 }
  expect follow(kinds.ancestry, builder.links, inner, io) == Outcome { cleanups: [], handler: 3 }
  expect follow(kinds.ancestry, builder.links, inner, parse)
    == Outcome { cleanups: [20], handler: 1 }
  expect follow(kinds.ancestry, builder.links, inner, any_kind)
    == Outcome { cleanups: [20, 10], handler: none }
}

test "a region with nothing to do keeps the chain around it" {
  var builder = Builder<Int>.new()
  expect builder.add_region(with_steps([], none), none) is none
  outer = builder.add_region(with_steps([], 10), none)
  expect builder.add_region(with_steps([], none), outer) == outer and builder.links.size == 1
}

test "chains share the steps that they end with" {
  var builder = Builder<Int>.new()
  first = builder.add_region(with_steps([(any_kind, 1)], 10), none)
  expect builder.add_region(with_steps([(any_kind, 1)], 10), none) == first
    and builder.links.size == 2
  expect builder.add_region(with_steps([(any_kind, 2)], 10), none) != first
    and builder.links.size == 3
}

test "nested regions with equal cleanups each keep theirs" {
  var builder = Builder<Int>.new()
  outer = builder.add_region(with_steps([], 10), none)
  inner = builder.add_region(with_steps([], 10), outer)
  expect follow(Kinds.new().ancestry, builder.links, inner, any_kind).cleanups == [10, 10]
}
