// Compares the package with the plain search in model.tests, on generated regions.
import handlers { HandlerId, compile, unreachable_handlers }

import ./helpers { without_reported }
import ./model {
  Plan, build, may_fail, places, reached_handlers, search, search_move, search_signal, targets,
  why_unreachable,
}

test "the table agrees with searching outward" (plan: Plan) {
  world = build(plan)
  flat = compile(world.kinds, world.regions)
  for position in -1..=9 {
    for kind in world.all_kinds {
      expect flat.lookup(position, kind) == search(world, position, kind)
    }
  }
}

test "a signal agrees with searching the regions, or is refused as unmarked" (plan: Plan) {
  world = build(plan)
  flat = compile(world.kinds, world.regions)
  for place in places(world) {
    for kind in world.all_kinds {
      if may_fail(world, place) {
        expect flat.signal(place, kind) == search_signal(world, place, kind)
      } else {
        expect flat.signal(place, kind) fails :unmarked(named) and named == place
      }
    }
  }
}

test "a signal from a position gets the same actions as a lookup" (plan: Plan) {
  world = build(plan)
  flat = compile(world.kinds, world.regions)
  for position in -1..=9 {
    for kind in world.all_kinds {
      (route, outcome) = (flat.signal(:position(position), kind), flat.lookup(position, kind))
      expect route.cleanups.map(call => call.action) == outcome.cleanups
      expect route.handler?.action == outcome.handler
    }
  }
}

test "marks don't change the rows or the links" (plan: Plan) {
  world = build(plan)
  var unmarked = copy world.regions
  for edit region in unmarked {
    region.cleanup_may_fail = false
    for edit handler in region.handlers { handler.may_fail = false }
  }

  (flat, plain) = (compile(world.kinds, world.regions), compile(world.kinds, unmarked))
  expect flat.rows == plain.rows and flat.links == plain.links
}

test "a move agrees with searching the regions" (plan: Plan) {
  world = build(plan)
  flat = compile(world.kinds, world.regions)
  for place in places(world) {
    for target in targets() {
      expect flat.move(place, target) == search_move(world, place, target)
    }
  }
}

test "the rows are sorted and disjoint, and the table is small" (plan: Plan) {
  world = build(plan)
  flat = compile(world.kinds, world.regions)
  expect flat.rows.all(row => row.start < row.end)
  for index in 1..flat.rows.size {
    (left, right) = (flat.rows[index - 1], flat.rows[index])
    expect left.end < right.start or (left.end == right.start and left.chain != right.chain)
  }

  expect flat.rows.size <= 2 * world.regions.size
  expect flat.links.size
    <= world.regions.sum(region => region.handlers.size + Int(region.cleanup is not none))
  expect Set.of(flat.links).size == flat.links.size
}

test "a handler is reported exactly when no search ends at it" (plan: Plan) {
  world = build(plan)
  reached = reached_handlers(world)
  var expected = List<HandlerId>()
  for index, region in world.regions {
    for handler in 0..region.handlers.size {
      id = HandlerId { region: index, handler }
      if not reached.has(id) { expected.push(id) }
    }
  }

  expect unreachable_handlers(world.kinds, world.regions).map(report => report.id) == expected
}

test "each report gives the first reason that applies" (plan: Plan) {
  world = build(plan)
  for report in unreachable_handlers(world.kinds, world.regions) {
    expect report.reason == why_unreachable(world, report.id)
  }
}

test "deleting all the reported handlers changes no answer" (plan: Plan) {
  world = build(plan)
  trimmed = without_reported(world).regions
  (before, after) = (compile(world.kinds, world.regions), compile(world.kinds, trimmed))
  for position in -1..=9 {
    for kind in world.all_kinds {
      expect after.lookup(position, kind) == before.lookup(position, kind)
    }
  }

  expect unreachable_handlers(world.kinds, trimmed).is_empty()
}
