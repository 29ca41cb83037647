import handlers { compile }

import ./model { Plan, build, search }

test "the table agrees with searching outward" (plan: Plan) {
  world = build(plan)
  flat = compile(world.kinds, world.regions)
  for position in -1..=9 {
    for kind in world.all_kinds {
      expect flat.lookup(position, kind) == search(world, position, kind).0
    }
  }
}

test "the rows are sorted and disjoint, and the table is small" (plan: Plan) {
  world = build(plan)
  flat = compile(world.kinds, world.regions)
  expect flat.rows.all(row => row.start < row.end)
  for index in 1..flat.rows.size {
    (left, right) = (flat.rows[index - 1], flat.rows[index])
    expect left.end < right.start or (left.end == right.start and left.chain != right.chain)
  }

  expect flat.rows.size <= 2 * world.regions.size
  expect flat.links.size
    <= world.regions.sum(region => region.handlers.size + Int(region.cleanup is not none))
  expect Set.of(flat.links).size == flat.links.size
}
