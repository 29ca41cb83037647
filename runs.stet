// What it means for a run to keep up with its cleanups, and why following the answers does. None of
// this is compiled.

import ./kinds { Kind, Kinds }
import ./outward { around, is_acceptable, is_nearer }
import ./places { Call, Place, Route, Target }
import ./questions {
  are_cleanups_of, catch_depth_from, covers_target, has_cleanup, is_place_of, is_route_of,
  left_by_move, open_at, open_regions_nest,
}
import ./regions { Region }

// The regions that a run has entered and whose cleanups haven't run, innermost first. It's none if
// the run ever ran any cleanup but the first of those, or went on outside one of them.
pub spec fn owed_after(regions: [Region<Int>], visited: [Place]) -> [Int]? {
  decreases visited.size

  last = visited.last() else return some([])
  owed = try owed_after(regions, visited[..visited.size - 1])
  match last {
    :handler(_) => owed
    :cleanup(region) => if owed.size > 0 and owed[0] == region { owed[1..] } else { none }
    :position(position) => {
      open = around(regions, regions.size, position)
      if not owed.all(index => open.has(index)) { return none }
      open.filter(index => has_cleanup(regions, index))
    }
  }
}

// The regions that are open at a place and have cleanups, innermost first.
pub spec fn owed_at(regions: [Region<Int>], place: Place) -> [Int] {
  if not is_place_of(regions, place) { return [] }
  open_at(regions, place).filter(index => has_cleanup(regions, index))
}

// Whether the calls are the first of the owed cleanups.
pub spec fn pays_first(calls: [Call<Int>], owed: [Int]) -> Bool {
  calls.size <= owed.size
    and every at, call in calls { call.place is :cleanup(region) and region == owed[at] }
}

pub proof fn a_cleanup_pays_the_first(
  kinds: Kinds,
  regions: [Region<Int>],
  place: Place,
  next: Place,
) {
  spec owed = owed_at(regions, place)

  require is_acceptable(kinds, regions),
    owed.size > 0,
    next is :cleanup(region) and region == owed[0]

  claim is_place_of(regions, next) and owed_at(regions, next) == owed[1..]

  open_regions_nest(kinds, regions, place, owed[0])
  same_members_sorted(owed_at(regions, next), owed[1..], (a, b) => is_nearer(regions, a, b))
}

// After a route's cleanups, just those of its handler's place are owed.
pub proof fn a_route_pays_its_way(
  kinds: Kinds,
  regions: [Region<Int>],
  place: Place,
  kind: Kind,
  route: Route<Int>,
) {
  require is_acceptable(kinds, regions), is_place_of(regions, place)
  require is_route_of(route, kinds.ancestry, regions, place, kind)

  spec owed = owed_at(regions, place)
  claim pays_first(route.cleanups, owed)
  claim if route.handler is some(call) {
    call.place is :handler(_)
      and is_place_of(regions, call.place)
      and owed_at(regions, call.place) == owed[route.cleanups.size..]
  } else {
    route.cleanups.size == owed.size
  }

  path = open_at(regions, place)
  if catch_depth_from(kinds.ancestry, regions, place, kind) is some(depth)
      and route.handler is some(call) {
    open_regions_nest(kinds, regions, place, path[depth])
    same_members_sorted(
      open_at(regions, call.place),
      path[depth..],
      (a, b) => is_nearer(regions, a, b),
    )
  }
}

// After a move's cleanups, only those of regions that cover its target are owed.
pub proof fn a_move_pays_its_way(
  kinds: Kinds,
  regions: [Region<Int>],
  place: Place,
  target: Target,
  calls: [Call<Int>],
) {
  require is_acceptable(kinds, regions), is_place_of(regions, place)
  require are_cleanups_of(calls, regions, left_by_move(regions, place, target))

  spec owed = owed_at(regions, place)
  claim pays_first(calls, owed)
  claim every i in calls.size..owed.size { covers_target(regions, owed[i], target) }

  path = open_at(regions, place)
  depth = path.find_where(index => covers_target(regions, index, target)) else path.size
  if depth < path.size { open_regions_nest(kinds, regions, place, path[depth]) }
  filter_join(path[..depth], path[depth..], index => not covers_target(regions, index, target))
  filter_all(path[..depth], index => not covers_target(regions, index, target))
  filter_none(path[depth..], index => not covers_target(regions, index, target))
  filter_join(path[..depth], path[depth..], index => has_cleanup(regions, index))
}
