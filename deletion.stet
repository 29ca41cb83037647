// What it means to delete handlers, and why deleting unreachable ones changes no search. None of
// this is compiled.

import ./kinds { Kind, Kinds }
import ./outward {
  around, catch_depth, catcher, catcher_among, is_acceptable, is_nearer, search_outward,
  search_path,
}
import ./places { Call, Place, Route, Target }
import ./questions {
  are_cleanups_of, can_signal, catch_depth_from, catcher_from, covers_target, has_cleanup, is_open,
  is_place_of, is_route_of, left_by_move, open_at,
}
import ./reachability { reaches }
import ./regions { Handler, HandlerId, Region }

// Whether `trimmed` is the same regions, but for the handlers that `deleted` names.
pub spec fn is_trimmed<Action: Owned>(
  regions: [Region<Action>],
  deleted: [HandlerId],
  trimmed: [Region<Action>],
) -> Bool {
  trimmed.size == regions.size and every index, region in regions {
    trimmed[index].start == region.start
      and trimmed[index].end == region.end
      and identical(trimmed[index].cleanup, region.cleanup)
      and trimmed[index].cleanup_may_fail == region.cleanup_may_fail
      and identical(trimmed[index].handlers, remaining(region.handlers, index, deleted))
  }
}

// Those of a region's handlers that aren't deleted, in their order.
pub spec fn remaining<Action: Owned>(
  handlers: [Handler<Action>],
  region: Int,
  deleted: [HandlerId],
) -> [Handler<Action>] {
  decreases handlers.size
  claim every handler in result { handlers.any(given => identical(given, handler)) }
  claim result.size == range_list(0, handlers.size).count(at => not is_deleted(deleted, region, at))

  last = handlers.last() else return []
  others = remaining(handlers[..handlers.size - 1], region, deleted)
  if is_deleted(deleted, region, handlers.size - 1) { others } else { others + [last] }
}

spec fn is_deleted(deleted: [HandlerId], region: Int, handler: Int) -> Bool {
  deleted.any(id => id.region == region and id.handler == handler)
}

// A handler's number once those before it have been deleted.
spec fn renumbered(deleted: [HandlerId], region: Int, handler: Int) -> Int {
  range_list(0, handler).count(at => not is_deleted(deleted, region, at))
}

// Whether a place isn't deleted, and `moved` is its name in the trimmed regions.
pub spec fn is_same_place(deleted: [HandlerId], place: Place, moved: Place) -> Bool {
  :handler(id) = place else return moved == place
  not is_deleted(deleted, id.region, id.handler)
    and moved is :handler(new)
    and new.region == id.region
    and new.handler == renumbered(deleted, id.region, id.handler)
}

// Whether two routes have the same cleanups, and then the same handler.
pub spec fn is_same_route(deleted: [HandlerId], before: Route<Int>, after: Route<Int>) -> Bool {
  before.cleanups == after.cleanups
    and if before.handler is some(call) {
      after.handler is some(moved)
        and moved.action == call.action
        and is_same_place(deleted, call.place, moved.place)
    } else {
      after.handler is none
    }
}

pub proof fn trimming_keeps_the_answer<Action: Owned>(
  kinds: Kinds,
  regions: [Region<Action>],
  deleted: [HandlerId],
  trimmed: [Region<Action>],
  position: Int,
  kind: Kind,
) {
  require is_trimmed(regions, deleted, trimmed)
  claim if is_acceptable(kinds, regions) { is_acceptable(kinds, trimmed) }
  claim if every id in deleted { not reaches(kinds, regions, position, kind, id) } {
    identical(
      search_outward(kinds, trimmed, position, kind),
      search_outward(kinds, regions, position, kind),
    )
  }

  trimming_keeps_the_way_out(regions, deleted, trimmed, regions.size, position)
  trimming_keeps_a_search(
    kinds,
    regions,
    deleted,
    trimmed,
    around(regions, regions.size, position),
    kind,
  )
}

proof fn trimming_keeps_the_way_out<Action: Owned>(
  regions: [Region<Action>],
  deleted: [HandlerId],
  trimmed: [Region<Action>],
  count: Int,
  position: Int,
) {
  require is_trimmed(regions, deleted, trimmed), 0 <= count <= regions.size
  decreases count
  claim around(trimmed, count, position) == around(regions, count, position)

  if count > 0 {
    trimming_keeps_the_way_out(regions, deleted, trimmed, count - 1, position)
  }
}

// A search only changes if the handler that it ends at is deleted.
proof fn trimming_keeps_a_search<Action: Owned>(
  kinds: Kinds,
  regions: [Region<Action>],
  deleted: [HandlerId],
  trimmed: [Region<Action>],
  path: [Int],
  kind: Kind,
) {
  require is_trimmed(regions, deleted, trimmed), every index in path { 0 <= index < regions.size }
  decreases path.size
  claim identical(search_path(kinds, trimmed, path, kind), search_path(kinds, regions, path, kind))
    or (catch_depth(kinds, regions, path, kind) is some(at)
      and catcher(kinds, regions[path[at]], kind) is some(handler)
      and is_deleted(deleted, path[at], handler))

  if path.first() is some(index) {
    trimming_keeps_the_catcher(kinds, regions[index].handlers, index, deleted, kind)
    trimming_keeps_a_search(kinds, regions, deleted, trimmed, path[1..], kind)
  }
}

proof fn trimming_keeps_the_catcher<Action: Owned>(
  kinds: Kinds,
  handlers: [Handler<Action>],
  region: Int,
  deleted: [HandlerId],
  kind: Kind,
) {
  decreases handlers.size

  spec kept = remaining(handlers, region, deleted)
  spec found = catcher_among(kinds.ancestry, kept, kind)
  claim if catcher_among(kinds.ancestry, handlers, kind) is some(at) {
    is_deleted(deleted, region, at)
      or (found is some(moved)
        and identical(kept[moved], handlers[at])
        and moved == renumbered(deleted, region, at))
  } else {
    found is none
  }

  if handlers.size > 0 {
    trimming_keeps_the_catcher(kinds, handlers[..handlers.size - 1], region, deleted, kind)
  }
}

proof fn trimming_keeps_a_handler(
  handlers: [Handler<Int>],
  region: Int,
  deleted: [HandlerId],
  at: Int,
) {
  require 0 <= at < handlers.size, not is_deleted(deleted, region, at)
  decreases handlers.size
  claim remaining(handlers, region, deleted).get(renumbered(deleted, region, at)) == handlers[at]

  if at < handlers.size - 1 {
    trimming_keeps_a_handler(handlers[..handlers.size - 1], region, deleted, at)
  }
}

pub proof fn trimming_keeps_a_place(
  kinds: Kinds,
  regions: [Region<Int>],
  deleted: [HandlerId],
  trimmed: [Region<Int>],
  place: Place,
  moved: Place,
) {
  require is_trimmed(regions, deleted, trimmed),
    is_place_of(regions, place),
    is_same_place(deleted, place, moved)
  claim if is_acceptable(kinds, regions) { is_acceptable(kinds, trimmed) }
  claim is_place_of(trimmed, moved) and can_signal(trimmed, moved) == can_signal(regions, place)
  claim open_at(trimmed, moved) == open_at(regions, place)

  if place is :handler(id) {
    trimming_keeps_a_handler(regions[id.region].handlers, id.region, deleted, id.handler)
  }

  prove every index in 0..regions.size {
    is_open(trimmed, moved, index) == is_open(regions, place, index)
  }

  same_members_sorted(
    open_at(trimmed, moved),
    open_at(regions, place),
    (a, b) => is_nearer(regions, a, b),
  )
}

proof fn trimming_keeps_the_cleanups(
  regions: [Region<Int>],
  deleted: [HandlerId],
  trimmed: [Region<Int>],
  left: [Int],
  before: [Call<Int>],
  after: [Call<Int>],
) {
  require is_trimmed(regions, deleted, trimmed)
  claim if are_cleanups_of(before, regions, left) and are_cleanups_of(after, trimmed, left) {
    before == after
  }

  filter_same(left, index => has_cleanup(regions, index), index => has_cleanup(trimmed, index))
}

pub proof fn trimming_keeps_a_move(
  regions: [Region<Int>],
  deleted: [HandlerId],
  trimmed: [Region<Int>],
  place: Place,
  moved: Place,
  target: Target,
  before: [Call<Int>],
  after: [Call<Int>],
) {
  require is_trimmed(regions, deleted, trimmed),
    is_place_of(regions, place),
    is_place_of(trimmed, moved)
  require open_at(trimmed, moved) == open_at(regions, place)
  require are_cleanups_of(before, regions, left_by_move(regions, place, target))
  require are_cleanups_of(after, trimmed, left_by_move(trimmed, moved, target))
  claim before == after

  filter_same(
    open_at(regions, place),
    index => not covers_target(regions, index, target),
    index => not covers_target(trimmed, index, target),
  )
  trimming_keeps_the_cleanups(
    regions,
    deleted,
    trimmed,
    left_by_move(regions, place, target),
    before,
    after,
  )
}

// A route only changes if the handler that it ends at is deleted.
pub proof fn trimming_keeps_a_route(
  kinds: Kinds,
  regions: [Region<Int>],
  deleted: [HandlerId],
  trimmed: [Region<Int>],
  place: Place,
  moved: Place,
  kind: Kind,
  before: Route<Int>,
  after: Route<Int>,
) {
  require is_trimmed(regions, deleted, trimmed),
    is_place_of(regions, place),
    is_place_of(trimmed, moved)
  require is_same_place(deleted, place, moved), open_at(trimmed, moved) == open_at(regions, place)
  require is_route_of(before, kinds.ancestry, regions, place, kind)
  require is_route_of(after, kinds.ancestry, trimmed, moved, kind)
  require every id in deleted { before.handler?.place != Place.handler(id) }
  claim is_same_route(deleted, before, after)

  path = open_at(regions, place)
  prove every index in 0..regions.size {
    if catcher_from(kinds.ancestry, regions, place, kind, index) is none {
      catcher_from(kinds.ancestry, trimmed, moved, kind, index) is none
    }
  }

  found = catch_depth_from(kinds.ancestry, regions, place, kind)
  if found is some(depth) {
    trimming_keeps_the_catcher(kinds, regions[path[depth]].handlers, path[depth], deleted, kind)
    prove catcher_from(kinds.ancestry, trimmed, moved, kind, path[depth]) is not none
  }

  trimming_keeps_the_cleanups(
    regions,
    deleted,
    trimmed,
    path[..found else path.size],
    before.cleanups,
    after.cleanups,
  )
}
