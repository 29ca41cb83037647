// The right answers to a run's questions, by searching the original regions. None of this is
// compiled, and it shares no logic with the code that it judges.

import ./kinds { Ancestry, Kind, Kinds }
import ./outward {
  around, catcher_among, covers, encloses, is_acceptable, is_handler_of, is_nearer,
}
import ./places { Call, Place, Route, RunError, Target }
import ./regions { Region }

pub spec fn has_cleanup<Action: Owned>(regions: [Region<Action>], index: Int) -> Bool {
  0 <= index < regions.size and regions[index].cleanup is not none
}

pub spec fn is_place_of<Action: Owned>(regions: [Region<Action>], place: Place) -> Bool {
  match place {
    :position(_) => true
    :handler(id) => is_handler_of(regions, id) and regions[id.region].start < regions[id.region].end
    :cleanup(index) => has_cleanup(regions, index) and regions[index].start < regions[index].end
  }
}

pub spec fn can_signal<Action: Owned>(regions: [Region<Action>], place: Place) -> Bool {
  is_place_of(regions, place) and match place {
    :position(_) => true
    :handler(id) => regions[id.region].handlers[id.handler].may_fail
    :cleanup(index) => regions[index].cleanup_may_fail
  }
}

// The first reason to refuse a signal, if there is one.
pub spec fn signal_error<Action: Owned>(
  kinds: Ancestry,
  regions: [Region<Action>],
  place: Place,
  kind: Kind,
) -> RunError? {
  if not is_place_of(regions, place) { return :unknown_place(place) }
  if not can_signal(regions, place) { return :unmarked(place) }
  if kinds.has(kind) { none } else { :unknown_kind(kind) }
}

pub spec fn is_open<Action: Owned>(regions: [Region<Action>], place: Place, index: Int) -> Bool {
  0 <= index < regions.size and match place {
    :position(position) => covers(regions[index], position)
    :handler(id) => index == id.region or encloses(regions, index, id.region)
    :cleanup(region) => encloses(regions, index, region)
  }
}

// The regions that are open at a place: each of them once, the nearest first.
pub spec fn open_at<Action: Owned>(regions: [Region<Action>], place: Place) -> [Int] {
  require is_place_of(regions, place)
  claim every index in result { is_open(regions, place, index) }
  claim every index in 0..regions.size {
    if is_open(regions, place, index) { result.has(index) }
  }

  claim result.strictly_sorted((a, b) => is_nearer(regions, a, b))

  position = match place {
    :position(given) => given
    :handler(id) => regions[id.region].start
    :cleanup(region) => regions[region].start
  }

  around(regions, regions.size, position).filter(index => is_open(regions, place, index))
}

// Whether the calls are the cleanups of the regions being left, in their order.
pub spec fn are_cleanups_of<Action: Owned>(
  calls: [Call<Action>],
  regions: [Region<Action>],
  left: [Int],
) -> Bool {
  due = left.filter(index => has_cleanup(regions, index))
  calls.size == due.size and every at, call in calls {
    call.place is :cleanup(region)
      and region == due[at]
      and region < regions.size
      and identical(regions[region].cleanup, some(call.action))
  }
}

// Like `catcher`, for a signal from a place. One from a handler skips that handler's region.
pub spec fn catcher_from<Action: Owned>(
  kinds: Ancestry,
  regions: [Region<Action>],
  place: Place,
  kind: Kind,
  index: Int,
) -> Int? {
  if place is :handler(id) and id.region == index { return none }
  catcher_among(kinds, (try regions.get(index)).handlers, kind)
}

// Like `catch_depth`, for a signal from a place, whose path is the regions that are open there.
pub spec fn catch_depth_from<Action: Owned>(
  kinds: Ancestry,
  regions: [Region<Action>],
  place: Place,
  kind: Kind,
) -> Int? {
  require is_place_of(regions, place)

  open_at(regions, place)
    .find_where(index => catcher_from(kinds, regions, place, kind, index) is not none)
}

// Whether a route leaves the open regions up to the first that catches the signal, and ends there.
pub spec fn is_route_of<Action: Owned>(
  route: Route<Action>,
  kinds: Ancestry,
  regions: [Region<Action>],
  place: Place,
  kind: Kind,
) -> Bool {
  require is_place_of(regions, place)

  path = open_at(regions, place)
  depth = catch_depth_from(kinds, regions, place, kind)
    else return are_cleanups_of(route.cleanups, regions, path) and route.handler is none

  are_cleanups_of(route.cleanups, regions, path[..depth])
    and route.handler is some(call)
    and call.place is :handler(id)
    and id.region == path[depth]
    and catcher_from(kinds, regions, place, kind, id.region) == id.handler
    and identical(call.action, regions[id.region].handlers[id.handler].action)
}

pub spec fn covers_target<Action: Owned>(
  regions: [Region<Action>],
  index: Int,
  target: Target,
) -> Bool {
  0 <= index < regions.size and target is :position(position) and covers(regions[index], position)
}

pub spec fn left_by_move<Action: Owned>(
  regions: [Region<Action>],
  place: Place,
  target: Target,
) -> [Int] {
  require is_place_of(regions, place)

  open_at(regions, place).filter(index => not covers_target(regions, index, target))
}

pub proof fn open_regions_nest(kinds: Kinds, regions: [Region<Int>], place: Place, inner: Int) {
  require is_acceptable(kinds, regions), is_place_of(regions, place), is_open(regions, place, inner)
  claim regions[inner].start < regions[inner].end
  claim every outer in 0..regions.size {
    encloses(regions, outer, inner)
      == (is_open(regions, place, outer) and is_nearer(regions, inner, outer))
  }
}

pub proof fn a_position_opens_its_regions(regions: [Region<Int>], place: Place) {
  claim if place is :position(position) {
    open_at(regions, place) == around(regions, regions.size, position)
  }
}
