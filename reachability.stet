// What it means for a handler to be reachable. None of this is compiled, and it shares no logic
// with reach.stet, which it judges.
//
// Three definitions follow one signal, and don't ask whether it could ever be sent:
//   reaches       A signal from a position ends at this handler.
//   reaches_from  A signal from a region's handler or cleanup does. Both start just outside that
//                 region, so it doesn't matter which it is.
//   ends_at       A signal from a Place does. It's whichever of those two fits the place.
//
// Three say where signals come from:
//   can_signal    The table takes a signal from this place, as it's a position or is marked. This
//                 one is in questions.stet.
//   is_source     The place can signal, and a run can get there: if it's a handler, it's reachable.
//   can_send      One of this region's handlers, or its cleanup, is a source. It's only asked of
//                 regions that aren't empty, and doesn't check that itself.
//
// And two are about all the signals that those send:
//   is_reachable  One of them, of some kind, ends at this handler.
//   arrives       One of this kind gets as far as this region, whether or not it's caught there.

import ./kinds { Kind, Kinds }
import ./outward { catcher, covers, encloses, is_acceptable, is_handler_of, is_nearer }
import ./places { Place, Route }
import ./questions {
  can_signal, catch_depth_from, catcher_from, has_cleanup, is_open, is_place_of, is_route_of,
  open_at, open_regions_nest,
}
import ./regions { HandlerId, Region }

// Whether a signal is caught on its way out before it gets to a region.
pub spec fn is_caught_inside<Action: Owned>(
  kinds: Kinds,
  regions: [Region<Action>],
  region: Int,
  position: Int,
  kind: Kind,
) -> Bool {
  any inner in 0..regions.size {
    covers(regions[inner], position)
      and is_nearer(regions, inner, region)
      and catcher(kinds, regions[inner], kind) is not none
  }
}

// Whether the search for a signal from a position ends at this handler.
pub spec fn reaches<Action: Owned>(
  kinds: Kinds,
  regions: [Region<Action>],
  position: Int,
  kind: Kind,
  id: HandlerId,
) -> Bool {
  is_handler_of(regions, id)
    and covers(regions[id.region], position)
    and catcher(kinds, regions[id.region], kind) == id.handler
    and not is_caught_inside(kinds, regions, id.region, position, kind)
}

// Whether a signal that has just left one region is caught before it gets to another.
pub spec fn is_caught_between<Action: Owned>(
  kinds: Kinds,
  regions: [Region<Action>],
  inner: Int,
  outer: Int,
  kind: Kind,
) -> Bool {
  any middle in 0..regions.size {
    encloses(regions, middle, inner)
      and encloses(regions, outer, middle)
      and catcher(kinds, regions[middle], kind) is not none
  }
}

// Whether the search for a signal from a region's handler or cleanup ends at this handler.
pub spec fn reaches_from<Action: Owned>(
  kinds: Kinds,
  regions: [Region<Action>],
  sender: Int,
  kind: Kind,
  id: HandlerId,
) -> Bool {
  is_handler_of(regions, id)
    and encloses(regions, id.region, sender)
    and catcher(kinds, regions[id.region], kind) == id.handler
    and not is_caught_between(kinds, regions, sender, id.region, kind)
}

// Whether the search for a signal from a place ends at this handler.
pub spec fn ends_at<Action: Owned>(
  kinds: Kinds,
  regions: [Region<Action>],
  place: Place,
  kind: Kind,
  id: HandlerId,
) -> Bool {
  match place {
    :position(position) => reaches(kinds, regions, position, kind, id)
    :handler(sender) => reaches_from(kinds, regions, sender.region, kind, id)
    :cleanup(sender) => reaches_from(kinds, regions, sender, kind, id)
  }
}

// Whether a signal can end at this handler, from a position or from a region inside it.
//
// `any sender: Size` only finds numbers of regions, since `encloses` is false for any other. So for
// a real list it's the same as `any sender in 0..regions.size`, but don't write that. Publishing
// proves the lemmas for lists of any length, and there it would count regions whose numbers are too
// large for a Place. reachable_from_a_source would then be false.
pub spec fn is_reachable<Action: Owned>(
  kinds: Kinds,
  regions: [Region<Action>],
  id: HandlerId,
) -> Bool {
  decreases (width(regions, id.region), regions.size - id.region, 0)

  (any position: Int {
    any kind: Kind { reaches(kinds, regions, position, kind, id) }
  })
    or any sender: Size {
      encloses(regions, id.region, sender)
        and can_send(kinds, regions, sender)
        and any kind: Kind { reaches_from(kinds, regions, sender, kind, id) }
    }
}

// Whether a signal can come from a place in some run.
pub spec fn is_source<Action: Owned>(
  kinds: Kinds,
  regions: [Region<Action>],
  place: Place,
) -> Bool {
  can_signal(regions, place) and if place is :handler(id) { is_reachable(kinds, regions, id) }
}

// Whether a region has a marked cleanup, or a marked handler that can itself be reached.
pub spec fn can_send<Action: Owned>(kinds: Kinds, regions: [Region<Action>], index: Int) -> Bool {
  decreases (width(regions, index), regions.size - index, 1)

  region = regions.get(index) else return false
  (region.cleanup is not none and region.cleanup_may_fail) or any id: HandlerId {
    id.region == index
      and is_handler_of(regions, id)
      and region.handlers[id.handler].may_fail
      and is_reachable(kinds, regions, id)
  }
}

// Whether a signal of this kind can get to a region's handlers, from a position or from a handler
// or a cleanup inside it. A sender is a Size to match is_reachable, which says why.
pub spec fn arrives<Action: Owned>(
  kinds: Kinds,
  regions: [Region<Action>],
  index: Int,
  kind: Kind,
) -> Bool {
  region = regions.get(index) else return false
  (any position: Int {
    covers(region, position) and not is_caught_inside(kinds, regions, index, position, kind)
  })
    or any sender: Size {
      encloses(regions, index, sender)
        and can_send(kinds, regions, sender)
        and not is_caught_between(kinds, regions, sender, index, kind)
    }
}

// An inner region is narrower, or else later in the list, which is why the recursion above ends.
spec fn width<Action: Owned>(regions: [Region<Action>], index: Int) -> Int {
  region = regions.get(index) else return 0
  max(0, region.end - region.start)
}

pub proof fn a_route_ends_where_the_search_does(
  kinds: Kinds,
  regions: [Region<Int>],
  place: Place,
  kind: Kind,
  route: Route<Int>,
  id: HandlerId,
) {
  require is_acceptable(kinds, regions), is_place_of(regions, place)
  require is_route_of(route, kinds.ancestry, regions, place, kind)
  claim (route.handler?.place == Place.handler(id)) == ends_at(kinds, regions, place, kind, id)

  path = open_at(regions, place)
  if catch_depth_from(kinds.ancestry, regions, place, kind) is some(depth) {
    open_regions_nest(kinds, regions, place, path[depth])
    prove every inner in 0..regions.size {
      if is_open(regions, place, inner) and is_nearer(regions, inner, path[depth]) {
        catcher_from(kinds.ancestry, regions, place, kind, inner) is none
      }
    }

    prove route.handler is some(call)
      and call.place is :handler(found)
      and ends_at(kinds, regions, place, kind, found)
  }
}

// A handler is reachable just when a signal from some source ends at it.
pub proof fn reachable_from_a_source(kinds: Kinds, regions: [Region<Int>], id: HandlerId) {
  claim is_reachable(kinds, regions, id) == any place: Place {
    is_source(kinds, regions, place) and any kind: Kind { ends_at(kinds, regions, place, kind, id) }
  }

  prove every position: Int {
    every kind: Kind {
      if reaches(kinds, regions, position, kind, id) {
        is_source(kinds, regions, :position(position))
          and ends_at(kinds, regions, :position(position), kind, id)
      }
    }
  }

  prove every sender: Size {
    every kind: Kind {
      if reaches_from(kinds, regions, sender, kind, id)
          and has_cleanup(regions, sender)
          and regions[sender].cleanup_may_fail {
        is_source(kinds, regions, :cleanup(sender))
          and ends_at(kinds, regions, :cleanup(sender), kind, id)
      }
    }
  }

  prove every sender: HandlerId {
    every kind: Kind {
      if reaches_from(kinds, regions, sender.region, kind, id)
          and is_handler_of(regions, sender)
          and regions[sender.region].handlers[sender.handler].may_fail
          and is_reachable(kinds, regions, sender) {
        is_source(kinds, regions, :handler(sender))
          and ends_at(kinds, regions, :handler(sender), kind, id)
      }
    }
  }
}

// That's also just when it's its region's first to catch some kind that arrives there.
pub proof fn reachable_by_an_arrival<Action: Owned>(
  kinds: Kinds,
  regions: [Region<Action>],
  id: HandlerId,
) {
  require is_handler_of(regions, id)
  claim is_reachable(kinds, regions, id) == any kind: Kind {
    arrives(kinds, regions, id.region, kind)
      and catcher(kinds, regions[id.region], kind) == id.handler
  }
}
