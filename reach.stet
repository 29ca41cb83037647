// Finds the handlers that no signal can reach, by working out which kinds get to each region, from
// the inside out. A set of kinds is kept as ranges of their numbers.

import ./kinds { Kinds, any_kind }
import ./nesting { Nesting, nest }
import ./numbering { Numbering, Range }
import ./outward { catcher, is_acceptable, is_caught_inside, is_handler_of, is_reachable }
import ./range_map { RangeMap, RangeSet, union }
import ./regions { Handler, HandlerId, Refusal, Region }

// Why a handler is never reached: its region has no positions, or the given handler of the same
// region catches its kind first, or regions inside it catch its kind at every position, and from
// every handler and cleanup that can fail. If several apply, it's the first of those. They speak of
// its own kind. The kinds below that are caught first too, but perhaps by other handlers.
pub type Reason = empty_region | earlier_handler(Size) | inner_regions

pub data Unreachable { id: HandlerId, reason: Reason }

Unreachable is Shown {
  fn text(self) -> Text {
    why = match @reason {
      :empty_region => "its region is empty"
      :earlier_handler(earlier) => "handler {earlier} catches its kind first"
      :inner_regions => "inner regions catch its kind at every position"
    }

    "handler {@id.handler} of region {@id.region} is never reached, as {why}"
  }
}

// Whether a report's reason is true of its handler, and no reason that goes before it is.
pub spec fn Unreachable.is_true_of<Action: Owned>(
  self,
  kinds: Kinds,
  regions: [Region<Action>],
) -> Bool {
  if not is_handler_of(regions, @id) { return false }
  region = regions[@id.region]
  kind = region.handlers[@id.handler].kind
  match @reason {
    :empty_region => region.start == region.end
    :earlier_handler(earlier) => region.start < region.end
      and earlier < @id.handler
      and catcher(kinds, region, kind) == earlier
    :inner_regions => region.start < region.end
      and catcher(kinds, region, kind) == @id.handler
      and every position in region.start..region.end {
        is_caught_inside(kinds, regions, @id.region, position, kind)
      }
  }
}

pub fn find_unreachable<Action: Owned>(kinds: Kinds, regions: [Region<Action>]) -> List<Unreachable>
    fails Refusal {
  claim succeeds == is_acceptable(kinds, regions)
  claim if fails Refusal(refusal) {
    refusal.is_true_of(kinds, regions) and refusal.comes_first_in(kinds, regions)
  }

  claim if succeeds { are_exact_up_to(kinds, regions, result, regions.size, 0) }
  claim if succeeds {
    are_in_given_order(result) and every report in result { report.is_true_of(kinds, regions) }
  }

  nesting = nest(kinds, regions)
  numbering = Numbering.new(kinds.ancestry)
  hidden = find_hidden(numbering, regions, nesting)
  var found = List<Unreachable>()
  for index, region in regions {
    // The last handler comes before no other, and most regions have just the one.
    catchers = first_catchers(numbering, region.handlers[..max(region.handlers.size - 1, 0)])
    for at, handler in region.handlers {
      invariant are_exact_up_to(kinds, regions, found, index, at)
      invariant are_in_given_order(found) and every report in found {
        report.is_true_of(kinds, regions) and is_before(report.id, index, at)
      }

      id = HandlerId { region: index, handler: at }
      if region.start == region.end {
        found.push(Unreachable { id, reason: :empty_region })
      } else if hidden.has(id) {
        first = catchers.get(numbering.number(handler.kind)) else at
        reason: Reason = if first < at { :earlier_handler(first) } else { :inner_regions }
        found.push(Unreachable { id, reason })
      }
    }
  }

  found
}

// Maps each kind's number to the position of the first handler that catches it.
fn first_catchers<Action: Owned>(
  numbering: Numbering,
  handlers: [Handler<Action>],
) -> RangeMap<Size> {
  var catchers = RangeMap<Size>.new()
  for at, handler in reverse handlers {
    for range in caught_ranges(numbering, handler) { catchers.put(range, at) }
  }

  catchers
}

// Finds the unreachable handlers of the regions that aren't empty. It goes through the spans
// backward, so when it gets to one, it knows which kinds escape from those inside it.
fn find_hidden<Action: Owned>(
  numbering: Numbering,
  regions: [Region<Action>],
  nesting: Nesting,
) -> Set<HandlerId> {
  // Every kind gets to a span that's innermost at some position. For the others, `waiting` has the
  // kinds that have escaped from their children so far.
  var gets_all = List.filled(nesting.spans.size, false), waiting = Map<Size, RangeSet>()
  for piece in nesting.pieces() { gets_all[piece.span] = true }

  var hidden = Set<HandlerId>()
  for at, span in reverse nesting.spans {
    nesting.prefetch(regions, at, direction: -1)
    var signals = waiting.swap_remove(at) else RangeSet.new()
    if gets_all[at] { signals.put(numbering.range(any_kind), ()) }
    can_fail = try_handlers(numbering, regions, span.region, edit signals, edit hidden)
    parent = nesting.parents[at] else continue
    if can_fail {
      gets_all[parent] = true
    } else if not gets_all[parent] {
      waiting[parent] = union(signals, waiting.swap_remove(parent) else RangeSet.new())
    }
  }

  hidden
}

// Takes the kinds that a region catches out of those that get to it, and notes each handler that
// gets none. Returns whether the region has a marked cleanup, or a marked handler that gets some.
fn try_handlers<Action: Owned>(
  numbering: Numbering,
  regions: [Region<Action>],
  index: Size,
  edit signals: RangeSet,
  edit hidden: Set<HandlerId>,
) -> Bool {
  region = regions[index]
  var can_fail = region.cleanup is not none and region.cleanup_may_fail
  for at, handler in region.handlers {
    var is_reached = false
    for range in caught_ranges(numbering, handler) {
      if signals.remove(range) { is_reached = true }
    }

    if not is_reached {
      hidden.add(HandlerId { region: index, handler: at })
    } else if handler.may_fail {
      can_fail = true
    }
  }

  can_fail
}

// The numbers of the kinds that a handler catches.
fn caught_ranges<Action: Owned>(numbering: Numbering, handler: Handler<Action>) -> List<Range> {
  numbering.range(handler.kind).without(handler.leaves_out.map(out => numbering.range(out)))
}

spec fn is_before(id: HandlerId, region: Int, handler: Int) -> Bool {
  id.region < region or (id.region == region and id.handler < handler)
}

// The reports go by region and then by handler, so none is repeated.
pub spec fn are_in_given_order(reports: [Unreachable]) -> Bool {
  every j in 0..reports.size {
    every i in 0..j {
      is_before(reports[i].id, reports[j].id.region, reports[j].id.handler)
    }
  }
}

// The reports name just the unreachable ones of the handlers that come before a given one.
pub spec fn are_exact_up_to<Action: Owned>(
  kinds: Kinds,
  regions: [Region<Action>],
  reports: [Unreachable],
  region: Int,
  handler: Int,
) -> Bool {
  every id: HandlerId {
    reports.any(report => report.id == id)
      == (is_handler_of(regions, id)
        and is_before(id, region, handler)
        and not is_reachable(kinds, regions, id))
  }
}
