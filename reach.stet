// Finds the handlers that no signal can reach, by working out which kinds get to each region, from
// the inside out. A set of kinds is kept as ranges of their numbers.

import ./arrivals { arrivals_come_from_children, escapes_a_child, has_own_position }
import ./kinds { Kind, Kinds, any_kind, all_descend_from_any_kind }
import ./nesting { Nesting, are_spans_of, nest }
import ./numbering { Numbering, Range, is_in_any }
import ./outward {
  catcher, catcher_among, catches, is_acceptable, is_handler_of, is_sound, is_sound_handler,
}
import ./range_map { RangeMap, RangeSet, union }
import ./reachability { arrives, can_send, is_caught_inside, is_reachable, reachable_by_an_arrival }
import ./regions { Handler, HandlerId, Refusal, Region }

// Why a handler is never reached: its region has no positions, or the given handler of the same
// region catches its kind first, or regions inside it catch its kind at every position, and from
// every handler and cleanup that can fail. If several apply, it's the first of those. They speak of
// its own kind. The kinds below that are caught first too, but perhaps by other handlers.
pub type Reason = empty_region | earlier_handler(Size) | inner_regions

pub data Unreachable { id: HandlerId, reason: Reason }

Unreachable is Shown {
  fn text(self) -> Text {
    why = match @reason {
      :empty_region => "its region is empty"
      :earlier_handler(earlier) => "handler {earlier} catches its kind first"
      :inner_regions => "inner regions catch its kind at every position"
    }

    "handler {@id.handler} of region {@id.region} is never reached, as {why}"
  }
}

// Whether a report's reason is true of its handler, and no reason that goes before it is.
pub spec fn Unreachable.is_true_of<Action: Owned>(
  self,
  kinds: Kinds,
  regions: [Region<Action>],
) -> Bool {
  if not is_handler_of(regions, @id) { return false }
  region = regions[@id.region]
  kind = region.handlers[@id.handler].kind
  match @reason {
    :empty_region => region.start == region.end
    :earlier_handler(earlier) => region.start < region.end
      and earlier < @id.handler
      and catcher(kinds, region, kind) == earlier
    :inner_regions => region.start < region.end
      and catcher(kinds, region, kind) == @id.handler
      and every position in region.start..region.end {
        is_caught_inside(kinds, regions, @id.region, position, kind)
      }
  }
}

pub fn find_unreachable<Action: Owned>(kinds: Kinds, regions: [Region<Action>]) -> List<Unreachable>
    fails Refusal {
  claim succeeds == is_acceptable(kinds, regions)
  claim if fails Refusal(refusal) {
    refusal.is_true_of(kinds, regions) and refusal.comes_first_in(kinds, regions)
  }

  claim if succeeds { are_exact_up_to(kinds, regions, result, regions.size, 0) }
  claim if succeeds {
    are_in_given_order(result) and every report in result { report.is_true_of(kinds, regions) }
  }

  nesting = nest(kinds, regions)
  numbering = Numbering.new(kinds.ancestry)
  unreached = unreachable_in_spans(kinds, numbering, regions, nesting)
  var found = List<Unreachable>()
  for index, region in regions {
    // The last handler comes before no other, and most regions have just the one.
    catchers = first_catchers(kinds, numbering, region.handlers[..max(region.handlers.size - 1, 0)])
    for at, handler in region.handlers {
      invariant are_exact_up_to(kinds, regions, found, index, at)
      invariant are_in_given_order(found) and every report in found {
        report.is_true_of(kinds, regions) and is_before(report.id, index, at)
      }

      id = HandlerId { region: index, handler: at }
      if region.start == region.end {
        found.push(Unreachable { id, reason: :empty_region })
      } else if unreached.has(id) {
        first = catchers.get(numbering.number(handler.kind)) else at
        reason: Reason = if first < at { :earlier_handler(first) } else { :inner_regions }
        prove catches(kinds.ancestry, handler, handler.kind)
        prove catcher(kinds, region, handler.kind) == min(first, at)

        // Saying this of the new report alone saves the prover a long search.
        prove Unreachable { id, reason }.is_true_of(kinds, regions)
        found.push(Unreachable { id, reason })
      }
    }
  }

  found
}

// Maps each kind's number to the position of the first handler that catches it.
fn first_catchers<Action: Owned>(
  kinds: Kinds,
  numbering: Numbering,
  handlers: [Handler<Action>],
) -> RangeMap<Size> {
  proved require identical(numbering.kinds, kinds.ancestry)
  proved require every handler in handlers { is_sound_handler(kinds, handler) }
  claim are_first_catchers(numbering, handlers, 0, result)

  var catchers = RangeMap<Size>.new()
  for at, handler in reverse handlers {
    invariant are_first_catchers(numbering, handlers, at, catchers)

    spec before = catchers
    ranges = caught_ranges(kinds, numbering, handler)
    for done, range in ranges {
      invariant every number: Int {
        every first: Size {
          catchers.gives(number, first)
            == if is_in_any(ranges[..done], number) {
              first == at
            } else {
              before.gives(number, first)
            }
        }
      }

      catchers.put(range, at)
    }
  }

  catchers
}

// Finds the unreachable handlers of the regions that have spans, which leaves out the empty ones.
// It goes through the spans backward, so when it gets to one, it knows which kinds escape from
// those inside it.
fn unreachable_in_spans<Action: Owned>(
  kinds: Kinds,
  numbering: Numbering,
  regions: [Region<Action>],
  nesting: Nesting,
) -> Set<HandlerId> {
  proved require identical(numbering.kinds, kinds.ancestry)
  proved require is_acceptable(kinds, regions) and are_spans_of(nesting.spans, regions)
  claim every id: HandlerId {
    result.has(id)
      == (is_unreachable(kinds, regions, id) and regions[id.region].start < regions[id.region].end)
  }

  // Every kind gets to a span that's innermost at some position. For the others, `waiting` has the
  // kinds that have escaped from their children so far.
  var gets_all = nesting.innermost_spans(), waiting = Map<Size, RangeSet>()
  var unreached = Set<HandlerId>()
  for at, span in reverse nesting.spans {
    invariant gets_all.size == nesting.spans.size
    invariant every outer in 0..at {
      every kind: Kind {
        if kinds.has(kind) {
          (gets_all[outer]
              or (waiting.get(outer) is some(set) and set.has(numbering.number_of(kind))))
            == (has_own_position(nesting, outer)
              or escapes_a_child(kinds, regions, nesting, outer, at, kind))
        }
      }
    }

    invariant every id: HandlerId {
      unreached.has(id)
        == (is_unreachable(kinds, regions, id)
          and any i in at..nesting.spans.size { nesting.spans[i].region == id.region })
    }

    nesting.prefetch(regions, at, direction: -1)
    var signals = waiting.swap_remove(at) else RangeSet.new()
    if gets_all[at] { signals.put(numbering.range(any_kind), ()) }
    prove every kind: Kind {
      if kinds.has(kind) {
        signals.has(numbering.number_of(kind)) == arrives(kinds, regions, span.region, kind)
      }
    } by {
      all_descend_from_any_kind(kinds.ancestry, kind)
      arrivals_come_from_children(kinds, regions, nesting, at, kind)
    }

    can_fail = try_handlers(kinds, numbering, regions, span.region, edit signals, edit unreached)
    parent = nesting.parents[at] else continue
    if can_fail {
      gets_all[parent] = true
    } else if not gets_all[parent] {
      waiting[parent] = union(signals, waiting.swap_remove(parent) else RangeSet.new())
    }
  }

  unreached
}

// Takes the kinds that a region catches out of those that get to it, and notes each handler that
// gets none. Returns whether the region has a marked cleanup, or a marked handler that gets some.
fn try_handlers<Action: Owned>(
  kinds: Kinds,
  numbering: Numbering,
  regions: [Region<Action>],
  index: Size,
  edit signals: RangeSet,
  edit unreached: Set<HandlerId>,
) -> Bool {
  proved require identical(numbering.kinds, kinds.ancestry)
  proved require index < regions.size and is_sound(kinds, regions[index])
  proved require every kind: Kind {
    if kinds.has(kind) {
      signals.has(numbering.number_of(kind)) == arrives(kinds, regions, index, kind)
    }
  }

  claim result == can_send(kinds, regions, index)
  claim every kind: Kind {
    if kinds.has(kind) {
      signals.has(numbering.number_of(kind))
        == (arrives(kinds, regions, index, kind) and catcher(kinds, regions[index], kind) is none)
    }
  }

  claim every id: HandlerId {
    unreached.has(id)
      == ((old unreached).has(id) or (id.region == index and is_unreachable(kinds, regions, id)))
  }

  region = regions[index]
  var can_fail = region.cleanup is not none and region.cleanup_may_fail
  for at, handler in region.handlers {
    invariant every kind: Kind {
      if kinds.has(kind) {
        signals.has(numbering.number_of(kind))
          == (arrives(kinds, regions, index, kind)
            and every i in 0..at { not catches(kinds.ancestry, region.handlers[i], kind) })
      }
    }

    invariant every id: HandlerId {
      unreached.has(id)
        == ((old unreached).has(id)
          or (id.region == index and id.handler < at and is_unreachable(kinds, regions, id)))
    }

    invariant can_fail
      == ((region.cleanup is not none and region.cleanup_may_fail) or any id: HandlerId {
        id.region == index
          and id.handler < at
          and region.handlers[id.handler].may_fail
          and is_reachable(kinds, regions, id)
      })

    id = HandlerId { region: index, handler: at }
    is_reached = take_caught(kinds, numbering, handler, edit signals)
    prove is_reached == is_reachable(kinds, regions, id) by {
      reachable_by_an_arrival(kinds, regions, id)
    }

    if not is_reached { unreached.add(id) } else if handler.may_fail { can_fail = true }
  }

  can_fail
}

// Takes the kinds that a handler catches out of a set, and returns whether it had any of them.
fn take_caught<Action: Owned>(
  kinds: Kinds,
  numbering: Numbering,
  handler: Handler<Action>,
  edit signals: RangeSet,
) -> Bool {
  proved require identical(numbering.kinds, kinds.ancestry) and is_sound_handler(kinds, handler)
  claim result == any kind: Kind {
    catches(kinds.ancestry, handler, kind) and (old signals).has(numbering.number_of(kind))
  }

  claim every kind: Kind {
    if kinds.has(kind) {
      signals.has(numbering.number_of(kind))
        == ((old signals).has(numbering.number_of(kind))
          and not catches(kinds.ancestry, handler, kind))
    }
  }

  ranges = caught_ranges(kinds, numbering, handler)
  var had_any = false
  for done, range in ranges {
    invariant had_any == any number: Int {
      is_in_any(ranges[..done], number) and (old signals).has(number)
    }

    invariant every number: Int {
      signals.has(number) == ((old signals).has(number) and not is_in_any(ranges[..done], number))
    }

    if signals.remove(range) { had_any = true }
  }

  had_any
}

// The numbers of the kinds that a handler catches.
fn caught_ranges<Action: Owned>(
  kinds: Kinds,
  numbering: Numbering,
  handler: Handler<Action>,
) -> List<Range> {
  proved require identical(numbering.kinds, kinds.ancestry) and is_sound_handler(kinds, handler)
  claim every range in result { range.start < range.end <= kinds.ancestry.size() }
  claim every number: Int {
    if is_in_any(result, number) { numbering.is_used(number) }
  }

  claim every kind: Kind {
    if kinds.has(kind) {
      is_in_any(result, numbering.number_of(kind)) == catches(kinds.ancestry, handler, kind)
    }
  }

  numbering.range(handler.kind).without(handler.leaves_out.map(out => numbering.range(out)))
}

// The claims above are written in terms of these definitions, which are never compiled.

// Every handler of an empty region is unreachable.
spec fn is_unreachable<Action: Owned>(
  kinds: Kinds,
  regions: [Region<Action>],
  id: HandlerId,
) -> Bool {
  is_handler_of(regions, id) and not is_reachable(kinds, regions, id)
}

// Whether each kind's number leads to the first handler that catches it, from a given one on.
spec fn are_first_catchers<Action: Owned>(
  numbering: Numbering,
  handlers: [Handler<Action>],
  from: Int,
  catchers: RangeMap<Size>,
) -> Bool {
  require 0 <= from <= handlers.size

  every kind: Kind {
    every at: Size {
      if numbering.kinds.has(kind) {
        catchers.gives(numbering.number_of(kind), at)
          == (catcher_among(numbering.kinds, handlers[from..], kind) == at - from)
      }
    }
  }
}

spec fn is_before(id: HandlerId, region: Int, handler: Int) -> Bool {
  id.region < region or (id.region == region and id.handler < handler)
}

// The reports go by region and then by handler, so none is repeated.
pub spec fn are_in_given_order(reports: [Unreachable]) -> Bool {
  every j in 0..reports.size {
    every i in 0..j {
      is_before(reports[i].id, reports[j].id.region, reports[j].id.handler)
    }
  }
}

// The reports name just the unreachable ones of the handlers that come before a given one.
pub spec fn are_exact_up_to<Action: Owned>(
  kinds: Kinds,
  regions: [Region<Action>],
  reports: [Unreachable],
  region: Int,
  handler: Int,
) -> Bool {
  every id: HandlerId {
    reports.any(report => report.id == id)
      == (is_unreachable(kinds, regions, id) and is_before(id, region, handler))
  }
}
