// Finds the handlers that no signal can reach.
//
// Whatever catches a kind also catches the kinds below it. So if any signal reaches a handler, then
// one of the handler's own kind does, and that's the only kind that has to be tried.

import ./kinds { Kind, Kinds, descent_is_transitive }
import ./nesting { Span, are_spans_of, is_in_order, is_nested, nest, opens_before }
import ./outward {
  catcher, covers, is_acceptable, is_caught_inside, is_handler_of, is_nearer, is_reachable, reaches,
}
import ./regions { HandlerId, Refusal, Region }

// Why a handler is never reached: its region has no positions, or the given handler of the same
// region catches its kind first, or regions inside it catch its kind at every position. If several
// apply, it's the first of those.
pub type Reason = empty_region | earlier_handler(Size) | inner_regions

pub data Unreachable { id: HandlerId, reason: Reason }

Unreachable is Shown {
  fn text(self) -> Text {
    why = match @reason {
      :empty_region => "its region is empty"
      :earlier_handler(earlier) => "handler {earlier} catches its kind first"
      :inner_regions => "inner regions catch its kind at every position"
    }

    "handler {@id.handler} of region {@id.region} is never reached, as {why}"
  }
}

// Whether a report's reason is true of its handler, and no reason that goes before it is.
pub spec fn Unreachable.is_true_of<Action: Owned>(
  self,
  kinds: Kinds,
  regions: [Region<Action>],
) -> Bool {
  if not is_handler_of(regions, @id) { return false }
  region = regions[@id.region]
  kind = region.handlers[@id.handler].kind
  match @reason {
    :empty_region => region.start == region.end
    :earlier_handler(earlier) => region.start < region.end
      and earlier < @id.handler
      and catcher(kinds, region, kind) == earlier
    :inner_regions => region.start < region.end
      and catcher(kinds, region, kind) == @id.handler
      and every position in region.start..region.end {
        is_caught_inside(kinds, regions, @id.region, position, kind)
      }
  }
}

pub fn find_unreachable<Action: Owned>(kinds: Kinds, regions: [Region<Action>]) -> List<Unreachable>
    fails Refusal {
  claim succeeds == is_acceptable(kinds, regions)
  claim if fails Refusal(refusal) {
    refusal.is_true_of(kinds, regions) and refusal.comes_first_in(kinds, regions)
  }

  claim if succeeds { are_exact_up_to(kinds, regions, result, regions.size, 0) }
  claim if succeeds {
    are_in_given_order(result) and every report in result { report.is_true_of(kinds, regions) }
  }

  nesting = nest(kinds, regions)
  var found = List<Unreachable>()
  for index, region in regions {
    for handler, first in region.first_catchers(kinds) {
      invariant are_exact_up_to(kinds, regions, found, index, handler)
      invariant are_in_given_order(found) and every report in found {
        report.is_true_of(kinds, regions) and is_before(report.id, index, handler)
      }

      id = HandlerId { region: index, handler }
      if why_unreachable(kinds, regions, nesting.spans, id, first) is some(reason) {
        found.push(Unreachable { id, reason })
      }
    }
  }

  found
}

fn why_unreachable<Action: Owned>(
  kinds: Kinds,
  regions: [Region<Action>],
  spans: [Span],
  id: HandlerId,
  first_catcher: Size,
) -> Reason? {
  proved require is_handler_of(regions, id) and is_acceptable(kinds, regions)
  proved require catcher(kinds, regions[id.region], regions[id.region].handlers[id.handler].kind)
    == first_catcher
  proved require are_spans_of(spans, regions)
    and is_in_order(spans)
    and is_nested(spans, spans.size)
  claim (result is none) == is_reachable(kinds, regions, id)
  claim if result is some(reason) { Unreachable { id, reason }.is_true_of(kinds, regions) }

  region = regions[id.region]
  kind = region.handlers[id.handler].kind
  prove every position: Int {
    every signal: Kind {
      if reaches(kinds, regions, position, signal, id) {
        reaches(kinds, regions, position, kind, id)
      }
    }
  } by {
    own_kind_reaches(kinds, regions, position, signal, id)
  }

  if region.start == region.end { return :empty_region }
  if first_catcher < id.handler { return :earlier_handler(first_catcher) }

  span = Span { start: region.start, end: region.end, region: id.region }
  if first_uncaught(kinds, regions, spans, span, kind) < span.end { none } else { :inner_regions }
}

// Returns the first position in a span where no region inside it catches the kind, or else its end.
fn first_uncaught<Action: Owned>(
  kinds: Kinds,
  regions: [Region<Action>],
  spans: [Span],
  outer: Span,
  kind: Kind,
) -> Int {
  proved require are_spans_of(spans, regions)
    and is_in_order(spans)
    and is_nested(spans, spans.size)
  proved require spans.has(outer)
  claim result >= outer.start
  claim every earlier in outer.start..result {
    is_caught_inside(kinds, regions, outer.region, earlier, kind)
  }

  claim if result < outer.end {
    not is_caught_inside(kinds, regions, outer.region, result, kind)
  }

  var position = outer.start, next = spans.partition_point(span => not opens_before(outer, span))
  while position < outer.end and next < spans.size and spans[next].start <= position {
    // Inner regions catch the kind everywhere before the position.
    invariant every earlier in outer.start..position {
      is_caught_inside(kinds, regions, outer.region, earlier, kind)
    }

    invariant every i in next..spans.size {
      opens_before(outer, spans[i]) and position <= spans[i].start
    }

    invariant every i in 0..next {
      if opens_before(outer, spans[i]) and position < spans[i].end {
        catcher(kinds, regions[spans[i].region], kind) is none
      }
    }

    decreases spans.size - next

    inner = spans[next]
    next += 1
    if regions[inner.region].first_catcher(kinds, kind) is not none {
      // Skipping what's inside it means that no span is visited twice for the same kind, however
      // many handlers for that kind are around it.
      position = inner.end
      next += spans[next..].partition_point(span => span.start < inner.end)
    }
  }

  position
}

spec fn is_before(id: HandlerId, region: Int, handler: Int) -> Bool {
  id.region < region or (id.region == region and id.handler < handler)
}

// The reports go by region and then by handler, so none is repeated.
pub spec fn are_in_given_order(reports: [Unreachable]) -> Bool {
  every j in 0..reports.size {
    every i in 0..j {
      is_before(reports[i].id, reports[j].id.region, reports[j].id.handler)
    }
  }
}

// The reports name just the unreachable ones of the handlers that come before a given one.
pub spec fn are_exact_up_to<Action: Owned>(
  kinds: Kinds,
  regions: [Region<Action>],
  reports: [Unreachable],
  region: Int,
  handler: Int,
) -> Bool {
  every id: HandlerId {
    reports.any(report => report.id == id)
      == (is_handler_of(regions, id)
        and is_before(id, region, handler)
        and not is_reachable(kinds, regions, id))
  }
}

proof fn own_kind_reaches<Action: Owned>(
  kinds: Kinds,
  regions: [Region<Action>],
  position: Int,
  signal: Kind,
  id: HandlerId,
) {
  require reaches(kinds, regions, position, signal, id)

  spec kind = regions[id.region].handlers[id.handler].kind
  claim reaches(kinds, regions, position, kind, id)

  prove every wider: Kind {
    if kinds.descends(kind, wider) { kinds.descends(signal, wider) }
  } by {
    descent_is_transitive(kinds.ancestry, signal, kind, wider)
  }
}
