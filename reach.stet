// Finds the handlers that no signal can reach.
//
// Whatever catches a kind also catches the kinds below it. So if any signal reaches a handler, then
// one of the handler's own kind does, and that's the only kind that has to be tried.

import ./kinds { Kind, Kinds }
import ./nesting { Span, nest, opens_before }
import ./regions { HandlerId, Refusal, Region }

// Why a handler is never reached: its region has no positions, or the given handler of the same
// region catches its kind first, or regions inside it catch its kind at every position. If several
// apply, it's the first of those.
pub type Reason = empty_region | earlier_handler(Size) | inner_regions

pub data Unreachable { id: HandlerId, reason: Reason }

Unreachable is Shown {
  fn text(self) -> Text {
    why = match @reason {
      :empty_region => "its region is empty"
      :earlier_handler(earlier) => "handler {earlier} catches its kind first"
      :inner_regions => "inner regions catch its kind at every position"
    }

    "handler {@id.handler} of region {@id.region} is never reached, as {why}"
  }
}

pub fn find_unreachable<Action: Owned>(kinds: Kinds, regions: [Region<Action>]) -> List<Unreachable>
    fails Refusal {
  nesting = nest(kinds, regions)
  var found = List<Unreachable>()
  for index, region in regions {
    for handler in 0..region.handlers.size {
      id = HandlerId { region: index, handler }
      if why_unreachable(kinds, regions, nesting.spans, id) is some(reason) {
        found.push(Unreachable { id, reason })
      }
    }
  }

  found
}

fn why_unreachable<Action: Owned>(
  kinds: Kinds,
  regions: [Region<Action>],
  spans: [Span],
  id: HandlerId,
) -> Reason? {
  region = regions[id.region]
  kind = region.handlers[id.handler].kind
  if region.start == region.end { return :empty_region }
  if region.first_catcher(kinds, kind) is some(first) and first < id.handler {
    return :earlier_handler(first)
  }

  span = Span { start: region.start, end: region.end, region: id.region }
  if first_uncaught(kinds, regions, spans, span, kind) < span.end { none } else { :inner_regions }
}

// Returns the first position in a span where no region inside it catches the kind, or else its end.
fn first_uncaught<Action: Owned>(
  kinds: Kinds,
  regions: [Region<Action>],
  spans: [Span],
  outer: Span,
  kind: Kind,
) -> Int {
  var position = outer.start, next = spans.partition_point(span => not opens_before(outer, span))
  while position < outer.end and next < spans.size and spans[next].start <= position {
    inner = spans[next]
    next += 1
    if regions[inner.region].first_catcher(kinds, kind) is not none {
      // Skipping what's inside it means that no span is visited twice for the same kind, however
      // many handlers for that kind are around it.
      position = inner.end
      next += spans[next..].partition_point(span => span.start < inner.end)
    }
  }

  position
}
