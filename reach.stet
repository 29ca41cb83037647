// Finds the handlers that no signal can reach.
//
// Whatever catches a kind also catches the kinds below it. So if any signal reaches a handler, then
// one of the handler's own kind does, and that's the only kind that has to be tried.

import ./coverage { Coverage }
import ./kinds { Kind, Kinds, descent_is_transitive }
import ./nesting { Span, are_spans_of, is_in_order, is_nested, nest }
import ./outward {
  can_send, catcher, covers, encloses, is_acceptable, is_caught_between, is_caught_inside,
  is_handler_of, is_reachable, is_sound, reaches, reaches_from,
}
import ./regions { HandlerId, Refusal, Region }
import ./senders { Senders }

// Why a handler is never reached: its region has no positions, or the given handler of the same
// region catches its kind first, or regions inside it catch its kind at every position, and from
// every handler and cleanup that can fail. If several apply, it's the first of those.
pub type Reason = empty_region | earlier_handler(Size) | inner_regions

pub data Unreachable { id: HandlerId, reason: Reason }

Unreachable is Shown {
  fn text(self) -> Text {
    why = match @reason {
      :empty_region => "its region is empty"
      :earlier_handler(earlier) => "handler {earlier} catches its kind first"
      :inner_regions => "inner regions catch its kind at every position"
    }

    "handler {@id.handler} of region {@id.region} is never reached, as {why}"
  }
}

// Whether a report's reason is true of its handler, and no reason that goes before it is.
pub spec fn Unreachable.is_true_of<Action: Owned>(
  self,
  kinds: Kinds,
  regions: [Region<Action>],
) -> Bool {
  if not is_handler_of(regions, @id) { return false }
  region = regions[@id.region]
  kind = region.handlers[@id.handler].kind
  match @reason {
    :empty_region => region.start == region.end
    :earlier_handler(earlier) => region.start < region.end
      and earlier < @id.handler
      and catcher(kinds, region, kind) == earlier
    :inner_regions => region.start < region.end
      and catcher(kinds, region, kind) == @id.handler
      and every position in region.start..region.end {
        is_caught_inside(kinds, regions, @id.region, position, kind)
      }
  }
}

pub fn find_unreachable<Action: Owned>(kinds: Kinds, regions: [Region<Action>]) -> List<Unreachable>
    fails Refusal {
  claim succeeds == is_acceptable(kinds, regions)
  claim if fails Refusal(refusal) {
    refusal.is_true_of(kinds, regions) and refusal.comes_first_in(kinds, regions)
  }

  claim if succeeds { are_exact_up_to(kinds, regions, result, regions.size, 0) }
  claim if succeeds {
    are_in_given_order(result) and every report in result { report.is_true_of(kinds, regions) }
  }

  covered = find_covered(kinds, regions, nest(kinds, regions).spans)
  var found = List<Unreachable>()
  for index, region in regions {
    for handler, first in region.first_catchers(kinds) {
      invariant are_exact_up_to(kinds, regions, found, index, handler)
      invariant are_in_given_order(found) and every report in found {
        report.is_true_of(kinds, regions) and is_before(report.id, index, handler)
      }

      id = HandlerId { region: index, handler }
      if why_unreachable(kinds, regions, id, first, covered.has(id)) is some(reason) {
        found.push(Unreachable { id, reason })
      }
    }
  }

  found
}

fn why_unreachable<Action: Owned>(
  kinds: Kinds,
  regions: [Region<Action>],
  id: HandlerId,
  first_catcher: Size,
  is_hidden_inside: Bool,
) -> Reason? {
  proved require is_handler_of(regions, id) and is_acceptable(kinds, regions)
  proved require catcher(kinds, regions[id.region], regions[id.region].handlers[id.handler].kind)
    == first_catcher
  proved require is_hidden_inside == is_covered(kinds, regions, id)
  claim (result is none) == is_reachable(kinds, regions, id)
  claim if result is some(reason) { Unreachable { id, reason }.is_true_of(kinds, regions) }

  region = regions[id.region]
  kind = region.handlers[id.handler].kind
  prove every position: Int {
    every signal: Kind {
      if reaches(kinds, regions, position, signal, id) {
        reaches(kinds, regions, position, kind, id)
      }
    }
  } by {
    own_kind_reaches(kinds, regions, position, signal, id)
  }

  prove every sender in 0..regions.size {
    every signal: Kind {
      if reaches_from(kinds, regions, sender, signal, id) {
        reaches_from(kinds, regions, sender, kind, id)
      }
    }
  } by {
    own_kind_reaches_from(kinds, regions, sender, signal, id)
  }

  if region.start == region.end { return :empty_region }
  if first_catcher < id.handler { return :earlier_handler(first_catcher) }
  if is_hidden_inside { :inner_regions } else { none }
}

// Finds the handlers whose kind is caught by inner regions wherever a signal can start. It goes
// through the spans backward, so when it gets to one, it has only seen those inside it or to its
// right, and already knows which of their handlers can be reached.
fn find_covered<Action: Owned>(
  kinds: Kinds,
  regions: [Region<Action>],
  spans: [Span],
) -> Set<HandlerId> {
  proved require is_acceptable(kinds, regions) and are_spans_of(spans, regions)
  proved require is_in_order(spans) and is_nested(spans, spans.size)
  claim every id: HandlerId { result.has(id) == is_covered(kinds, regions, id) }

  var covered = Set<HandlerId>(), coverage = Coverage.new(kinds.ancestry)
  var senders = Senders.new(kinds.ancestry)
  for at, span in reverse spans {
    invariant every position: Int {
      every kind: Kind {
        coverage.catches(position, kind)
          == is_caught_from(kinds, regions, spans, at, position, kind)
      }
    }

    invariant every id: HandlerId {
      covered.has(id)
        == (is_covered(kinds, regions, id)
          and any i in at..spans.size { spans[i].region == id.region })
    }

    invariant identical(senders.coverage.kinds, kinds.ancestry)
    invariant are_senders_from(kinds, regions, spans, at, senders.spans)
    invariant every n, sender in senders.spans {
      every kind: Kind {
        senders.catches(n, kind) == is_caught_around(kinds, regions, spans, at, sender.region, kind)
      }
    }

    prove every kind: Kind {
      (every n, sender in senders.spans {
        if sender.start < span.end { senders.catches(n, kind) }
      }) == are_senders_caught(kinds, regions, span.region, kind)
    } by {
      later_senders_are_inside(kinds, regions, spans, at, senders, kind)
    }

    prove every position in span.start..span.end {
      every kind: Kind {
        coverage.catches(position, kind)
          == is_caught_inside(kinds, regions, span.region, position, kind)
      }
    } by {
      later_spans_are_inside(kinds, regions, spans, at, position, kind)
    }

    add_covered(edit covered, kinds, regions, span, coverage, senders)
    add_handlers(edit coverage, kinds, regions[span.region])
    catch_senders(edit senders, kinds, span, regions[span.region])
    prove every sender in senders.spans {
      (sender.start < span.end) == encloses(regions, span.region, sender.region)
    }

    prove every n, sender in senders.spans {
      every kind: Kind {
        senders.catches(n, kind) == is_caught_around(kinds, regions, spans, at, sender.region, kind)
      }
    }

    prove every kind: Kind {
      not is_caught_around(kinds, regions, spans, at, span.region, kind)
    }

    if is_sender(kinds, regions, span.region, covered) { senders.add(span) }
  }

  covered
}

// Adds those of one region's handlers that are covered.
fn add_covered<Action: Owned>(
  edit covered: Set<HandlerId>,
  kinds: Kinds,
  regions: [Region<Action>],
  span: Span,
  inner: Coverage,
  senders: Senders,
) {
  spec index = span.region
  proved require index < regions.size and regions[index].start < regions[index].end
  proved require is_sound(kinds, regions[index]) and identical(inner.kinds, kinds.ancestry)
  proved require every position in regions[index].start..regions[index].end {
    every kind: Kind {
      inner.catches(position, kind) == is_caught_inside(kinds, regions, index, position, kind)
    }
  }

  proved require identical(senders.coverage.kinds, kinds.ancestry)
  proved require every kind: Kind {
    (every n, sender in senders.spans {
      if sender.start < span.end { senders.catches(n, kind) }
    }) == are_senders_caught(kinds, regions, index, kind)
  }

  claim every id: HandlerId {
    covered.has(id)
      == ((old covered).has(id) or (id.region == index and is_covered(kinds, regions, id)))
  }

  region = regions[span.region]
  for at, handler in region.handlers {
    invariant every id: HandlerId {
      covered.has(id)
        == ((old covered).has(id)
          or (id.region == index and id.handler < at and is_covered(kinds, regions, id)))
    }

    if inner.first_uncaught(region.start, handler.kind) >= region.end
        and senders.are_caught_inside(span, handler.kind) {
      covered.add(HandlerId { region: span.region, handler: at })
    }
  }
}

fn add_handlers<Action: Owned>(edit coverage: Coverage, kinds: Kinds, region: Region<Action>) {
  proved require is_sound(kinds, region) and identical(coverage.kinds, kinds.ancestry)
  proved require region.start < region.end and region.start <= coverage.left
  claim identical(coverage.kinds, kinds.ancestry) and region.start <= coverage.left
  claim every position: Int {
    every kind: Kind {
      coverage.catches(position, kind)
        == ((old coverage).catches(position, kind)
          or (covers(region, position) and catcher(kinds, region, kind) is not none))
    }
  }

  for at, handler in region.handlers {
    invariant every position: Int {
      every kind: Kind {
        coverage.catches(position, kind)
          == ((old coverage).catches(position, kind)
            or (covers(region, position)
              and any i in 0..at { kinds.descends(kind, region.handlers[i].kind) }))
      }
    }

    coverage.add(region.start, region.end, handler.kind)
  }
}

fn catch_senders<Action: Owned>(
  edit senders: Senders,
  kinds: Kinds,
  span: Span,
  region: Region<Action>,
) {
  proved require is_sound(kinds, region) and identical(senders.coverage.kinds, kinds.ancestry)
  claim senders.spans == old senders.spans and identical(senders.coverage.kinds, kinds.ancestry)
  claim every n, sender in senders.spans {
    every kind: Kind {
      senders.catches(n, kind)
        == ((old senders).catches(n, kind)
          or (sender.start < span.end and catcher(kinds, region, kind) is not none))
    }
  }

  for at, handler in region.handlers {
    invariant every n, sender in senders.spans {
      every kind: Kind {
        senders.catches(n, kind)
          == ((old senders).catches(n, kind)
            or (sender.start < span.end
              and any i in 0..at { kinds.descends(kind, region.handlers[i].kind) }))
      }
    }

    senders.catch_inside(span, handler.kind)
  }
}

// Whether a region that isn't empty has a marked cleanup, or a marked handler that can be reached.
fn is_sender<Action: Owned>(
  kinds: Kinds,
  regions: [Region<Action>],
  index: Size,
  covered: Set<HandlerId>,
) -> Bool {
  proved require index < regions.size and is_acceptable(kinds, regions)
  proved require every id: HandlerId {
    if id.region == index { covered.has(id) == is_covered(kinds, regions, id) }
  }

  claim result == can_send(kinds, regions, index)

  region = regions[index]
  if region.cleanup is not none and region.cleanup_may_fail { return true }
  if not region.handlers.any(handler => handler.may_fail) { return false }

  for handler, first in region.first_catchers(kinds) {
    invariant every id: HandlerId {
      if id.region == index and id.handler < handler and region.handlers[id.handler].may_fail {
        not is_reachable(kinds, regions, id)
      }
    }

    id = HandlerId { region: index, handler }
    if region.handlers[handler].may_fail
        and why_unreachable(kinds, regions, id, first, covered.has(id)) is none {
      return true
    }
  }

  false
}

// Whether a handler's region has positions, and inner regions catch its kind at each of them, and
// from each sender.
spec fn is_covered<Action: Owned>(kinds: Kinds, regions: [Region<Action>], id: HandlerId) -> Bool {
  if not is_handler_of(regions, id) { return false }
  region = regions[id.region]
  kind = region.handlers[id.handler].kind
  region.start < region.end
    and are_senders_caught(kinds, regions, id.region, kind)
    and every position in region.start..region.end {
      is_caught_inside(kinds, regions, id.region, position, kind)
    }
}

// Whether a kind never gets to a region from the handlers and cleanups inside it.
spec fn are_senders_caught<Action: Owned>(
  kinds: Kinds,
  regions: [Region<Action>],
  index: Int,
  kind: Kind,
) -> Bool {
  every sender in 0..regions.size {
    if encloses(regions, index, sender) and can_send(kinds, regions, sender) {
      is_caught_between(kinds, regions, sender, index, kind)
    }
  }
}

// Whether the senders are just those of the spans from the given one on that can send a signal.
spec fn are_senders_from<Action: Owned>(
  kinds: Kinds,
  regions: [Region<Action>],
  spans: [Span],
  first: Int,
  senders: [Span],
) -> Bool {
  require first >= 0

  (every sender in senders {
    can_send(kinds, regions, sender.region) and any i in first..spans.size { spans[i] == sender }
  })
    and every i in first..spans.size {
      if can_send(kinds, regions, spans[i].region) { senders.has(spans[i]) }
    }
}

// Whether any span from the given one on catches a sender's signal.
spec fn is_caught_around<Action: Owned>(
  kinds: Kinds,
  regions: [Region<Action>],
  spans: [Span],
  first: Int,
  sender: Int,
  kind: Kind,
) -> Bool {
  require first >= 0

  any i in first..spans.size {
    encloses(regions, spans[i].region, sender)
      and catcher(kinds, regions[spans[i].region], kind) is not none
  }
}

// Whether any span from the given one on catches a signal.
spec fn is_caught_from<Action: Owned>(
  kinds: Kinds,
  regions: [Region<Action>],
  spans: [Span],
  first: Int,
  position: Int,
  kind: Kind,
) -> Bool {
  require first >= 0, are_spans_of(spans, regions)

  any i in first..spans.size {
    covers(regions[spans[i].region], position)
      and catcher(kinds, regions[spans[i].region], kind) is not none
  }
}

proof fn later_spans_are_inside<Action: Owned>(
  kinds: Kinds,
  regions: [Region<Action>],
  spans: [Span],
  at: Int,
  position: Int,
  kind: Kind,
) {
  require are_spans_of(spans, regions), is_in_order(spans), is_nested(spans, spans.size)
  require 0 <= at < spans.size, spans[at].start <= position < spans[at].end
  claim is_caught_from(kinds, regions, spans, at + 1, position, kind)
    == is_caught_inside(kinds, regions, spans[at].region, position, kind)
}

proof fn later_senders_are_inside<Action: Owned>(
  kinds: Kinds,
  regions: [Region<Action>],
  spans: [Span],
  at: Int,
  senders: Senders,
  kind: Kind,
) {
  require are_spans_of(spans, regions), is_in_order(spans), is_nested(spans, spans.size)
  require 0 <= at < spans.size, are_senders_from(kinds, regions, spans, at + 1, senders.spans)
  require every n, sender in senders.spans {
    senders.catches(n, kind) == is_caught_around(kinds, regions, spans, at + 1, sender.region, kind)
  }

  spec span = spans[at]
  claim (every n, sender in senders.spans {
    if sender.start < span.end { senders.catches(n, kind) }
  }) == are_senders_caught(kinds, regions, span.region, kind)

  // The spans inside this one are the later ones that start before it ends.
  prove every i in 0..spans.size {
    encloses(regions, span.region, spans[i].region) == (at < i and spans[i].start < span.end)
  }

  prove every sender in 0..regions.size {
    if encloses(regions, span.region, sender) {
      is_caught_around(kinds, regions, spans, at + 1, sender, kind)
        == is_caught_between(kinds, regions, sender, span.region, kind)
    }
  }
}

spec fn is_before(id: HandlerId, region: Int, handler: Int) -> Bool {
  id.region < region or (id.region == region and id.handler < handler)
}

// The reports go by region and then by handler, so none is repeated.
pub spec fn are_in_given_order(reports: [Unreachable]) -> Bool {
  every j in 0..reports.size {
    every i in 0..j {
      is_before(reports[i].id, reports[j].id.region, reports[j].id.handler)
    }
  }
}

// The reports name just the unreachable ones of the handlers that come before a given one.
pub spec fn are_exact_up_to<Action: Owned>(
  kinds: Kinds,
  regions: [Region<Action>],
  reports: [Unreachable],
  region: Int,
  handler: Int,
) -> Bool {
  every id: HandlerId {
    reports.any(report => report.id == id)
      == (is_handler_of(regions, id)
        and is_before(id, region, handler)
        and not is_reachable(kinds, regions, id))
  }
}

proof fn own_kind_reaches<Action: Owned>(
  kinds: Kinds,
  regions: [Region<Action>],
  position: Int,
  signal: Kind,
  id: HandlerId,
) {
  require reaches(kinds, regions, position, signal, id)

  spec kind = regions[id.region].handlers[id.handler].kind
  claim reaches(kinds, regions, position, kind, id)

  prove every wider: Kind {
    if kinds.descends(kind, wider) { kinds.descends(signal, wider) }
  } by {
    descent_is_transitive(kinds.ancestry, signal, kind, wider)
  }
}

proof fn own_kind_reaches_from<Action: Owned>(
  kinds: Kinds,
  regions: [Region<Action>],
  sender: Int,
  signal: Kind,
  id: HandlerId,
) {
  require reaches_from(kinds, regions, sender, signal, id)

  spec kind = regions[id.region].handlers[id.handler].kind
  claim reaches_from(kinds, regions, sender, kind, id)

  prove every wider: Kind {
    if kinds.descends(kind, wider) { kinds.descends(signal, wider) }
  } by {
    descent_is_transitive(kinds.ancestry, signal, kind, wider)
  }
}
