// Which signals get to a region, and how that follows from the regions directly inside it. None of
// this is compiled.

import ./kinds { Kind, Kinds }
import ./nesting { Nesting, are_spans_of, innermost_at }
import ./outward { catcher, covers, encloses }
import ./reachability { arrives, can_send, is_caught_between, is_caught_inside }
import ./regions { Region }

// Whether a signal of this kind can come out of a region.
pub spec fn escapes<Action: Owned>(
  kinds: Kinds,
  regions: [Region<Action>],
  index: Int,
  kind: Kind,
) -> Bool {
  can_send(kinds, regions, index)
    or (arrives(kinds, regions, index, kind) and catcher(kinds, regions[index], kind) is none)
}

// Whether a span has a position that none inside it has.
pub spec fn has_own_position(nesting: Nesting, span: Int) -> Bool {
  any position: Int { innermost_at(nesting.spans, position) == span }
}

// Whether a signal can come out of one of a span's children, of those from `first` on.
pub spec fn escapes_a_child<Action: Owned>(
  kinds: Kinds,
  regions: [Region<Action>],
  nesting: Nesting,
  span: Int,
  first: Int,
  kind: Kind,
) -> Bool {
  require first >= 0

  any child in first..nesting.spans.size {
    nesting.parents[child] == span and escapes(kinds, regions, nesting.spans[child].region, kind)
  }
}

pub proof fn arrivals_come_from_children<Action: Owned>(
  kinds: Kinds,
  regions: [Region<Action>],
  nesting: Nesting,
  span: Int,
  kind: Kind,
) {
  require are_spans_of(nesting.spans, regions), 0 <= span < nesting.spans.size

  spec index = nesting.spans[span].region
  spec is_fed = has_own_position(nesting, span)
    or escapes_a_child(kinds, regions, nesting, span, span + 1, kind)
  claim arrives(kinds, regions, index, kind) == is_fed

  prove every position: Int {
    if innermost_at(nesting.spans, position) == span {
      covers(regions[index], position)
        and not is_caught_inside(kinds, regions, index, position, kind)
    }
  }

  prove every child in span + 1..nesting.spans.size {
    if nesting.parents[child] == span
        and escapes(kinds, regions, nesting.spans[child].region, kind) {
      arrives(kinds, regions, index, kind)
    }
  } by {
    signals_pass_through_a_child(kinds, regions, nesting, span, child, kind)
  }

  prove every position: Int {
    if covers(regions[index], position)
        and not is_caught_inside(kinds, regions, index, position, kind) {
      is_fed
    }
  } by {
    if innermost_at(nesting.spans, position) is some(inner) and inner != span {
      prove span < inner and nesting.spans[inner].start < nesting.spans[span].end
      child = child_around(nesting, span, inner)
      signals_pass_through_a_child(kinds, regions, nesting, span, child, kind)
      prove covers(regions[nesting.spans[child].region], position)
      prove escapes(kinds, regions, nesting.spans[child].region, kind)
    }
  }

  prove every inner, sender in nesting.spans {
    if encloses(regions, index, sender.region)
        and can_send(kinds, regions, sender.region)
        and not is_caught_between(kinds, regions, sender.region, index, kind) {
      is_fed
    }
  } by {
    prove span < inner and sender.start < nesting.spans[span].end
    child = child_around(nesting, span, inner)
    signals_pass_through_a_child(kinds, regions, nesting, span, child, kind)
    prove child == inner or encloses(regions, nesting.spans[child].region, sender.region)
    prove escapes(kinds, regions, nesting.spans[child].region, kind)
  }
}

// The child of a span that another is, or is inside.
spec fn child_around(nesting: Nesting, span: Int, inner: Int) -> Int {
  require 0 <= span < inner < nesting.spans.size,
    nesting.spans[inner].start < nesting.spans[span].end
  decreases inner
  claim span < result <= inner and nesting.parents[result] == span
  claim nesting.spans[result].start <= nesting.spans[inner].start
    and nesting.spans[inner].end <= nesting.spans[result].end

  if nesting.parents[inner] is some(parent) and parent > span {
    child_around(nesting, span, parent)
  } else {
    inner
  }
}

// No region lies between a span and its child, so a signal from the child gets to the span unless
// the child or a region inside it catches it.
proof fn signals_pass_through_a_child<Action: Owned>(
  kinds: Kinds,
  regions: [Region<Action>],
  nesting: Nesting,
  span: Int,
  child: Int,
  kind: Kind,
) {
  require are_spans_of(nesting.spans, regions), 0 <= span < child < nesting.spans.size
  require nesting.parents[child] == span

  spec outer = nesting.spans[span].region
  spec inner = nesting.spans[child].region
  spec is_caught = catcher(kinds, regions[inner], kind) is not none
  claim encloses(regions, outer, inner)
    and not is_caught_between(kinds, regions, inner, outer, kind)
  claim every position: Int {
    if covers(regions[inner], position) {
      covers(regions[outer], position)
        and is_caught_inside(kinds, regions, outer, position, kind)
          == (is_caught or is_caught_inside(kinds, regions, inner, position, kind))
    }
  }

  claim every sender in 0..regions.size {
    if encloses(regions, inner, sender) {
      encloses(regions, outer, sender)
        and is_caught_between(kinds, regions, sender, outer, kind)
          == (is_caught or is_caught_between(kinds, regions, sender, inner, kind))
    }
  }
}
