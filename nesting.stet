// Works out which regions lie inside which.

import ./kinds { Kinds }
import ./outward { around, encloses, is_acceptable, is_nearer }
import ./regions { Refusal, Region, check_each }
import ./stretches { Stretch, are_sorted_and_disjoint }

// The range of a region that isn't empty, and that region's position in the user's list.
pub data Span { start: Int, end: Int, region: Size }

// The spans are in the order that they open, so each comes before those inside it. A span's parent
// is the nearest one around it.
pub type Nesting { pub readonly spans: List<Span>, pub readonly parents: List<Size?> }
  claim is_in_order(@spans) and is_nested(@spans, @spans.size)
  claim @parents.size == @spans.size and are_parents(@spans, @parents)

// Arranges the regions as a tree, or refuses them. Empty regions cover nothing, and are left out.
pub fn nest<Action: Owned>(kinds: Kinds, regions: [Region<Action>]) -> Nesting fails Refusal {
  claim succeeds == is_acceptable(kinds, regions)
  claim if fails Refusal(refusal) {
    refusal.is_true_of(kinds, regions) and refusal.comes_first_in(kinds, regions)
  }

  claim if succeeds {
    are_spans_of(result.spans, regions) and are_no_larger(result.spans, regions)
  }

  check_each(kinds, regions)
  spans = sorted_spans(regions)
  parents = find_parents(spans)
  Nesting { spans, parents }
}

// How many spans ahead of a sweep each load starts. A region's handlers are behind a pointer in it,
// so the region has to be loaded well before they're asked for. That gap is what matters: from 4
// and 2 up to 64 and 32, test/large.stet takes about as long, but with no gap it's slower.
const region_lead = 16
const handlers_lead = 8

// Starts loading the regions that a sweep through the spans will get to soon. They may be in any
// order, so it would otherwise spend half of its time waiting for them.
pub fn Nesting.prefetch<Action: Owned>(self, regions: [Region<Action>], at: Size, direction: i8) {
  proved require are_spans_of(@spans, regions)

  if @spans.get(at + region_lead * Int(direction)) is some(span) { regions.prefetch(span.region) }
  if @spans.get(at + handlers_lead * Int(direction)) is some(span) {
    regions[span.region].handlers.prefetch(0)
  }
}

pub fn opens_before(a: Span, b: Span) -> Bool {
  if a.start != b.start { return a.start < b.start }
  if a.end != b.end { return a.end > b.end }
  a.region < b.region
}

fn sorted_spans<Action: Owned>(regions: [Region<Action>]) -> List<Span> {
  claim is_in_order(result) and are_spans_of(result, regions) and are_no_larger(result, regions)

  var spans = List<Span>()
  for index, region in regions {
    invariant are_spans_of(spans, regions[..index])
    invariant spans.size <= index
      and steps_in(spans, regions) <= regions[..index].sum(given => given.step_count())
    invariant every j in 0..spans.size {
      every i in 0..j { spans[i].region < spans[j].region }
    }

    if region.start < region.end {
      spans.push(Span { start: region.start, end: region.end, region: index })
    }
  }

  spans.sort_with(opens_before)
  spans
}

fn find_parents(spans: [Span]) -> List<Size?> fails Refusal {
  proved require is_in_order(spans)
  claim if succeeds {
    result.size == spans.size and are_parents(spans, result) and is_nested(spans, spans.size)
  }

  claim if fails Refusal(refusal) {
    refusal is :partial_overlap(a, b) and any second in 0..spans.size {
      any first in 0..second {
        spans[first].region == a
          and spans[second].region == b
          and is_first_overlap(spans, first, second)
      }
    }
  }

  var parents = List<Size?>(), previous: Size? = none
  for index, span in spans {
    invariant parents.size == index and up_to(previous) == index

    // The spans so far nest, so a span that fits in its parent fits in all those around that too.
    invariant are_parents(spans, parents) and is_nested(spans, index)

    parent = still_open(spans, parents, previous, span.start)
    if parent is some(outer) and spans[outer].end < span.end {
      fail :partial_overlap(spans[outer].region, span.region)
    }

    parents.push(parent)
    previous = index
  }

  parents
}

// Walks outward from a span to the first one that hasn't ended by the given position. A sweep from
// left to right steps over each span only once, so all of its calls together take linear time.
fn still_open(spans: [Span], parents: [Size?], from: Size?, position: Int) -> Size? {
  proved require are_parents(spans, parents) and up_to(from) <= parents.size
  claim is_last_open(spans, up_to(from), position, result)

  var open = from
  while open is some(index) and spans[index].end <= position {
    decreases up_to(open)

    open = parents[index]
  }

  open
}

// A stretch of positions that all have the same innermost span.
pub data Piece { start: Int, end: Int, span: Size }

pub Piece is Stretch {
  fn bounds(self) -> (Int, Int) { (@start, @end) }
}

// Cuts the covered positions into sorted, disjoint pieces.
pub fn Nesting.pieces(self) -> List<Piece> {
  claim are_sorted_and_disjoint(result) and every piece in result { piece.span < @spans.size }
  claim result.size <= 2 * @spans.size
  claim every position: Int { span_at(result, position) == innermost_at(@spans, position) }

  var pieces = List<Piece>()
  for index, span in @spans {
    // Each piece ends where a span ends, or where the next one opens.
    invariant pieces.size <= index + ended_by(@spans, @spans.get(index)?.start else Int.max_value())

    // Until the next span opens, the innermost one can only be this span or one around it.
    next_start = @spans.get(index + 1)?.start else Int.max_value()
    var start = span.start, open: Size? = index
    while start < next_start and open is some(innermost) {
      invariant span.start <= start <= next_start and are_cut_up_to(@spans, pieces, start)
      invariant is_last_open(@spans, index + 1, start, open)
      invariant pieces.size <= index + ended_by(@spans, start) + Int(start == next_start)
      decreases next_start - start

      end = min(@spans[innermost].end, next_start)
      proof more_end_later(@spans, start, end)
      pieces.push(Piece { start, end, span: innermost })
      start = end
      open = still_open(@spans, @parents, open, start)
    }
  }

  pieces
}

// Says of each span whether it has a position that none inside it has.
pub fn Nesting.innermost_spans(self) -> List<Bool> {
  claim result.size == @spans.size and every span, is_innermost in result {
    is_innermost == any position: Int { innermost_at(@spans, position) == span }
  }

  pieces = @pieces()
  var found = List.filled(@spans.size, false)
  for at, piece in pieces {
    invariant found.size == @spans.size and every span, is_innermost in found {
      is_innermost == any position: Int { span_at(pieces[..at], position) == span }
    }

    prove span_at(pieces[..at + 1], piece.start) == piece.span
    found[piece.span] = true
  }

  found
}

// The claims above are written in terms of these definitions, which are never compiled.

// There is a span for each region that isn't empty, and for nothing else.
pub spec fn are_spans_of<Action: Owned>(spans: [Span], regions: [Region<Action>]) -> Bool {
  (every span in spans {
    span.region < regions.size
      and span.start < span.end
      and span.start == regions[span.region].start
      and span.end == regions[span.region].end
  })
    and every index in 0..regions.size {
      if regions[index].start < regions[index].end {
        any span in spans { span.region == index }
      }
    }
}

// There are no more spans than regions, and they have no more handlers and cleanups in all.
pub spec fn are_no_larger<Action: Owned>(spans: [Span], regions: [Region<Action>]) -> Bool {
  spans.size <= regions.size
    and steps_in(spans, regions) <= regions.sum(region => region.step_count())
}

pub spec fn steps_in<Action: Owned>(spans: [Span], regions: [Region<Action>]) -> Int {
  spans.sum(span => if span.region < regions.size { regions[span.region].step_count() } else { 0 })
}

pub spec fn is_in_order(spans: [Span]) -> Bool {
  (every span in spans { span.start < span.end }) and every j in 0..spans.size {
    every i in 0..j { opens_before(spans[i], spans[j]) }
  }
}

// Each of the first `count` spans is inside each earlier one, or else after it.
pub spec fn is_nested(spans: [Span], count: Int) -> Bool {
  count <= spans.size and every j in 0..count {
    every i in 0..j {
      spans[j].end <= spans[i].end or spans[i].end <= spans[j].start
    }
  }
}

// How many spans there are up to and including this one.
pub spec fn up_to(span: Size?) -> Int {
  if span is some(index) { index + 1 } else { 0 }
}

// Whether `open` is the last of the first `count` spans that hasn't ended by the position.
pub spec fn is_last_open(spans: [Span], count: Int, position: Int, open: Size?) -> Bool {
  up_to(open) <= count <= spans.size
    and (if open is some(index) { position < spans[index].end })
    and every i in up_to(open)..count { spans[i].end <= position }
}

// The spans before the second one nest, and it sticks out of the last of them that's still open.
spec fn is_first_overlap(spans: [Span], first: Int, second: Int) -> Bool {
  0 <= first < second < spans.size
    and spans[first].start < spans[second].start < spans[first].end < spans[second].end
    and is_nested(spans, second)
    and every i in first + 1..second { spans[i].end <= spans[second].start }
}

pub spec fn are_parents(spans: [Span], parents: [Size?]) -> Bool {
  parents.size <= spans.size and every i in 0..parents.size {
    spans[i].start < spans[i].end and is_last_open(spans, i, spans[i].start, parents[i])
  }
}

pub spec fn innermost_at(spans: [Span], position: Int) -> Int? {
  spans.find_last_where(span => span.start <= position < span.end)
}

pub spec fn span_at(pieces: [Piece], position: Int) -> Int? {
  last = try pieces.last()
  if last.start <= position < last.end {
    last.span
  } else {
    span_at(pieces[..pieces.size - 1], position)
  }
}

// The pieces say which span is innermost at each position.
pub spec fn are_pieces_of(pieces: [Piece], nesting: Nesting) -> Bool {
  are_sorted_and_disjoint(pieces) and every position: Int {
    span_at(pieces, position) == innermost_at(nesting.spans, position)
  }
}

spec fn are_cut_up_to(spans: [Span], pieces: [Piece], limit: Int) -> Bool {
  are_sorted_and_disjoint(pieces)
    and (every piece in pieces { piece.end <= limit and piece.span < spans.size })
    and every position: Int {
      span_at(pieces, position)
        == if position < limit { innermost_at(spans, position) } else { none }
    }
}

spec fn ended_by(spans: [Span], position: Int) -> Int { spans.count(span => span.end <= position) }

proof fn more_end_later(spans: [Span], earlier: Int, later: Int) {
  require earlier <= later
  claim ended_by(spans, earlier) + Int(spans.any(span => earlier < span.end <= later))
    <= ended_by(spans, later)
}

// The regions of a span and of each span around it, going from parent to parent.
pub spec fn Nesting.lineage(self, span: Int) -> [Int] {
  require 0 <= span < @spans.size
  decreases span

  [Int(@spans[span].region)] + if @parents[span] is some(parent) { @lineage(parent) } else { [] }
}

pub spec fn Nesting.way_out(self, innermost: Size?) -> [Int] {
  if innermost is some(span) and span < @spans.size { @lineage(span) } else { [] }
}

// From any span that covers a position, the parents lead through all the earlier ones that cover
// it.
proof fn lineage_has_the_open_spans<Action: Owned>(
  nesting: Nesting,
  regions: [Region<Action>],
  span: Int,
  position: Int,
) {
  require are_spans_of(nesting.spans, regions), 0 <= span < nesting.spans.size
  require nesting.spans[span].start <= position < nesting.spans[span].end
  decreases span
  claim every region in nesting.lineage(span) {
    any i in 0..=span {
      nesting.spans[i].region == region and position < nesting.spans[i].end
    }
  }

  claim every i in 0..=span {
    if position < nesting.spans[i].end { nesting.lineage(span).has(nesting.spans[i].region) }
  }

  claim nesting.lineage(span).strictly_sorted((a, b) => is_nearer(regions, a, b))

  if nesting.parents[span] is some(parent) {
    lineage_has_the_open_spans(nesting, regions, parent, position)
  }
}

// Going from parent to parent meets the same regions as searching outward does, in the same order.
pub proof fn lineage_is_the_way_out<Action: Owned>(
  nesting: Nesting,
  regions: [Region<Action>],
  position: Int,
) {
  require are_spans_of(nesting.spans, regions)
  claim around(regions, regions.size, position)
    == if innermost_at(nesting.spans, position) is some(span) { nesting.lineage(span) } else { [] }

  if innermost_at(nesting.spans, position) is some(span) {
    lineage_has_the_open_spans(nesting, regions, span, position)
    same_members_sorted(
      nesting.lineage(span),
      around(regions, regions.size, position),
      (a, b) => is_nearer(regions, a, b),
    )
  }
}

// A span's lineage is its own region and just those around that, the nearest first.
pub proof fn lineage_has_the_regions_around<Action: Owned>(
  nesting: Nesting,
  regions: [Region<Action>],
  span: Int,
) {
  require are_spans_of(nesting.spans, regions), 0 <= span < nesting.spans.size

  spec region = nesting.spans[span].region
  spec outside = nesting.way_out(nesting.parents[span])
  claim nesting.lineage(span) == [Int(region)] + outside
  claim nesting.lineage(span).strictly_sorted((a, b) => is_nearer(regions, a, b))
  claim outside.strictly_sorted((a, b) => is_nearer(regions, a, b))
  claim every index in outside { encloses(regions, index, region) }
  claim every index in 0..regions.size {
    if encloses(regions, index, region) { outside.has(index) }
  }
}
