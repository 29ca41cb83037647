// Works out which regions lie inside which.

import ./kinds { Kinds }
import ./regions { Refusal, Region, check_each }

// The range of a region that isn't empty, and that region's position in the user's list.
pub data Span { start: Int, end: Int, region: Size }

// The spans are in the order that they open, so each comes before those inside it. A span's parent
// is the nearest one around it.
pub type Nesting { pub readonly spans: List<Span>, pub readonly parents: List<Size?> }

// Arranges the regions as a tree, or refuses them. Empty regions cover nothing, and are left out.
pub fn nest<Action: Owned>(kinds: Kinds, regions: [Region<Action>]) -> Nesting fails Refusal {
  check_each(kinds, regions)
  spans = sorted_spans(regions)
  parents = find_parents(spans)
  Nesting { spans, parents }
}

pub fn opens_before(a: Span, b: Span) -> Bool {
  if a.start != b.start { return a.start < b.start }
  if a.end != b.end { return a.end > b.end }
  a.region < b.region
}

fn sorted_spans<Action: Owned>(regions: [Region<Action>]) -> List<Span> {
  var spans = List<Span>()
  for index, region in regions {
    if region.start < region.end {
      spans.push(Span { start: region.start, end: region.end, region: index })
    }
  }

  spans.sort_with(opens_before)
  spans
}

fn find_parents(spans: [Span]) -> List<Size?> fails Refusal {
  var parents = List<Size?>(), previous: Size? = none
  for index, span in spans {
    parent = still_open(spans, parents, previous, span.start)
    if parent is some(outer) and spans[outer].end < span.end {
      fail :partial_overlap(spans[outer].region, span.region)
    }

    parents.push(parent)
    previous = index
  }

  parents
}

// Walks outward from a span to the first one that hasn't ended by the given position. A sweep from
// left to right steps over each span only once, so all of its calls together take linear time.
fn still_open(spans: [Span], parents: [Size?], from: Size?, position: Int) -> Size? {
  var open = from
  while open is some(index) and spans[index].end <= position { open = parents[index] }
  open
}

// A stretch of positions that all have the same innermost span.
pub data Piece { start: Int, end: Int, span: Size }

// Cuts the covered positions into sorted, disjoint pieces.
pub fn Nesting.pieces(self) -> List<Piece> {
  var pieces = List<Piece>()
  for index, span in @spans {
    // Until the next span opens, the innermost one can only be this span or one around it.
    next_start = @spans.get(index + 1)?.start else Int.max_value()
    var start = span.start, open: Size? = index
    while start < next_start and open is some(innermost) {
      end = min(@spans[innermost].end, next_start)
      pieces.push(Piece { start, end, span: innermost })
      start = end
      open = still_open(@spans, @parents, open, start)
    }
  }

  pieces
}
