// Keeps track of the signals that handlers and cleanups send, as spans are seen from last to first.

import ./coverage { Coverage }
import ./kinds { Ancestry, Kind }
import ./nesting { Span }

// A sender is a region whose handler or cleanup can fail, so that a signal of any kind starts just
// outside it. Each one stands for a position in a Coverage of their own: -1 for the first to be
// seen, then -2, and so on. Those inside a span are the last to be seen before it, so they make one
// range there.
pub type Senders { starts: List<Int>, coverage: Coverage }

pub fn Senders.new(kinds: Ancestry) -> Senders {
  Senders { starts: [], coverage: Coverage.new(kinds) }
}

pub fn Senders.add(edit self, span: Span) { @starts.push(span.start) }

// Records that a kind is caught when it comes from any of the senders inside a span.
pub fn Senders.catch_inside(edit self, span: Span, kind: Kind) {
  outside = @count_outside(span)
  if outside < @starts.size { @coverage.add(-@starts.size, -outside, kind) }
}

// Whether a kind has been caught for each of the senders inside a span.
pub fn Senders.are_caught_inside(self, span: Span, kind: Kind) -> Bool {
  outside = @count_outside(span)
  outside == @starts.size or @coverage.first_uncaught(-@starts.size, kind) >= -outside
}

fn Senders.count_outside(self, span: Span) -> Size {
  @starts.partition_point(start => start >= span.end)
}
