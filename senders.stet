// Keeps track of the signals that handlers and cleanups send, as spans are seen from last to first.

import ./coverage { Coverage }
import ./kinds { Ancestry, Kind }
import ./nesting { Span }

// A sender is a region whose handler or cleanup can fail, so that a signal of any kind starts just
// outside it. Each one stands for a position in a Coverage of their own: -1 for the first to be
// seen, then -2, and so on. Those inside a span are the last to be seen before it, so they make one
// range there.
pub type Senders { pub readonly spans: List<Span>, pub readonly coverage: Coverage }
  claim every j in 0..@spans.size {
    every i in 0..j { @spans[j].start <= @spans[i].start }
  }
  claim -@spans.size <= @coverage.left

pub fn Senders.new(kinds: Ancestry) -> Senders {
  claim result.spans.is_empty() and identical(result.coverage.kinds, kinds)

  Senders { spans: [], coverage: Coverage.new(kinds) }
}

pub fn Senders.add(edit self, span: Span) {
  proved require every sender in @spans { span.start <= sender.start }
  claim @spans == old @spans + [span] and identical(@coverage, old @coverage)
  claim every kind: Kind { not @catches(@spans.size - 1, kind) }

  @spans.push(span)
}

// Records that a kind is caught when it comes from any of the senders inside a span.
pub fn Senders.catch_inside(edit self, span: Span, kind: Kind) {
  proved require @coverage.kinds.has(kind)
  claim @spans == old @spans and identical(@coverage.kinds, old @coverage.kinds)
  claim every n, sender in @spans {
    every signal: Kind {
      @catches(n, signal)
        == ((old self).catches(n, signal)
          or (sender.start < span.end and @coverage.kinds.descends(signal, kind)))
    }
  }

  outside = @count_outside(span)
  if outside < @spans.size { @coverage.add(-@spans.size, -outside, kind) }
}

// Whether a kind has been caught for each of the senders inside a span.
pub fn Senders.are_caught_inside(self, span: Span, kind: Kind) -> Bool {
  proved require @coverage.kinds.has(kind)
  claim result == every n, sender in @spans {
    if sender.start < span.end { @catches(n, kind) }
  }

  outside = @count_outside(span)
  outside == @spans.size or @coverage.first_uncaught(-@spans.size, kind) >= -outside
}

fn Senders.count_outside(self, span: Span) -> Size {
  claim result <= @spans.size
    and every n, sender in @spans { (n < result) == (sender.start >= span.end) }

  @spans.partition_point(sender => sender.start >= span.end)
}

// Whether a kind has been caught when it comes from the nth sender.
pub spec fn Senders.catches(self, n: Int, kind: Kind) -> Bool { @coverage.catches(-1 - n, kind) }
