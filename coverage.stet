// Keeps track of where each kind is caught, as ranges are added from right to left.

import ./kinds { Ancestry, Kind, descent_is_transitive }

// Positions where a kind is caught, from start up to, but not including, end.
data Run { start: Int, end: Int }

// Each kind has a list of runs, and is caught in those and in the runs of the kinds above it.
//
// A run doesn't stop at its range's end, but goes on for as long as its kind is caught. So a search
// takes one jump for each kind from the root down, however many ranges it passes.
pub type Coverage { pub readonly kinds: Ancestry, runs: List<List<Run>>, pub readonly left: Int }
  claim @runs.size == @kinds.size()
  claim every runs in @runs {
    go_leftward(runs) and every run in runs { @left <= run.start }
  }
  claim are_stretched(@kinds, @runs)

pub fn Coverage.new(kinds: Ancestry) -> Coverage {
  claim identical(result.kinds, kinds) and result.left == Int.max_value()
  claim every position: Int {
    every kind: Kind { not result.catches(position, kind) }
  }

  Coverage { kinds, runs: List.filled(kinds.size(), List<Run>()), left: Int.max_value() }
}

// Records that a kind, and so each kind below it, is caught from start up to end. The range can't
// start to the right of one that was added before.
pub fn Coverage.add(edit self, start: Int, end: Int, kind: Kind) {
  proved require @kinds.has(kind) and start < end and start <= @left
  claim identical(@kinds, old @kinds) and @left == start
  claim every position: Int {
    every signal: Kind {
      @catches(position, signal)
        == ((old self).catches(position, signal)
          or (start <= position < end and @kinds.descends(signal, kind)))
    }
  }

  run = Run { start, end: @first_uncaught(end, kind) }
  prove every position in end..run.end {
    every signal: Kind {
      if @kinds.descends(signal, kind) { @catches(position, signal) }
    }
  } by {
    prove every above: Kind {
      if @kinds.descends(kind, above) { @kinds.descends(signal, above) }
    } by {
      descent_is_transitive(@kinds, signal, kind, above)
    }
  }

  push_leftmost(edit @runs[kind.id], run)
  @left = start
}

// The new run takes the place of those that it covers.
fn push_leftmost(edit runs: List<Run>, new: Run) {
  proved require go_leftward(runs) and new.start < new.end and not holds(runs, new.end)
  proved require every run in runs { new.start <= run.start }
  claim go_leftward(runs) and every run in runs { run == new or (old runs).has(run) }
  claim every position: Int {
    holds(runs, position) == (holds(old runs, position) or new.start <= position < new.end)
  }

  runs.truncate(runs.partition_point(run => run.start > new.end))
  runs.push(new)
}

// Returns the first position where the kind isn't caught, from the given one on.
pub fn Coverage.first_uncaught(self, from: Int, kind: Kind) -> Int {
  proved require @kinds.has(kind)
  claim from <= result and not @catches(result, kind)
  claim every position in from..result { @catches(position, kind) }

  lineage = @kinds.lineage(kind)
  var position = from
  for height, above in reverse lineage {
    // The search has only passed caught positions, and no kind tried so far is caught where it is.
    invariant from <= position and every earlier in from..position { @catches(earlier, kind) }
    invariant height == lineage.size or not @catches(position, lineage[height])

    if run_at(@runs[above.id], position) is some(run) { position = run.end }
  }

  position
}

fn run_at(runs: [Run], position: Int) -> Run? {
  proved require go_leftward(runs)
  claim (result is not none) == holds(runs, position)
  claim if result is some(found) { runs.has(found) and found.start <= position < found.end }

  run = try runs.get(runs.partition_point(run => run.start > position))
  if position < run.end { run } else { none }
}

// The claims above are written in terms of these definitions, which are never compiled.

pub spec fn Coverage.catches(self, position: Int, kind: Kind) -> Bool {
  any above: Kind {
    @kinds.descends(kind, above) and holds(@runs[above.id], position)
  }
}

spec fn holds(runs: [Run], position: Int) -> Bool {
  any run in runs { run.start <= position < run.end }
}

spec fn go_leftward(runs: [Run]) -> Bool {
  (every run in runs { run.start < run.end }) and every j in 0..runs.size {
    every i in 0..j { runs[j].end < runs[i].start }
  }
}

// A run's kind is only caught at its end by a run that covers all of it, and so was added later.
spec fn are_stretched(kinds: Ancestry, runs: [List<Run>]) -> Bool {
  runs.size == kinds.size() and every kind: Kind {
    every above: Kind {
      if kinds.descends(kind, above) {
        every run in runs[kind.id] {
          every other in runs[above.id] {
            if other.start <= run.end < other.end { other.start <= run.start }
          }
        }
      }
    }
  }
}
