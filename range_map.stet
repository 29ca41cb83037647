// Gives values to whole ranges of numbers at a time.

import sorted { SortedMap }

import ./numbering { Range }

// The numbers from start up to the run's end all have this value.
data Run<Value: Plain> { start: Int, value: Value }

// The runs are disjoint, and each is kept under its end. An edit adds at most two, and takes a
// search for each that it removes, so on average it takes a few searches.
pub type RangeMap<Value: Plain> { runs: SortedMap<Int, Run<Value>> }

pub fn RangeMap.new() -> RangeMap<Value> { RangeMap { runs: SortedMap.new() } }

pub fn RangeMap.get(self, number: Size) -> Value? {
  (_, run) = try @first_ending_after(number)
  if run.start <= number { run.value } else { none }
}

pub fn RangeMap.put(edit self, range: Range, value: Value) {
  _ = @remove(range)
  _ = @runs.put(range.end, Run { start: range.start, value })
}

// Returns whether any number in the range had a value.
pub fn RangeMap.remove(edit self, range: Range) -> Bool {
  var from: Int = range.start
  while from < range.end
      and @first_ending_after(from) is some((end, run))
      and run.start < range.end {
    if range.end < end {
      _ = @runs.put(end, Run { ..run, start: range.end })
    } else {
      _ = @runs.remove(end)
    }

    if run.start < from { _ = @runs.put(from, run) }
    from = end
  }

  from > range.start
}

fn RangeMap.first_ending_after(self, number: Int) -> (Int, Run<Value>)? {
  var later = @runs.iter().greater_than(number)
  entry = try later.next()
  (entry.key, entry.value)
}

pub type RangeSet = RangeMap<()>

// Moves the runs of the smaller set to the larger, so that in any series of unions, each run is
// moved O(log n) times on average.
pub fn union(take a: RangeSet, take b: RangeSet) -> RangeSet {
  if a.runs.size < b.runs.size { swap(edit a, edit b) }
  for entry in b.runs.iter() {
    a.put(Range { start: entry.value.start, end: entry.key }, ())
  }

  a
}
