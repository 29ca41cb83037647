// Gives values to whole ranges of numbers at a time.

import sorted { SortedMap }

import ./numbering { Range }

// The numbers from start up to the run's end all have this value.
data Run<Value: Plain> { start: Int, value: Value }

// The runs are disjoint, and each is kept under its end. An edit adds at most two, and takes a
// search for each that it removes, so on average it takes a few searches.
pub type RangeMap<Value: Plain> { runs: SortedMap<Int, Run<Value>> }
  claim @runs.is_valid() and are_disjoint(@runs)

pub fn RangeMap.new() -> RangeMap<Value> {
  claim every number: Int { not result.has(number) }

  RangeMap { runs: SortedMap.new() }
}

pub fn RangeMap.get(self, number: Size) -> Value? {
  claim (result is not none) == @has(number)
  claim if result is some(value) { @gives(number, value) }

  (_, run) = try @first_ending_after(number)
  if run.start <= number { run.value } else { none }
}

pub fn RangeMap.put(edit self, range: Range, value: Value) {
  proved require range.start < range.end <= Size.max_items()
  claim every number: Int {
    every other: Value {
      @gives(number, other)
        == if range.has(number) { identical(other, value) } else { (old self).gives(number, other) }
    }
  }

  _ = @remove(range)
  prove every entry in @runs.entries() {
    entry.key <= range.start or range.end <= entry.value.start
  } by {
    prove if entry.key > range.start {
      @gives(max(entry.value.start, range.start), entry.value.value)
    }
  }

  proof there_is_room(@runs, range.end)
  add_run(edit @runs, range.end, Run { start: range.start, value })
}

// Returns whether any number in the range had a value.
pub fn RangeMap.remove(edit self, range: Range) -> Bool {
  claim result == any number in range.start..range.end { (old self).has(number) }
  claim every number: Int {
    every value: Value {
      @gives(number, value) == (not range.has(number) and (old self).gives(number, value))
    }
  }

  var from: Int = range.start
  while from < range.end
      and @first_ending_after(from) is some((end, run))
      and run.start < range.end {
    invariant @runs.is_valid() and are_disjoint(@runs) and range.start <= from
    invariant (from > range.start)
      == any number in range.start..min(from, range.end) { (old self).has(number) }
    invariant every number: Int {
      every value: Value {
        @gives(number, value)
          == (not (range.has(number) and number < from) and (old self).gives(number, value))
      }
    }

    decreases max(range.end - from, 0)

    _ = @runs.remove(end)
    if run.start < from {
      proof there_is_room(@runs, from)
      add_run(edit @runs, from, run)
    }

    if range.end < end {
      proof there_is_room(@runs, end)
      add_run(edit @runs, end, Run { ..run, start: range.end })
    }

    from = end
  }

  from > range.start
}

// The limit is a plain `require`, since with a `proved` one the prover can't rule out put's panic.
fn add_run<Value: Plain>(edit runs: SortedMap<Int, Run<Value>>, end: Int, run: Run<Value>) {
  require runs.size < Size.max_items()
  claim never panics

  _ = runs.put(end, run)
}

fn RangeMap.first_ending_after(self, number: Int) -> (Int, Run<Value>)? {
  claim if result is some((end, run)) { number < end and identical(@runs.value_of(end), some(run)) }
  claim every entry in @runs.entries() {
    if number < entry.key { result is some((end, _)) and end <= entry.key }
  }

  var later = @runs.iter().greater_than(number)
  entry = try later.next()
  (entry.key, entry.value)
}

pub type RangeSet = RangeMap<()>

// Moves the runs of the smaller set to the larger, so that in any series of unions, each run is
// moved O(log n) times on average.
pub fn union(take a: RangeSet, take b: RangeSet) -> RangeSet {
  claim every number: Int {
    result.has(number) == ((old a).has(number) or (old b).has(number))
  }

  if a.runs.size < b.runs.size { swap(edit a, edit b) }
  spec larger = a
  spec var done = 0
  for entry in b.runs.iter() {
    invariant 0 <= done <= b.runs.entries().size
      and identical(_rest.remaining(), b.runs.entries()[done..])
    invariant every number: Int {
      a.has(number)
        == (larger.has(number)
          or any moved in b.runs.entries()[..done] { moved.value.start <= number < moved.key })
    }

    spec done += 1
    a.put(Range { start: entry.value.start, end: entry.key }, ())
  }

  a
}

// The claims above are written in terms of these definitions, which are never compiled.

pub spec fn RangeMap.gives(self, number: Int, value: Value) -> Bool {
  any entry in @runs.entries() {
    entry.value.start <= number < entry.key and identical(entry.value.value, value)
  }
}

pub spec fn RangeMap.has(self, number: Int) -> Bool {
  any value: Value { @gives(number, value) }
}

spec fn are_disjoint<Value: Plain>(runs: SortedMap<Int, Run<Value>>) -> Bool {
  every entry in runs.entries() {
    0 <= entry.value.start < entry.key <= Size.max_items() and every other in runs.entries() {
      if other.key < entry.key { other.key <= entry.value.start }
    }
  }
}

// A SortedMap panics if it gets too many keys, but there aren't that many numbers.
proof fn there_is_room<Value: Plain>(runs: SortedMap<Int, Run<Value>>, end: Int) {
  require runs.is_valid(), are_disjoint(runs), 0 < end <= Size.max_items()
  claim runs.has(end) or runs.size < Size.max_items()

  pigeonhole_in_range(runs.entries(), entry => entry.key, 1, Size.max_items() + 1)
}
