test "a range that's put or removed cuts into those that it overlaps" {
  var map = RangeMap<Int>.new()
  map.put(Range { start: 0, end: 6 }, 1)
  map.put(Range { start: 2, end: 4 }, 2)
  expect map.remove(Range { start: 3, end: 5 })
  expect not map.remove(Range { start: 3, end: 5 })
  expect List.filled_by(7, n => map.get(n) else 0) == [1, 1, 2, 0, 0, 1, 0]
}

type Small = Int where 0 <= it <= 7

// It removes its range if it has no value.
data Edit { start: Small, extra: Small, value: Small? }

fn Edit.range(self) -> Range { Range { start: @start, end: @start + 1 + @extra } }

test "a map has the same values as a list that's edited a number at a time" (edits: List<Edit>) {
  var map = RangeMap<Small>.new(), list = List<Small?>.filled(16, none)
  for change in edits {
    range = change.range()
    if change.value is some(value) {
      map.put(range, value)
    } else {
      expect map.remove(range) == list[range.start..range.end].any(value => value is not none)
    }

    for number in range.start..range.end { list[number] = change.value }
    expect List.filled_by(16, number => map.get(number)) == list
  }
}

fn set_of(edits: [Edit]) -> RangeSet {
  var set = RangeSet.new()
  for change in edits {
    if change.value is none { _ = set.remove(change.range()) } else { set.put(change.range(), ()) }
  }

  set
}

test "a union has the numbers of either set" (first: List<Edit>, second: List<Edit>) {
  (a, b) = (set_of(first), set_of(second))
  both = union(a, b)
  for number in 0..16 {
    expect both.get(number) == (a.get(number) else b.get(number))
  }
}
