// Numbers the kinds so that each one and all those below it make one range.

import ./kinds { Ancestry, Kind, all_descend_from_any_kind }

// The numbers from start up to, but not including, end.
pub data Range { start: Size, end: Size }

// Returns what's left of a range without some others inside it, which may overlap.
pub fn Range.without(self, take holes: List<Range>) -> List<Range> {
  proved require every hole in holes { hole.start < hole.end and hole.start < @end }
  claim every range in result { @start <= range.start < range.end <= @end }
  claim every number: Int {
    is_in_any(result, number) == (@has(number) and not is_in_any(old holes, number))
  }

  holes.sort_by(hole => hole.start)
  var rest = List<Range>(), start = @start
  for at, hole in holes {
    invariant @start <= start and every range in rest { @start <= range.start < range.end <= @end }
    invariant every done in 0..at { holes[done].end <= start }
    invariant every number: Int {
      is_in_any(rest, number) == (@has(number) and number < start and not is_in_any(holes, number))
    }

    if start < hole.start { rest.push(Range { start, end: hole.start }) }
    start = max(start, hole.end)
  }

  if start < @end { rest.push(Range { start, end: @end }) }
  rest
}

// Each kind's range starts with its own number, and goes on with those of the kinds below it.
pub type Numbering { pub readonly kinds: Ancestry, ranges: List<Range> }
  claim is_layout(@kinds, @ranges)

pub fn Numbering.new(kinds: Ancestry) -> Numbering {
  claim identical(result.kinds, kinds)

  count = kinds.size()

  // A parent is older than its children, so going backward, each size is known before it's needed.
  var sizes = List<Size>.filled(count, 1), offsets = List<Size>.filled(count, 0)
  for id in reverse 1..count {
    invariant sizes[..id].sum() == count and every size in sizes { size > 0 }
    invariant are_packed(kinds, sizes, offsets, id)

    parent = kinds.parent_id(id)
    offsets[id] = sizes[parent]
    sizes[parent] += sizes[id]
  }

  var ranges: List<Range> = [Range { start: 0, end: sizes[0] }]
  for id in 1..count {
    invariant ranges.size == id and ranges[0].start == 0
    invariant every done, range in ranges {
      range.end == range.start + sizes[done] and range.end <= count
    }

    invariant every done in 1..id {
      ranges[done].start == ranges[kinds.parent_id(done)].start + offsets[done]
    }

    start = ranges[kinds.parent_id(id)].start + offsets[id]
    ranges.push(Range { start, end: start + sizes[id] })
  }

  prove every id, range in ranges {
    every number in range.start + 1..range.end { is_in_child(kinds, ranges, id, number) }
  } by {
    prove is_at_child(kinds, sizes, offsets, 1, id, number - range.start)
  }

  Numbering { kinds, ranges }
}

pub fn Numbering.range(self, kind: Kind) -> Range {
  proved require @kinds.has(kind)
  claim result.start == @number_of(kind) and result.start < result.end <= @kinds.size()
  claim every other: Kind {
    if @kinds.has(other) {
      result.has(@number_of(other)) == @kinds.descends(other, kind)
    }
  } by {
    ranges_follow_descent(@kinds, @ranges, other, kind)
  }

  claim every number in result.start..result.end { @is_used(number) } by {
    numbers_are_used(self, kind.id, number)
  }

  @ranges[kind.id]
}

pub fn Numbering.number(self, kind: Kind) -> Size {
  proved require @kinds.has(kind)
  claim result == @number_of(kind)

  @range(kind).start
}

// The claims above are written in terms of these definitions, which are never compiled.

pub spec fn Range.has(self, number: Int) -> Bool { @start <= number < @end }

pub spec fn is_in_any(ranges: [Range], number: Int) -> Bool {
  any range in ranges { range.has(number) }
}

pub spec fn Numbering.number_of(self, kind: Kind) -> Int { @ranges.get(kind.id)?.start else -1 }

pub spec fn Numbering.is_used(self, number: Int) -> Bool {
  any kind: Kind { @kinds.has(kind) and @number_of(kind) == number }
}

// After its first number, each kind's range is made of its children's, from youngest to oldest.
spec fn is_layout(kinds: Ancestry, ranges: [Range]) -> Bool {
  ranges.size == kinds.size()
    and (every range in ranges { range.start < range.end <= ranges.size })
    and (every id in 1..ranges.size {
      parent = ranges[kinds.parent_id(id)]
      parent.start < ranges[id].start and ranges[id].end <= parent.end
    })
    and (every younger in 1..ranges.size {
      every older in 1..younger {
        if kinds.parent_id(older) == kinds.parent_id(younger) {
          ranges[younger].end <= ranges[older].start
        }
      }
    })
    and every id, range in ranges {
      every number in range.start + 1..range.end { is_in_child(kinds, ranges, id, number) }
    }
}

spec fn is_in_child(kinds: Ancestry, ranges: [Range], id: Int, number: Int) -> Bool {
  require ranges.size == kinds.size()

  any child in 1..ranges.size { kinds.parent_id(child) == id and ranges[child].has(number) }
}

// The same, for the children from `first` on, with each range measured from its parent's start.
spec fn are_packed(kinds: Ancestry, sizes: [Size], offsets: [Size], first: Int) -> Bool {
  require sizes.size == kinds.size(), offsets.size == kinds.size(), first >= 1

  (every id in first..sizes.size {
    0 < offsets[id] and offsets[id] + sizes[id] <= sizes[kinds.parent_id(id)]
  })
    and (every younger in first..sizes.size {
      every older in first..younger {
        if kinds.parent_id(older) == kinds.parent_id(younger) {
          offsets[younger] + sizes[younger] <= offsets[older]
        }
      }
    })
    and every id, size in sizes {
      every offset in 1..size { is_at_child(kinds, sizes, offsets, first, id, offset) }
    }
}

spec fn is_at_child(
  kinds: Ancestry,
  sizes: [Size],
  offsets: [Size],
  first: Int,
  id: Int,
  offset: Int,
) -> Bool {
  require sizes.size == kinds.size(), offsets.size == kinds.size(), first >= 1

  any child in first..sizes.size {
    kinds.parent_id(child) == id and offsets[child] <= offset < offsets[child] + sizes[child]
  }
}

// Two kinds' ranges are disjoint, unless one is below the other, and then it's inside.
proof fn ranges_follow_descent(kinds: Ancestry, ranges: [Range], low: Kind, high: Kind) {
  require is_layout(kinds, ranges), kinds.has(high)
  decreases high.id
  claim if kinds.has(low) {
    ranges[high.id].has(ranges[low.id].start) == kinds.descends(low, high)
  }

  descendants_are_inside(kinds, ranges, low, high)
  if kinds.parent_of(high) is some(parent) {
    ranges_follow_descent(kinds, ranges, low, parent)
    if low != parent and kinds.descends(low, parent) {
      descendants_are_inside(kinds, ranges, low, child_toward(kinds, parent, low))
    }
  } else {
    all_descend_from_any_kind(kinds, low)
  }
}

proof fn descendants_are_inside(kinds: Ancestry, ranges: [Range], low: Kind, high: Kind) {
  require is_layout(kinds, ranges)
  decreases low.id
  claim if kinds.descends(low, high) {
    ranges[high.id].start <= ranges[low.id].start and ranges[low.id].end <= ranges[high.id].end
  }

  if kinds.parent_of(low) is some(parent) { descendants_are_inside(kinds, ranges, parent, high) }
}

// The child of a kind that another is, or is below.
spec fn child_toward(kinds: Ancestry, high: Kind, low: Kind) -> Kind {
  decreases low.id
  claim if low != high and kinds.descends(low, high) {
    kinds.parent_of(result) == high and kinds.descends(low, result)
  }

  if kinds.parent_of(low) is some(parent) and parent != high {
    child_toward(kinds, high, parent)
  } else {
    low
  }
}

proof fn numbers_are_used(numbering: Numbering, id: Int, number: Int) {
  spec kinds = numbering.kinds
  spec ranges = numbering.ranges

  require 0 <= id < numbering.ranges.size, numbering.ranges[id].has(number)
  decreases numbering.ranges.size - id

  claim numbering.is_used(number)

  if number == ranges[id].start {
    prove kinds.has(kinds.kind_at(id)) and numbering.number_of(kinds.kind_at(id)) == number
  } else {
    prove every child in 1..ranges.size {
      if kinds.parent_id(child) == id and ranges[child].has(number) { numbering.is_used(number) }
    } by {
      numbers_are_used(numbering, child, number)
    }
  }
}
