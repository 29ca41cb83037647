// Numbers the kinds so that each one and all those below it make one range.

import ./kinds { Ancestry, Kind }

// The numbers from start up to, but not including, end.
pub data Range { start: Size, end: Size }

// Returns what's left of a range without some others inside it, which may overlap.
pub fn Range.without(self, take holes: List<Range>) -> List<Range> {
  holes.sort_by(hole => hole.start)
  var rest = List<Range>(), start = @start
  for hole in holes {
    if start < hole.start { rest.push(Range { start, end: hole.start }) }
    start = max(start, hole.end)
  }

  if start < @end { rest.push(Range { start, end: @end }) }
  rest
}

// Each kind's range starts with its own number, and goes on with those of the kinds below it.
pub type Numbering { pub readonly kinds: Ancestry, ranges: List<Range> }

pub fn Numbering.new(kinds: Ancestry) -> Numbering {
  count = kinds.size()

  // A parent is older than its children, so going backward, each size is known before it's needed.
  var sizes = List<Size>.filled(count, 1), offsets = List<Size>.filled(count, 0)
  for id in reverse 1..count {
    parent = kinds.parent_id(id)
    offsets[id] = sizes[parent]
    sizes[parent] += sizes[id]
  }

  var ranges: List<Range> = [Range { start: 0, end: sizes[0] }]
  for id in 1..count {
    start = ranges[kinds.parent_id(id)].start + offsets[id]
    ranges.push(Range { start, end: start + sizes[id] })
  }

  Numbering { kinds, ranges }
}

pub fn Numbering.range(self, kind: Kind) -> Range {
  proved require @kinds.has(kind)

  @ranges[kind.id]
}

pub fn Numbering.number(self, kind: Kind) -> Size {
  proved require @kinds.has(kind)

  @range(kind).start
}
