import ./regions { Handler, HandlerId }

fn nest_ranges(ranges: [(Int, Int)]) -> Nesting {
  nest(Kinds.new(), ranges.map(((start, end)) => Region<Int> { start, end }))
}

// Each region in the order that they open, with the region around it.
fn tree(ranges: [(Int, Int)]) -> List<(Int, Int?)> {
  nesting = nest_ranges(ranges)
  var pairs = List<(Int, Int?)>()
  for index, span in nesting.spans {
    pairs.push((span.region, nesting.parents[index].map(outer => Int(nesting.spans[outer].region))))
  }

  pairs
}

test "regions can be listed in any order" {
  expect tree([(6, 9), (2, 3), (0, 9), (0, 6)]) == [(2, none), (3, 2), (1, 3), (0, 2)]
}

test "regions that only touch are side by side" {
  expect tree([(3, 6), (0, 3)]) == [(1, none), (0, none)]
}

test "of regions with the same range, the later is inside" {
  expect tree([(1, 4), (1, 4), (1, 4)]) == [(0, none), (1, 0), (2, 1)]
}

test "empty regions are left out" {
  expect tree([]) == []
  expect tree([(2, 2), (0, 4), (4, 4)]) == [(1, none)]
}

test "any Int can be a position" {
  (low, high) = (Int.min_value(), Int.max_value())
  expect tree([(low, low), (low, 0), (low, high), (high, high)]) == [(2, none), (1, 2)]
}

test "regions that partly overlap are refused, with the one that starts first named first" {
  expect nest_ranges([(0, 5), (4, 6)]) fails :partial_overlap(0, 1)
  expect nest_ranges([(4, 6), (0, 9), (1, 2), (0, 5)]) fails :partial_overlap(3, 0)
}

test "a region that ends before it starts is refused" {
  expect nest_ranges([(0, 5), (3, 2)]) fails :backward(1)
}

test "a handler for an unknown kind is refused, even in an empty region" {
  var larger = Kinds.new()
  handlers: List<Handler<Int>> = [Handler { kind: larger.add("stranger"), action: 7 }]
  expect nest(Kinds.new(), [Region { start: 0, end: 0, handlers }]) fails :unknown_kind(HandlerId {
    region: 0,
    handler: 0,
  })
}

// Goes by the positions that two ranges cover, and not by comparing their ends.
fn share_only_some(a: (Int, Int), b: (Int, Int)) -> Bool {
  var in_both = 0
  for position in a.0..a.1 {
    if b.0 <= position < b.1 { in_both += 1 }
  }

  0 < in_both < min(a.1 - a.0, b.1 - b.0)
}

test "four small ranges are refused exactly when two of them partly overlap" {
  var all = List<(Int, Int)>()
  for start in 0..5 {
    for end in start..5 { all.push((start, end)) }
  }

  for n in 0..all.size.pow(4) {
    ranges = List.filled_by(4, digit => all[n / all.size.pow(digit) % all.size])
    _ = nest_ranges(ranges) catch refusal {
      expect refusal is :partial_overlap(a, b) and share_only_some(ranges[a], ranges[b])
      continue
    }

    expect not ranges.any(a => ranges.any(b => share_only_some(a, b)))
  }
}

test "refusals say what's wrong" {
  expect "{Refusal.backward(2)}" == "region 2 ends before it starts"
  expect "{Refusal.partial_overlap(3, 0)}" == "regions 3 and 0 partly overlap"
  expect "{Refusal.unknown_kind(HandlerId { region: 4, handler: 1 })}"
    == "handler 1 of region 4 is for an unknown kind"
  expect "{Refusal.left_out_unknown(HandlerId { region: 4, handler: 1 })}"
    == "handler 1 of region 4 leaves out an unknown kind"
  expect "{Refusal.left_out_not_below(HandlerId { region: 4, handler: 1 })}"
    == "handler 1 of region 4 leaves out a kind that isn't below its own"
}

// Each piece's range, and the region that's innermost there.
fn cut(ranges: [(Int, Int)]) -> List<(Int, Int, Int)> {
  nesting = nest_ranges(ranges)
  nesting.pieces().map(piece => (piece.start, piece.end, Int(nesting.spans[piece.span].region)))
}

test "an outer region resumes after an inner one" {
  expect cut([(0, 9), (2, 7), (3, 4)]) == [(0, 2, 0), (2, 3, 1), (3, 4, 2), (4, 7, 1), (7, 9, 0)]
}

test "regions that share an end leave no empty piece" {
  expect cut([(0, 6), (0, 3), (3, 6), (3, 6)]) == [(0, 3, 1), (3, 6, 3)]
}

test "positions outside every region are in no piece" {
  expect cut([]) == []
  expect cut([(5, 6), (-2, 1)]) == [(-2, 1, 1), (5, 6, 0)]
}

test "a piece can reach the largest Int" {
  (low, high) = (Int.min_value(), Int.max_value())
  expect cut([(low, high), (0, 1)]) == [(low, 0, 0), (0, 1, 1), (1, high, 0)]
}
