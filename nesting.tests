fn nest_ranges(ranges: [(Int, Int)]) -> Nesting {
  nest(Kinds.new(), ranges.map(((start, end)) => Region<Int> { start, end }))
}

// Each region in the order that they open, with the region around it.
fn tree(ranges: [(Int, Int)]) -> List<(Int, Int?)> {
  nesting = nest_ranges(ranges)
  var pairs = List<(Int, Int?)>()
  for index, span in nesting.spans {
    pairs.push((span.region, nesting.parents[index].map(outer => Int(nesting.spans[outer].region))))
  }

  pairs
}

test "regions can be listed in any order" {
  expect tree([(6, 9), (2, 3), (0, 9), (0, 6)]) == [(2, none), (3, 2), (1, 3), (0, 2)]
}

test "regions that only touch are side by side" {
  expect tree([(3, 6), (0, 3)]) == [(1, none), (0, none)]
}

test "of regions with the same range, the later is inside" {
  expect tree([(1, 4), (1, 4), (1, 4)]) == [(0, none), (1, 0), (2, 1)]
}

test "empty regions are left out" {
  expect tree([]) == []
  expect tree([(2, 2), (0, 4), (4, 4)]) == [(1, none)]
}

test "any Int can be a position" {
  (low, high) = (Int.min_value(), Int.max_value())
  expect tree([(low, low), (low, 0), (low, high), (high, high)]) == [(2, none), (1, 2)]
}

// Each piece's range, and the region that's innermost there.
fn cut(ranges: [(Int, Int)]) -> List<(Int, Int, Int)> {
  nesting = nest_ranges(ranges)
  nesting.pieces().map(piece => (piece.start, piece.end, Int(nesting.spans[piece.span].region)))
}

test "an outer region resumes after an inner one" {
  expect cut([(0, 9), (2, 7), (3, 4)]) == [(0, 2, 0), (2, 3, 1), (3, 4, 2), (4, 7, 1), (7, 9, 0)]
}

test "regions that share an end leave no empty piece" {
  expect cut([(0, 6), (0, 3), (3, 6), (3, 6)]) == [(0, 3, 1), (3, 6, 3)]
}

test "positions outside every region are in no piece" {
  expect cut([]) == []
  expect cut([(5, 6), (-2, 1)]) == [(-2, 1, 1), (5, 6, 0)]
}

test "a piece can reach the largest Int" {
  (low, high) = (Int.min_value(), Int.max_value())
  expect cut([(low, high), (0, 1)]) == [(low, 0, 0), (0, 1, 1), (1, high, 0)]
}
