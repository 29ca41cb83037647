import ./kinds { Kinds, any_kind }

test "a search goes on through the ranges of a kind and of those above it" {
  var kinds = Kinds.new()
  io = kinds.add("io")
  timeout = kinds.add("timeout", io)
  var coverage = Coverage.new(kinds.ancestry)
  coverage.add(7, 9, any_kind)
  coverage.add(4, 6, timeout)
  coverage.add(2, 4, any_kind)
  coverage.add(0, 2, io)
  expect [any_kind, io, timeout].map(kind => coverage.first_uncaught(0, kind)) == [0, 4, 6]
  expect [5, 6, 7].map(from => coverage.first_uncaught(from, timeout)) == [6, 6, 9]
}

type Small = Int where 0 <= it <= 4

// A range starts `back` positions to the left of the one before it.
data Draft { back: Small, width: Small, kind: Small }

test "a search finds the same position as trying each in turn" (
  parents: [Small; 4],
  drafts: List<Draft>,
) {
  var kinds = Kinds.new(), all: List<Kind> = [any_kind]
  for pick in parents { all.push(kinds.add("kind {all.size}", all[pick % all.size])) }

  var coverage = Coverage.new(kinds.ancestry), ranges = List<(Int, Int, Kind)>(), left = 0
  for draft in drafts {
    left -= draft.back
    ranges.push((left, left + 1 + draft.width, all[draft.kind]))
    coverage.add(left, left + 1 + draft.width, all[draft.kind])
  }

  for kind in all {
    var uncaught = 5
    for position in reverse left - 1..5 {
      is_caught =
        ranges.any(((start, end, above)) => start <= position < end and kinds.is_a(kind, above))
      if not is_caught { uncaught = position }
      expect coverage.first_uncaught(position, kind) == uncaught
    }
  }
}
