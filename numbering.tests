import ./kinds { Kinds, any_kind }

test "a kind's range has those below it, even if another was added between them" {
  var kinds = Kinds.new()
  io = kinds.add("io")
  parse = kinds.add("parse")
  timeout = kinds.add("timeout", io)
  numbering = Numbering.new(kinds.ancestry)
  expect [any_kind, parse, io, timeout].map(kind => numbering.number(kind)) == [0, 1, 2, 3]
  expect [any_kind, parse, io, timeout].map(kind => numbering.range(kind).end) == [4, 2, 4, 4]
}

test "a range has just the numbers of its kind and of those below it" (parents: List<u8>) {
  var kinds = Kinds.new(), all: List<Kind> = [any_kind]
  for pick in parents { all.push(kinds.add("kind {all.size}", all[pick % all.size])) }

  numbering = Numbering.new(kinds.ancestry)
  expect all.map(kind => Int(numbering.number(kind))).sorted() == List.filled_by(all.size, n => n)
  for above in all {
    range = numbering.range(above)
    for kind in all {
      expect (range.start <= numbering.number(kind) < range.end) == kinds.is_a(kind, above)
    }
  }
}

test "holes can be in any order, and can touch, repeat or lie inside one another" {
  holes = [(7, 9), (2, 5), (3, 4), (5, 6), (7, 9)].map(((start, end)) => Range { start, end })
  expect Range { start: 0, end: 9 }.without(holes)
    == [Range { start: 0, end: 2 }, Range { start: 6, end: 7 }]
}
