test "a kind is itself and each of its ancestors, and nothing else" {
  var kinds = Kinds.new()
  io = kinds.add("io")
  parse = kinds.add("parse")
  timeout = kinds.add("timeout", io)
  expect [timeout, io, any_kind].all(ancestor => kinds.is_a(timeout, ancestor))
  expect not kinds.is_a(timeout, parse) and not kinds.is_a(parse, io)
  expect not kinds.is_a(io, timeout) and not kinds.is_a(any_kind, io)
}

test "kinds are found by name" {
  var kinds = Kinds.new()
  io = kinds.add("io")
  expect kinds.find("io") == io and kinds.find("any") == any_kind and kinds.find("IO") is none
  expect kinds.name(io) == "io" and kinds.name(any_kind) == "any"
}

test "a name can't be used twice" {
  var kinds = Kinds.new()
  io = kinds.add("io")
  expect kinds.add("io", io) fails :duplicate_name("io")
  expect kinds.add("any") fails :duplicate_name("any")
  expect kinds.find("io") == io and kinds.add("parse").id == 2
}

test "a kind from a larger hierarchy is unknown" {
  var larger = Kinds.new(), kinds = Kinds.new()
  stranger = larger.add("stranger")
  expect kinds.add("child", stranger) fails :unknown_kind(_)
  expect kinds.name(stranger) fails :unknown_kind(_)
  expect kinds.find("child") is none and not kinds.is_a(stranger, any_kind)
}

test "a kind from another hierarchy is unknown, even if this one has a kind with its number" {
  var kinds = Kinds.new(), others = Kinds.new()
  network = kinds.add("network")
  parse = others.add("parse")
  expect parse.id == network.id and parse != network and not kinds.has(parse)
  expect kinds.add("child", parse) fails :unknown_kind(_)
  expect kinds.name(parse) fails :unknown_kind(_)
  expect not kinds.is_a(parse, network) and not kinds.is_a(network, parse)
  expect not kinds.is_a(parse, any_kind)
}

test "errors say what's wrong" {
  expect "{KindError.duplicate_name("io")}" == `there is already a kind named "io"`
  expect "{KindError.unknown_kind(Kind { ..any_kind, id: 7 })}"
    == "kind 7 comes from another hierarchy, or was added after compiling"
}

// With so few names, a list of calls often repeats one.
const names: List<Text> = ["any", "io", "IO", "io ", ""]

type Pick = Int where 0 <= it <= 4

test "find and name give back what add was given" (calls: List<(Pick, Pick)>) {
  var kinds = Kinds.new(), added: List<(Text, Kind)> = [("any", any_kind)]
  for (name_pick, parent_pick) in calls {
    (name, parent) = (names[name_pick], added[parent_pick % added.size].1)
    if added.any(pair => pair.0 == name) {
      expect kinds.add(name, parent) fails :duplicate_name(_)
    } else {
      added.push((name, kinds.add(name, parent)))
    }

    for known in names {
      expect kinds.find(known) == added.first_where(pair => pair.0 == known)?.1
    }

    for (known, kind) in added { expect kinds.name(kind) == known }
  }
}

// Most kinds go below one of the last few, so that the hierarchy gets deep enough for long jumps.
test "is_a agrees with going from parent to parent, however deep it is" (picks: List<Pick>) {
  var kinds = Kinds.new(), all: List<Kind> = [any_kind], lineages: List<Set<Int>> = [Set.of([0])]
  for id in 1..70 {
    parent = max(id - 1 - (picks.get(id % max(picks.size, 1)) else 0), 0)
    all.push(kinds.add("kind {id}", all[parent]))
    lineages.push(lineages[parent].union(Set.of([id])))
  }

  for kind in all {
    for above in all {
      expect kinds.is_a(kind, above) == lineages[kind.id].has(above.id)
    }
  }
}
