import handlers { Handler, Kind, Kinds, Reason, Region, any_kind, unreachable_handlers }

fn catching(start: Int, end: Int, kinds: [Kind]) -> Region<Int> {
  Region { start, end, handlers: kinds.map(kind => Handler { kind, action: 0 }) }
}

// Each report's region, handler and reason.
fn reports(kinds: Kinds, regions: [Region<Int>]) -> List<(Int, Int, Reason)> {
  unreachable_handlers(kinds, regions)
    .map(report => (Int(report.id.region), Int(report.id.handler), report.reason))
}

test "a handler is hidden by an earlier one for the same kind or a wider one" {
  var kinds = Kinds.new()
  io = kinds.add("io")
  timeout = kinds.add("timeout", io)
  expect reports(kinds, [catching(0, 4, [io, timeout, any_kind, io])])
    == [(0, 1, :earlier_handler(0)), (0, 3, :earlier_handler(0))]
}

test "of several earlier handlers that catch a kind, the first is named" {
  var kinds = Kinds.new()
  io = kinds.add("io")
  timeout = kinds.add("timeout", io)
  expect reports(kinds, [catching(0, 4, [io, io, any_kind, timeout, timeout])])
    == [(0, 1, :earlier_handler(0)), (0, 3, :earlier_handler(0)), (0, 4, :earlier_handler(0))]
}

test "catching every subkind first doesn't hide a handler, as its own kind can be signaled" {
  var kinds = Kinds.new()
  io = kinds.add("io")
  timeout = kinds.add("timeout", io)
  expect reports(kinds, [catching(0, 4, [timeout, io]), catching(0, 4, [timeout])])
    == [(0, 0, :inner_regions)]
}

test "inner regions at different depths hide a handler together" {
  var kinds = Kinds.new()
  io = kinds.add("io")
  regions = [
    catching(0, 9, [io]),
    catching(0, 3, [any_kind]),
    catching(3, 9, []),
    catching(3, 5, [io]),
    catching(5, 9, [io]),
  ]
  expect reports(kinds, regions) == [(0, 0, :inner_regions)]
}

test "one position that inner regions miss is enough to reach a handler" {
  gap = each(0, 4, 8)
  regions = [
    catching(0, 9, [any_kind]),
    catching(0, gap, [any_kind]),
    catching(gap + 1, 9, [any_kind]),
  ]
  expect reports(Kinds.new(), regions).all(((region, _, _)) => region != 0)
}

test "of several reasons, an empty region comes first, and then an earlier handler" {
  twice = [any_kind, any_kind]
  expect reports(Kinds.new(), [
    catching(0, 4, twice),
    catching(0, 4, [any_kind]),
    catching(2, 2, twice),
  ])
    == [
      (0, 0, :inner_regions),
      (0, 1, :earlier_handler(0)),
      (2, 0, :empty_region),
      (2, 1, :empty_region),
    ]
}

test "each reason is put in words" {
  regions = [
    catching(0, 4, [any_kind]),
    catching(0, 4, [any_kind, any_kind]),
    catching(2, 2, [any_kind]),
  ]
  expect unreachable_handlers(Kinds.new(), regions).map(report => "{report}") == [
    "handler 0 of region 0 is never reached, as inner regions catch its kind at every position",
    "handler 1 of region 1 is never reached, as handler 0 catches its kind first",
    "handler 0 of region 2 is never reached, as its region is empty",
  ]
}

test "regions that partly overlap are refused" {
  expect reports(Kinds.new(), [catching(0, 5, []), catching(4, 6, [])]) fails :partial_overlap(0, 1)
}
