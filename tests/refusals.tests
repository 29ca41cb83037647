// Which fault a refusal names, when the regions have several.
import handlers { Kinds, Refusal, Region, any_kind, compile, unreachable_handlers }

import ./helpers { catching, id, region, stranger }

fn unknown(region: Size, handler: Size) -> Refusal { :unknown_kind(id(region, handler)) }

fn compile_refusal(regions: [Region<Text>]) -> Refusal? {
  _ = compile(Kinds.new(), regions) catch refusal { return refusal }
  none
}

fn report_refusal(regions: [Region<Text>]) -> Refusal? {
  _ = unreachable_handlers(Kinds.new(), regions) catch refusal { return refusal }
  none
}

fn expect_refusal(regions: [Region<Text>], expected: Refusal?) {
  expect compile_refusal(regions) == expected and report_refusal(regions) == expected
}

test "a fault of one region is named before an overlap that's listed earlier" {
  expect_refusal([region(0, 5), region(4, 6), region(9, 8)], :backward(2))
  expect_refusal([region(0, 5), region(4, 6), catching(8, 9, [stranger()])], unknown(2, 0))
}

test "backward ranges and unknown kinds go by the order of the list" {
  expect_refusal([region(9, 8), catching(0, 1, [stranger()]), region(1, 0)], :backward(0))
  expect_refusal([catching(8, 9, [stranger()]), region(1, 0)], unknown(0, 0))
  expect_refusal([catching(0, 1, [any_kind, stranger(), stranger()])], unknown(0, 1))
}

test "a region's range is checked before its handlers" {
  expect_refusal([catching(1, 0, [stranger()])], :backward(0))
}

test "the overlap that begins furthest left is named, wherever its first region starts" {
  expect_refusal([region(0, 7), region(6, 9), region(1, 3), region(2, 4)], :partial_overlap(2, 3))
}

test "of overlaps that begin together, the outermost second and innermost first are named" {
  expect_refusal([region(0, 5), region(1, 4), region(3, 6), region(3, 7)], :partial_overlap(1, 3))
  expect_refusal([region(0, 2), region(0, 2), region(1, 3), region(1, 3)], :partial_overlap(1, 2))
}

// Lists every fault, in the order that NOTES.md gives. Only any_kind is known.
fn faults(regions: [Region<Text>]) -> List<Refusal> {
  var found = List<Refusal>(), overlaps = List<(Size, Size)>()
  for a, first in regions {
    if first.end < first.start { found.push(:backward(a)) }
    for at, handler in first.handlers {
      if handler.kind != any_kind { found.push(unknown(a, at)) }
    }

    for b, second in regions {
      if first.start < second.start < first.end < second.end { overlaps.push((a, b)) }
    }
  }

  overlaps.sort_by(
    ((a, b)) => ((regions[b].start, -regions[b].end, b), (regions[a].end - regions[a].start, -a))
  )
  for (a, b) in overlaps { found.push(:partial_overlap(a, b)) }
  found
}

test "any four small regions are refused for the first of their faults" {
  var choices: List<Region<Text>> = [
    region(1, 0),
    catching(0, 2, [any_kind, stranger()]),
    catching(2, 1, [stranger()]),
  ]
  for start in 0..5 {
    for end in start..5 { choices.push(region(start, end)) }
  }

  for n in 0..choices.size.pow(4) {
    regions = List.filled_by(4, digit => choices[n / choices.size.pow(digit) % choices.size])
    expect_refusal(regions, faults(regions).first())
  }
}
