// Which regions are refused, and which fault is named when they have several.
import handlers { Kinds, Refusal, Region, any_kind, compile, unreachable_handlers }

import ./helpers { auth, catching, disk, id, kinds, network, on, region, stranger, timeout }

fn unknown(region: Size, handler: Size) -> Refusal { :unknown_kind(id(region, handler)) }

fn compile_refusal(known: Kinds, regions: [Region<Text>]) -> Refusal? {
  _ = compile(known, regions) catch refusal { return refusal }
  none
}

fn report_refusal(known: Kinds, regions: [Region<Text>]) -> Refusal? {
  _ = unreachable_handlers(known, regions) catch refusal { return refusal }
  none
}

// Both calls have to refuse the regions in this way, or both accept them if it's none.
fn expect_refusal(regions: [Region<Text>], expected: Refusal?, known: Kinds = kinds) {
  expect compile_refusal(known, regions) == expected and report_refusal(known, regions) == expected
}

test "regions that partly overlap are refused, with the one that starts first named first" {
  expect_refusal([region(0, 5), region(4, 6)], :partial_overlap(0, 1))
  expect_refusal([region(4, 6), region(0, 9), region(1, 2), region(0, 5)], :partial_overlap(3, 0))
}

test "a region that ends before it starts is refused" {
  expect_refusal([region(0, 5), region(3, 2)], :backward(1))
}

test "a handler for an unknown kind is refused, even in an empty region" {
  expect_refusal([catching(0, 0, [stranger()])], unknown(0, 0), known: each(Kinds.new(), kinds))
}

test "a kind that's left out has to be strictly below the handler's own, even in an empty region" {
  handler = on(network, but: [each(network, any_kind, disk)])
  expect_refusal([region(0, each(0, 4), [handler])], :left_out_not_below(id(0, 0)))
}

test "refusals say what's wrong" {
  expect "{Refusal.backward(2)}" == "region 2 ends before it starts"
  expect "{Refusal.partial_overlap(3, 0)}" == "regions 3 and 0 partly overlap"
  expect "{Refusal.unknown_kind(id(4, 1))}" == "handler 1 of region 4 is for an unknown kind"
  expect "{Refusal.left_out_unknown(id(4, 1))}"
    == "handler 1 of region 4 leaves out an unknown kind"
  expect "{Refusal.left_out_not_below(id(4, 1))}"
    == "handler 1 of region 4 leaves out a kind that isn't below its own"
}

test "a fault of one region is named before an overlap that's listed earlier" {
  expect_refusal([region(0, 5), region(4, 6), region(9, 8)], :backward(2))
  expect_refusal([region(0, 5), region(4, 6), catching(8, 9, [stranger()])], unknown(2, 0))
}

test "backward ranges and unknown kinds go by the order of the list" {
  expect_refusal([region(9, 8), catching(0, 1, [stranger()]), region(1, 0)], :backward(0))
  expect_refusal([catching(8, 9, [stranger()]), region(1, 0)], unknown(0, 0))
  expect_refusal([catching(0, 1, [any_kind, stranger(), stranger()])], unknown(0, 1))
}

test "a region's range is checked before its handlers" {
  expect_refusal([catching(1, 0, [stranger()])], :backward(0))
}

test "an unknown kind wins over one that isn't below, and the handler's own comes first" {
  leaves_out = each([disk, stranger()], [stranger(), disk])
  expect_refusal([region(0, 4, [on(network, but: leaves_out)])], :left_out_unknown(id(0, 0)))
  expect_refusal([region(0, 4, [on(stranger(), but: leaves_out)])], unknown(0, 0))
}

test "a fault in what's left out takes the same turn as a handler's unknown kind" {
  (not_below, strange) = (on(timeout, but: [auth]), on(stranger()))
  expect_refusal(
    [region(0, 4), region(2, 6), region(7, 7, [not_below]), region(9, 8)],
    :left_out_not_below(id(2, 0)),
  )
  expect_refusal([region(9, 8, [not_below])], :backward(0))
  expect_refusal([region(0, 4, [on(disk), not_below, strange])], :left_out_not_below(id(0, 1)))
  expect_refusal([region(0, 4, [strange, not_below])], unknown(0, 0))
}

test "the overlap that begins furthest left is named, wherever its first region starts" {
  expect_refusal([region(0, 7), region(6, 9), region(1, 3), region(2, 4)], :partial_overlap(2, 3))
}

test "of overlaps that begin together, the outermost second and innermost first are named" {
  expect_refusal([region(0, 5), region(1, 4), region(3, 6), region(3, 7)], :partial_overlap(1, 3))
  expect_refusal([region(0, 2), region(0, 2), region(1, 3), region(1, 3)], :partial_overlap(1, 2))
}

// Every range within 0 to 4, including the empty ones.
fn small_regions() -> List<Region<Text>> {
  var all = List<Region<Text>>()
  for start in 0..5 {
    for end in start..5 { all.push(region(start, end)) }
  }

  all
}

// Returns one of the choices.size^4 ways to pick four regions.
fn four_of(choices: [Region<Text>], way: Int) -> List<Region<Text>> {
  List.filled_by(4, digit => choices[way / choices.size.pow(digit) % choices.size])
}

// Goes by the positions that two regions cover, and not by comparing their ends.
fn share_only_some(a: Region<Text>, b: Region<Text>) -> Bool {
  var in_both = 0
  for position in a.start..a.end {
    if b.start <= position < b.end { in_both += 1 }
  }

  0 < in_both < min(a.end - a.start, b.end - b.start)
}

test "four small ranges are refused exactly when two of them partly overlap" {
  choices = small_regions()
  for way in 0..choices.size.pow(4) {
    regions = four_of(choices, way)
    if compile_refusal(kinds, regions) is some(refusal) {
      expect refusal is :partial_overlap(a, b) and share_only_some(regions[a], regions[b])
    } else {
      expect not regions.any(a => regions.any(b => share_only_some(a, b)))
    }
  }
}

// Lists every fault, in the order that NOTES.md gives. Only any_kind is known.
fn faults(regions: [Region<Text>]) -> List<Refusal> {
  var found = List<Refusal>(), overlaps = List<(Size, Size)>()
  for a, first in regions {
    if first.end < first.start { found.push(:backward(a)) }
    for at, handler in first.handlers {
      if handler.kind != any_kind { found.push(unknown(a, at)) }
    }

    for b, second in regions {
      if first.start < second.start < first.end < second.end { overlaps.push((a, b)) }
    }
  }

  overlaps.sort_by(
    ((a, b)) => ((regions[b].start, -regions[b].end, b), (regions[a].end - regions[a].start, -a))
  )
  for (a, b) in overlaps { found.push(:partial_overlap(a, b)) }
  found
}

test "any four small regions are refused for the first of their faults" {
  faulty = [region(1, 0), catching(0, 2, [any_kind, stranger()]), catching(2, 1, [stranger()])]
  (choices, known) = (small_regions() + faulty, Kinds.new())
  for way in 0..choices.size.pow(4) {
    regions = four_of(choices, way)
    expect_refusal(regions, faults(regions).first(), known)
  }
}
