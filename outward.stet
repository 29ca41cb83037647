// What it means to search outward through the original regions. The package's claims are stated in
// these terms. None of this is compiled, and it shares no logic with the code that it judges.

import ./kinds { Ancestry, Kind, Kinds }
import ./regions { Handler, HandlerId, Region }

pub spec fn covers<Action: Owned>(region: Region<Action>, position: Int) -> Bool {
  region.start <= position < region.end
}

// Whether the second region starts inside the first and ends outside it.
pub spec fn crosses<Action: Owned>(first: Region<Action>, second: Region<Action>) -> Bool {
  first.start < second.start < first.end < second.end
}

// Whether a handler's kind is in the hierarchy, and each that it leaves out is strictly below that.
pub spec fn is_sound_handler<Action: Owned>(kinds: Kinds, handler: Handler<Action>) -> Bool {
  kinds.has(handler.kind) and every out in handler.leaves_out {
    kinds.has(out) and out != handler.kind and kinds.descends(out, handler.kind)
  }
}

// Whether a region is right in itself, whatever the others are.
pub spec fn is_sound<Action: Owned>(kinds: Kinds, region: Region<Action>) -> Bool {
  region.start <= region.end
    and every handler in region.handlers { is_sound_handler(kinds, handler) }
}

pub spec fn is_acceptable<Action: Owned>(kinds: Kinds, regions: [Region<Action>]) -> Bool {
  (every region in regions { is_sound(kinds, region) }) and every a in 0..regions.size {
    every b in 0..regions.size { not crosses(regions[a], regions[b]) }
  }
}

// The search meets a narrower region before a wider one, and of two as wide, the later one first.
pub spec fn is_nearer<Action: Owned>(regions: [Region<Action>], a: Int, b: Int) -> Bool {
  if not (0 <= a < regions.size and 0 <= b < regions.size) { return false }
  width_a = regions[a].end - regions[a].start
  width_b = regions[b].end - regions[b].start
  width_a < width_b or (width_a == width_b and a > b)
}

// Whether a region is around another, which isn't empty.
pub spec fn encloses<Action: Owned>(regions: [Region<Action>], outer: Int, inner: Int) -> Bool {
  is_nearer(regions, inner, outer)
    and regions[outer].start <= regions[inner].start < regions[inner].end <= regions[outer].end
}

// Those of the first `count` regions that cover a position: each of them once, the nearest first.
pub spec fn around<Action: Owned>(regions: [Region<Action>], count: Int, position: Int) -> [Int] {
  require 0 <= count <= regions.size
  decreases count
  claim every index in result { 0 <= index < count and covers(regions[index], position) }
  claim every index in 0..count {
    if covers(regions[index], position) { result.has(index) }
  }

  claim result.strictly_sorted((a, b) => is_nearer(regions, a, b))

  if count == 0 { return [] }
  last = count - 1
  others = around(regions, last, position)
  if not covers(regions[last], position) { return others }
  at = others.find_where(other => is_nearer(regions, last, other)) else others.size
  others[..at] + [last] + others[at..]
}

// Whether a handler is for this kind or for one above it, and leaves out none of those.
pub spec fn catches<Action: Owned>(kinds: Ancestry, handler: Handler<Action>, kind: Kind) -> Bool {
  kinds.descends(kind, handler.kind)
    and every out in handler.leaves_out { not kinds.descends(kind, out) }
}

// The position of the first of these handlers that catches this kind.
pub spec fn catcher_among<Action: Owned>(
  kinds: Ancestry,
  handlers: [Handler<Action>],
  kind: Kind,
) -> Int? {
  handlers.find_where(handler => catches(kinds, handler, kind))
}

// The same, of a region's handlers.
pub spec fn catcher<Action: Owned>(kinds: Kinds, region: Region<Action>, kind: Kind) -> Int? {
  catcher_among(kinds.ancestry, region.handlers, kind)
}

// How far along a path the first region is that catches this kind.
pub spec fn catch_depth<Action: Owned>(
  kinds: Kinds,
  regions: [Region<Action>],
  path: [Int],
  kind: Kind,
) -> Int? {
  require every index in path { 0 <= index < regions.size }

  path.find_where(index => catcher(kinds, regions[index], kind) is not none)
}

pub spec data Answer<Action: Owned> { cleanups: List<Action>, handler: Action? }

// Tries each region of a path in turn. One that doesn't catch the signal is left, so its cleanup is
// due.
pub spec fn search_path<Action: Owned>(
  kinds: Kinds,
  regions: [Region<Action>],
  path: [Int],
  kind: Kind,
) -> Answer<Action> {
  require every index in path { 0 <= index < regions.size }
  decreases path.size

  if path.is_empty() { return Answer { cleanups: [], handler: none } }
  region = regions[path[0]]
  if catcher(kinds, region, kind) is some(at) {
    return Answer { cleanups: [], handler: region.handlers[at].action }
  }

  further = search_path(kinds, regions, path[1..], kind)
  cleanup = region.cleanup else return further
  Answer { cleanups: [cleanup] + further.cleanups, handler: further.handler }
}

pub spec fn search_outward<Action: Owned>(
  kinds: Kinds,
  regions: [Region<Action>],
  position: Int,
  kind: Kind,
) -> Answer<Action> {
  search_path(kinds, regions, around(regions, regions.size, position), kind)
}

pub spec fn is_handler_of<Action: Owned>(regions: [Region<Action>], id: HandlerId) -> Bool {
  id.region < regions.size and id.handler < regions[id.region].handlers.size
}
