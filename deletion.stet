// What it means to delete handlers, and why deleting unreachable ones changes no search. None of
// this is compiled.

import ./kinds { Kind, Kinds }
import ./outward { around, catcher, is_acceptable, reaches, search_outward, search_path }
import ./regions { Handler, HandlerId, Region }

// Whether `trimmed` is the same regions, but for the handlers that `deleted` names.
pub spec fn is_trimmed<Action: Owned>(
  regions: [Region<Action>],
  deleted: [HandlerId],
  trimmed: [Region<Action>],
) -> Bool {
  trimmed.size == regions.size and every index, region in regions {
    trimmed[index].start == region.start
      and trimmed[index].end == region.end
      and identical(trimmed[index].cleanup, region.cleanup)
      and identical(trimmed[index].handlers, remaining(region.handlers, index, deleted))
  }
}

// Those of a region's handlers that aren't deleted, in their order.
pub spec fn remaining<Action: Owned>(
  handlers: [Handler<Action>],
  region: Int,
  deleted: [HandlerId],
) -> [Handler<Action>] {
  decreases handlers.size
  claim every handler in result { handlers.any(given => given.kind == handler.kind) }
  claim result.size == range_list(0, handlers.size).count(at => not is_deleted(deleted, region, at))

  last = handlers.last() else return []
  others = remaining(handlers[..handlers.size - 1], region, deleted)
  if is_deleted(deleted, region, handlers.size - 1) { others } else { others + [last] }
}

spec fn is_deleted(deleted: [HandlerId], region: Int, handler: Int) -> Bool {
  deleted.any(id => id.region == region and id.handler == handler)
}

pub proof fn trimming_keeps_the_answer<Action: Owned>(
  kinds: Kinds,
  regions: [Region<Action>],
  deleted: [HandlerId],
  trimmed: [Region<Action>],
  position: Int,
  kind: Kind,
) {
  require is_trimmed(regions, deleted, trimmed)
  claim if is_acceptable(kinds, regions) { is_acceptable(kinds, trimmed) }
  claim if every id in deleted { not reaches(kinds, regions, position, kind, id) } {
    identical(
      search_outward(kinds, trimmed, position, kind),
      search_outward(kinds, regions, position, kind),
    )
  }

  trimming_keeps_the_way_out(regions, deleted, trimmed, regions.size, position)
  trimming_keeps_a_search(
    kinds,
    regions,
    deleted,
    trimmed,
    around(regions, regions.size, position),
    kind,
  )
}

proof fn trimming_keeps_the_way_out<Action: Owned>(
  regions: [Region<Action>],
  deleted: [HandlerId],
  trimmed: [Region<Action>],
  count: Int,
  position: Int,
) {
  require is_trimmed(regions, deleted, trimmed), 0 <= count <= regions.size
  decreases count
  claim around(trimmed, count, position) == around(regions, count, position)

  if count > 0 {
    trimming_keeps_the_way_out(regions, deleted, trimmed, count - 1, position)
  }
}

// A search only changes if the handler that it ends at is deleted.
proof fn trimming_keeps_a_search<Action: Owned>(
  kinds: Kinds,
  regions: [Region<Action>],
  deleted: [HandlerId],
  trimmed: [Region<Action>],
  path: [Int],
  kind: Kind,
) {
  require is_trimmed(regions, deleted, trimmed), every index in path { 0 <= index < regions.size }
  decreases path.size
  claim identical(search_path(kinds, trimmed, path, kind), search_path(kinds, regions, path, kind))
    or (path.find_where(index => catcher(kinds, regions[index], kind) is not none) is some(at)
      and catcher(kinds, regions[path[at]], kind) is some(handler)
      and is_deleted(deleted, path[at], handler))

  if path.first() is some(index) {
    trimming_keeps_the_catcher(kinds, regions[index].handlers, index, deleted, kind)
    trimming_keeps_a_search(kinds, regions, deleted, trimmed, path[1..], kind)
  }
}

proof fn trimming_keeps_the_catcher<Action: Owned>(
  kinds: Kinds,
  handlers: [Handler<Action>],
  region: Int,
  deleted: [HandlerId],
  kind: Kind,
) {
  decreases handlers.size

  spec kept = remaining(handlers, region, deleted)
  spec found = kept.find_where(handler => kinds.descends(kind, handler.kind))
  claim if handlers.find_where(handler => kinds.descends(kind, handler.kind)) is some(at) {
    is_deleted(deleted, region, at)
      or (found is some(moved) and identical(kept[moved], handlers[at]))
  } else {
    found is none
  }

  if handlers.size > 0 {
    trimming_keeps_the_catcher(kinds, handlers[..handlers.size - 1], region, deleted, kind)
  }
}
