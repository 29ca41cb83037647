// Lemmas about what a search along a path finds, for the laws in proved.stet. None of this is
// compiled.

import ./kinds { Kind, Kinds }
import ./outward { catch_depth, catcher, is_nearer, search_path }
import ./questions { has_cleanup }
import ./regions { Region }

pub proof fn search_stops_at_first_catcher(
  kinds: Kinds,
  regions: [Region<Int>],
  path: [Int],
  kind: Kind,
) {
  require every index in path { 0 <= index < regions.size }
  decreases path.size

  spec found = search_path(kinds, regions, path, kind).handler
  claim if catch_depth(kinds, regions, path, kind) is some(at) {
    catcher(kinds, regions[path[at]], kind) is some(handler)
      and found == regions[path[at]].handlers[handler].action
  } else {
    found is none
  }

  if path.size > 0 {
    search_stops_at_first_catcher(kinds, regions, path[1..], kind)
  }
}

pub proof fn search_cleans_up_to_first_catcher(
  kinds: Kinds,
  regions: [Region<Int>],
  path: [Int],
  kind: Kind,
) {
  require every index in path { 0 <= index < regions.size }
  decreases path.size

  spec cleanups = search_path(kinds, regions, path, kind).cleanups
  spec depth = catch_depth(kinds, regions, path, kind) else path.size
  spec due = path[..depth].filter(index => has_cleanup(regions, index))
  claim cleanups.size == due.size
    and every at, index in due { regions[index].cleanup == cleanups[at] }

  if path.size > 0 {
    search_cleans_up_to_first_catcher(kinds, regions, path[1..], kind)
  }
}

// Here each cleanup is its region's number, so that the list says whose they are.
pub proof fn search_lists_the_regions_left(
  kinds: Kinds,
  regions: [Region<Int>],
  path: [Int],
  kind: Kind,
) {
  require every index, region in regions { region.cleanup is none or region.cleanup == index }
  require every index in path { 0 <= index < regions.size }
  require path.strictly_sorted((a, b) => is_nearer(regions, a, b))
  decreases path.size

  spec cleanups = search_path(kinds, regions, path, kind).cleanups
  claim cleanups.strictly_sorted((a, b) => is_nearer(regions, a, b))
  claim every index: Int {
    cleanups.has(index)
      == (path.has(index) and regions[index].cleanup is not none and every inner in path {
        if inner == index or is_nearer(regions, inner, index) {
          catcher(kinds, regions[inner], kind) is none
        }
      })
  }

  if path.size > 0 {
    search_lists_the_regions_left(kinds, regions, path[1..], kind)
  }
}
