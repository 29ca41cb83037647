// The package's promises, stated about the calls that a user makes. This file is only here for its
// proofs, and users can't import it. Each function is a law: its claims are the promise, and its
// body makes the calls. The laws are in six groups:
//
//   1. The table agrees with searching the regions.
//   2. A signal goes to a handler that's meant for it.
//   3. Each cleanup runs once, innermost first.
//   4. The report is exact, and what it names can be deleted.
//   5. A table stores each chain once.
//   6. Regions are only refused in one way.

import ./chains { equal_chains_are_one, running_is_searching, steps_from }
import ./deletion {
  is_same_place, is_same_route, is_trimmed, trimming_keeps_a_move, trimming_keeps_a_place,
  trimming_keeps_a_route, trimming_keeps_the_answer,
}
import ./handlers {
  Call, HandlerId, Kind, Kinds, Outcome, Place, Refusal, Region, Route, Table, Target, Unreachable,
  compile, unreachable_handlers,
}
import ./outward {
  around, catch_depth, catcher, catches, covers, is_acceptable, is_handler_of, search_outward,
}
import ./questions {
  a_position_opens_its_regions, are_cleanups_of, can_signal, catcher_from, is_open, is_place_of,
  is_route_of, left_by_move, open_at,
}
import ./reachability {
  a_route_ends_where_the_search_does, ends_at, is_caught_inside, reachable_from_a_source, reaches,
}
import ./runs { owed_after }
import ./searches {
  search_cleans_up_to_first_catcher, search_lists_the_regions_left, search_stops_at_first_catcher,
}
import ./turns { Run, Turn }

// 1. The table agrees with searching the regions.

// A lookup gives the same answer as searching outward through the original regions.
pub fn compile_and_look_up<Action: Owned + Key + Copy>(
  kinds: Kinds,
  regions: [Region<Action>],
  position: Int,
  kind: Kind,
) -> Outcome<Action> {
  spec answer = search_outward(kinds, regions, position, kind)
  claim succeeds == (is_acceptable(kinds, regions) and kinds.has(kind))
  claim if succeeds {
    result.cleanups == answer.cleanups and result.handler == answer.handler
  }

  proof running_is_searching(kinds, regions, around(regions, regions.size, position), kind)
  compile(kinds, regions).lookup(position, kind)
}

// So does a signal from any place.
pub fn compile_and_signal<Action: Owned + Key + Copy>(
  kinds: Kinds,
  regions: [Region<Action>],
  place: Place,
  kind: Kind,
) -> Route<Action> {
  claim succeeds
    == (is_acceptable(kinds, regions) and can_signal(regions, place) and kinds.has(kind))
  claim if succeeds { is_route_of(result, kinds.ancestry, regions, place, kind) }

  compile(kinds, regions).signal(place, kind)
}

// And so does a move.
pub fn compile_and_move<Action: Owned + Key + Copy>(
  kinds: Kinds,
  regions: [Region<Action>],
  place: Place,
  target: Target,
) -> List<Call<Action>> {
  claim succeeds == (is_acceptable(kinds, regions) and is_place_of(regions, place))
  claim if succeeds {
    are_cleanups_of(result, regions, left_by_move(regions, place, target))
  }

  compile(kinds, regions).move(place, target)
}

// From a position, a signal gets the same actions as a lookup.
pub fn signal_agrees_with_lookup(
  kinds: Kinds,
  regions: [Region<Int>],
  position: Int,
  kind: Kind,
) -> BothAnswers {
  claim succeeds == (is_acceptable(kinds, regions) and kinds.has(kind))
  claim if succeeds {
    result.signal.cleanups.map(call => call.action) == result.lookup.cleanups
      and result.signal.handler?.action == result.lookup.handler
  }

  spec path = around(regions, regions.size, position)
  proof a_position_opens_its_regions(regions, :position(position))
  proof search_stops_at_first_catcher(kinds, regions, path, kind)
  proof search_cleans_up_to_first_catcher(kinds, regions, path, kind)
  BothAnswers {
    signal: compile_and_signal(kinds, regions, :position(position), kind),
    lookup: compile_and_look_up(kinds, regions, position, kind),
  }
}

// Generic code is proved for the types that it's given. The other laws give it Int, and this gives
// it Text. It drops each refusal, so that every call is made whatever the others do.
pub fn with_text_actions(
  kinds: Kinds,
  regions: [Region<Text>],
  position: Int,
  place: Place,
  kind: Kind,
  target: Target,
) {
  claim never panics

  _ = compile_and_look_up(kinds, regions, position, kind) catch _ {}
  _ = compile_and_signal(kinds, regions, place, kind) catch _ {}
  _ = compile_and_move(kinds, regions, place, target) catch _ {}
  _ = unreachable_handlers(kinds, regions) catch _ {}
}

// 2. A signal goes to a handler that's meant for it. These laws say what must never go wrong,
// without going by how the search works.

// A signal is never dropped while a handler for it is around, and never given to a handler that's
// for another kind or another place, that leaves its kind out, or that was reported as unreachable.
pub fn handler_is_fit(
  kinds: Kinds,
  regions: [Region<Int>],
  position: Int,
  kind: Kind,
) -> WithReports<Outcome<Int>> {
  claim if succeeds {
    (result.answer.handler is none) == every region in regions {
      if region.start <= position < region.end {
        every handler in region.handlers {
          not kinds.descends(kind, handler.kind)
            or any out in handler.leaves_out { kinds.descends(kind, out) }
        }
      }
    }
  }

  claim if succeeds and result.answer.handler is some(action) {
    any id: HandlerId {
      regions.get(id.region) is some(region)
        and region.handlers.get(id.handler) is some(handler)
        and handler.action == action
        and region.start <= position < region.end
        and kinds.descends(kind, handler.kind)
        and not handler.leaves_out.any(out => kinds.descends(kind, out))
        and not result.reports.any(report => report.id == id)
    }
  }

  spec path = around(regions, regions.size, position)
  proof search_stops_at_first_catcher(kinds, regions, path, kind)
  prove if catch_depth(kinds, regions, path, kind) is some(at) {
    catcher(kinds, regions[path[at]], kind) is some(handler)
      and reaches(kinds, regions, position, kind, HandlerId { region: path[at], handler })
  }

  WithReports {
    answer: compile_and_look_up(kinds, regions, position, kind),
    reports: unreachable_handlers(kinds, regions),
  }
}

// From any place, a handler never gets a signal of a kind that it leaves out, or of one below that.
pub fn left_out_kinds_pass_by(
  kinds: Kinds,
  regions: [Region<Int>],
  place: Place,
  kind: Kind,
) -> Route<Int> {
  claim if succeeds and result.handler?.place is some(:handler(id)) {
    is_handler_of(regions, id) and every out in regions[id.region].handlers[id.handler].leaves_out {
      kind != out and not kinds.descends(kind, out)
    }
  }

  compile_and_signal(kinds, regions, place, kind)
}

// What a handler leaves out never costs it its own kind. So a signal is never uncaught while a
// region that it tries has a handler for just that kind.
pub fn own_kind_is_always_caught(
  kinds: Kinds,
  regions: [Region<Int>],
  place: Place,
  kind: Kind,
) -> Route<Int> {
  claim if succeeds and result.handler is none {
    every index, region in regions {
      if is_open(regions, place, index) and not (place is :handler(id) and id.region == index) {
        every handler in region.handlers { handler.kind != kind }
      }
    }
  }

  route = compile_and_signal(kinds, regions, place, kind)
  prove every region in regions {
    every handler in region.handlers { catches(kinds.ancestry, handler, handler.kind) }
  }

  prove if route.handler is none {
    every index in open_at(regions, place) {
      catcher_from(kinds.ancestry, regions, place, kind, index) is none
    }
  }

  route
}

// 3. Each cleanup runs once, innermost first.

// A lookup lists the cleanups of just the regions that it leaves, once each, innermost first. Two
// regions may have equal cleanups, so to tell them apart, each cleanup here is its region's number.
pub fn cleanups_are_exact(
  kinds: Kinds,
  regions: [Region<Int>],
  position: Int,
  kind: Kind,
) -> List<Int> {
  proved require every index, region in regions {
    region.cleanup is none or region.cleanup == index
  }

  // A cleanup is listed exactly when the signal starts in its region, and gets out of it uncaught.
  claim if succeeds {
    every index: Int {
      result.has(index)
        == (regions.get(index) is some(region)
          and region.cleanup is not none
          and covers(region, position)
          and catcher(kinds, region, kind) is none
          and not is_caught_inside(kinds, regions, index, position, kind))
    }
  }

  // None is listed twice, and each one's region lies inside those of all that follow.
  claim if succeeds {
    every j in 0..result.size {
      every i in 0..j {
        result[i] != result[j]
          and regions[result[j]].start <= regions[result[i]].start
          and regions[result[i]].end <= regions[result[j]].end
      }
    }
  }

  proof search_lists_the_regions_left(kinds, regions, around(regions, regions.size, position), kind)
  compile_and_look_up(kinds, regions, position, kind).cleanups
}

// Whatever a run asks and whatever fails, it only ever runs the cleanup of the innermost region
// that it has entered and not yet cleaned up, and none is owed once it's over. turns.stet has the
// run, and runs.stet says what's owed.
pub fn runs_clean_up_once(kinds: Kinds, regions: [Region<Int>], start: Int, turns: [Turn]) -> Run {
  claim succeeds == is_acceptable(kinds, regions)
  claim if succeeds {
    owed_after(regions, result.visited) is some(owed) and (owed.is_empty() or not result.is_over)
  }

  flat = compile(kinds, regions)
  var run = Run.new(regions, start)
  for turn in turns {
    // Between turns, the run owes just the cleanups of the regions that are open where it is.
    invariant run.keeps_up(regions)

    if not run.is_over { run.take_turn(kinds, regions, flat, turn) }
  }

  run
}

// 4. The report is exact, and what it names can be deleted.

// The table sends a signal to a handler just when the search ends there. And a handler is left out
// of the report just when some search does, from a place that can signal and isn't reported itself.
pub fn reports_agree_with_signals(
  kinds: Kinds,
  regions: [Region<Int>],
  place: Place,
  kind: Kind,
  id: HandlerId,
) -> WithReports<Route<Int>> {
  claim if succeeds {
    (result.answer.handler?.place == Place.handler(id)) == ends_at(kinds, regions, place, kind, id)
  }

  claim if succeeds and is_handler_of(regions, id) {
    (not is_reported(result.reports, :handler(id))) == any source: Place {
      can_signal(regions, source)
        and not is_reported(result.reports, source)
        and any signal: Kind { ends_at(kinds, regions, source, signal, id) }
    }
  }

  route = compile_and_signal(kinds, regions, place, kind)
  reports = unreachable_handlers(kinds, regions)
  proof a_route_ends_where_the_search_does(kinds, regions, place, kind, route, id)
  proof reachable_from_a_source(kinds, regions, id)

  WithReports { answer: route, reports }
}

// Deleting all the reported handlers, or any of them, changes no lookup and causes no refusal.
pub fn deleting_reports_is_safe(
  kinds: Kinds,
  regions: [Region<Int>],
  deleted: [HandlerId],
  trimmed: [Region<Int>],
  position: Int,
  kind: Kind,
) -> Deletion<Outcome<Int>> {
  proved require is_trimmed(regions, deleted, trimmed)
  claim succeeds == (is_acceptable(kinds, regions) and kinds.has(kind))
  claim if succeeds and are_all_reported(result.reports, deleted) { result.before == result.after }

  proof trimming_keeps_the_answer(kinds, regions, deleted, trimmed, position, kind)
  reports = unreachable_handlers(kinds, regions)
  before = compile_and_look_up(kinds, regions, position, kind)
  after = compile_and_look_up(kinds, trimmed, position, kind)
  Deletion { reports, before, after }
}

// Nor does it change a run. Take two runs at the same place, which isn't a reported handler, one in
// the regions and one in the trimmed regions. A signal takes both through the same cleanups to the
// same handler, which isn't reported either, so the same holds for their next question.
pub fn deleting_reports_keeps_signals(
  kinds: Kinds,
  regions: [Region<Int>],
  deleted: [HandlerId],
  trimmed: [Region<Int>],
  place: Place,
  moved: Place,
  kind: Kind,
) -> Deletion<Route<Int>> {
  proved require is_trimmed(regions, deleted, trimmed)
  proved require is_place_of(regions, place) and is_same_place(deleted, place, moved)
  claim succeeds
    == (is_acceptable(kinds, regions) and can_signal(regions, place) and kinds.has(kind))
  claim if succeeds
      and are_all_reported(result.reports, deleted)
      and not is_reported(result.reports, place) {
    is_same_route(deleted, result.before, result.after)
      and if result.before.handler is some(call) { not is_reported(result.reports, call.place) }
  }

  proof trimming_keeps_a_place(kinds, regions, deleted, trimmed, place, moved)
  reports = unreachable_handlers(kinds, regions)
  before = compile_and_signal(kinds, regions, place, kind)
  after = compile_and_signal(kinds, trimmed, moved, kind)
  proof if before.handler?.place is some(:handler(id)) {
    a_route_ends_where_the_search_does(kinds, regions, place, kind, before, id)
    reachable_from_a_source(kinds, regions, id)
  }

  proof if every id in deleted { before.handler?.place != Place.handler(id) } {
    trimming_keeps_a_route(kinds, regions, deleted, trimmed, place, moved, kind, before, after)
  }

  Deletion { reports, before, after }
}

// And a move takes both through the same cleanups, whichever handlers are deleted.
pub fn deleting_handlers_keeps_moves(
  kinds: Kinds,
  regions: [Region<Int>],
  deleted: [HandlerId],
  trimmed: [Region<Int>],
  place: Place,
  moved: Place,
  target: Target,
) -> Moves {
  proved require is_trimmed(regions, deleted, trimmed)
  proved require is_place_of(regions, place) and is_same_place(deleted, place, moved)
  claim succeeds == is_acceptable(kinds, regions)
  claim if succeeds { result.before == result.after }

  proof trimming_keeps_a_place(kinds, regions, deleted, trimmed, place, moved)
  before = compile_and_move(kinds, regions, place, target)
  after = compile_and_move(kinds, trimmed, moved, target)
  proof trimming_keeps_a_move(regions, deleted, trimmed, place, moved, target, before, after)
  Moves { before, after }
}

// 5. A table stores each chain once.

// In any table, chains with the same steps start at the same link. That goes for the rest of a
// chain from any of its links too, so chains that end alike share their ends.
pub proof fn equal_chains_are_shared(flat: Table<Int>, a: Size, b: Size) {
  require a < flat.links.size, b < flat.links.size
  claim if steps_from(flat.links, a) == steps_from(flat.links, b) { a == b }

  equal_chains_are_one(flat.links, a, b)
}

// 6. Regions are only refused in one way.

// The order of faults leaves no choice, so a list of regions can only be refused in one way.
pub proof fn one_refusal_comes_first(kinds: Kinds, regions: [Region<Int>], a: Refusal, b: Refusal) {
  require a.is_true_of(kinds, regions), a.comes_first_in(kinds, regions)
  require b.is_true_of(kinds, regions), b.comes_first_in(kinds, regions)
  claim a == b
}

// A law about several calls returns their answers in one of these, so that its claims can name
// them.

data BothAnswers { signal: Route<Int>, lookup: Outcome<Int> }
data WithReports<Answer: Owned> { answer: Answer, reports: List<Unreachable> }

// The answers to one question before and after some handlers are deleted.
data Deletion<Answer: Owned> { reports: List<Unreachable>, before: Answer, after: Answer }
data Moves { before: List<Call<Int>>, after: List<Call<Int>> }

spec fn is_reported(reports: [Unreachable], place: Place) -> Bool {
  place is :handler(id) and reports.any(report => report.id == id)
}

spec fn are_all_reported(reports: [Unreachable], ids: [HandlerId]) -> Bool {
  ids.all(id => is_reported(reports, :handler(id)))
}
