// A run that asks a table whatever it likes, and follows the answers as README.md's runner does.
// It's only here for proved.stet's law about runs.

import ./handlers { Call, Kind, Kinds, Place, Region, Route, Table, Target }
import ./outward { is_acceptable }
import ./questions { a_position_opens_its_regions, is_place_of }
import ./runs {
  a_cleanup_pays_the_first, a_move_pays_its_way, a_route_pays_its_way, owed_after, owed_at,
  pays_first,
}

pub type Question = signal(Kind) | move(Target)

// What a run asks next, and which of that answer's cleanups fails, if one does.
pub data Turn { question: Question, failing: Size? }

// Where a run is, and each place that it has been. It's over when it goes out, has a signal that
// isn't caught, or is refused and so moves out.
pub data Run { place: Place, visited: List<Place>, is_over: Bool }

pub fn Run.new(regions: [Region<Int>], start: Int) -> Run {
  claim result.keeps_up(regions)

  place = Place.position(start)
  Run { place, visited: [place], is_over: false }
}

// Asks the turn's question, and follows the answer to its end, or to the cleanup that fails.
pub fn Run.take_turn(
  edit self,
  kinds: Kinds,
  regions: [Region<Int>],
  flat: Table<Int>,
  turn: Turn,
) {
  proved require is_acceptable(kinds, regions) and flat.is_table_of(kinds, regions)
  proved require @keeps_up(regions) and not @is_over
  claim succeeds and @keeps_up(regions)
  claim if turn.question is :move(:out) and turn.failing is none { @is_over }

  route = match turn.question {
    :signal(kind) => flat.signal(@place, kind) catch _ {
      rest = flat.move(@place, :out)
      proof a_move_pays_its_way(kinds, regions, @place, :out, rest)
      @visit_cleanups(kinds, regions, rest)
      @is_over = true
      return
    }
    :move(target) => Route { cleanups: flat.move(@place, target), handler: none }
  }

  proof if turn.question is :signal(kind) {
    a_route_pays_its_way(kinds, regions, @place, kind, route)
  } else if turn.question is :move(target) {
    a_move_pays_its_way(kinds, regions, @place, target, route.cleanups)
  }

  if turn.failing is some(at) and at < route.cleanups.size {
    @visit_cleanups(kinds, regions, route.cleanups[..at + 1])
    return
  }

  @visit_cleanups(kinds, regions, route.cleanups)
  if route.handler is some(call) {
    @place = copy call.place
  } else if turn.question is :move(:position(position)) {
    @place = :position(position)
  } else {
    @is_over = true
    return
  }

  proof a_position_opens_its_regions(regions, @place)
  @visited.push(@place)
}

fn Run.visit_cleanups(edit self, kinds: Kinds, regions: [Region<Int>], calls: [Call<Int>]) {
  spec owed = owed_at(regions, old @place)
  proved require is_acceptable(kinds, regions) and @keeps_up(regions) and not @is_over
  proved require pays_first(calls, owed_at(regions, @place))
  claim @keeps_up(regions) and not @is_over and owed_at(regions, @place) == owed[calls.size..]

  for call in calls {
    proof a_cleanup_pays_the_first(kinds, regions, @place, call.place)
    @place = call.place
    @visited.push(@place)
  }
}

// Whether the run owes just the cleanups of the regions that are open where it is, and none if it's
// over.
pub spec fn Run.keeps_up(self, regions: [Region<Int>]) -> Bool {
  is_place_of(regions, @place)
    and owed_after(regions, @visited) == some(owed_at(regions, @place))
    and if @is_over { owed_at(regions, @place).is_empty() }
}
