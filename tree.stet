// Answers a run's questions by going from a region to the one around it. The chains can't, since
// a link is shared by all the regions that do the same thing, and so doesn't know its place.

import ./kinds { Ancestry, Kind }
import ./nesting {
  Nesting, Piece, are_pieces_of, are_spans_of, lineage_has_the_regions_around,
  lineage_is_the_way_out, span_at, up_to,
}
import ./outward { is_nearer }
import ./places { Call, Place, Route, RunError, Target }
import ./questions {
  are_cleanups_of, can_signal, catcher_from, covers_target, is_place_of, is_route_of, left_by_move,
  open_at, signal_error,
}
import ./regions { HandlerId, Region, is_caught_by }
import ./stretches { are_sorted_and_disjoint, find_stretch }

// The user's regions, and how they nest. An empty region has no span.
pub type Tree<Action: Owned> {
  pub readonly regions: List<Region<Action>>,
  nesting: Nesting,
  pieces: List<Piece>,
  region_spans: List<Size?>,
}
  claim are_spans_of(@nesting.spans, @regions) and are_pieces_of(@pieces, @nesting)
  claim @region_spans.size == @regions.size and every index, region in @regions {
    if @region_spans[index] is some(span) {
      span < @nesting.spans.size and @nesting.spans[span].region == index
    } else {
      region.end <= region.start
    }
  }

pub fn Tree.new<Action: Owned + Copy>(
  regions: [Region<Action>],
  take nesting: Nesting,
  take pieces: List<Piece>,
) -> Tree<Action> {
  proved require are_spans_of(nesting.spans, regions) and are_pieces_of(pieces, nesting)
  claim identical(result.regions, regions)

  var region_spans = List<Size?>.filled(regions.size, none)
  for index, span in nesting.spans { region_spans[span.region] = index }
  Tree { regions: copy regions, nesting, pieces, region_spans }
}

pub fn Tree.signal<Action: Owned + Copy>(
  self,
  kinds: Ancestry,
  place: Place,
  kind: Kind,
) -> Route<Action> fails RunError {
  claim succeeds == (signal_error(kinds, @regions, place, kind) is none)
  claim if fails RunError(error) { signal_error(kinds, @regions, place, kind) == error }
  claim if succeeds { is_route_of(result, kinds, @regions, place, kind) }

  var cleanups = List<Call<Action>>(), open = @innermost_open(place)
  if not @may_fail(place) { fail :unmarked(place) }
  if not kinds.has(kind) { fail :unknown_kind(kind) }

  spec path = open_at(@regions, place)
  spec var depth = 0
  while open is some(at) {
    invariant up_to(open) <= @nesting.spans.size and 0 <= depth <= path.size
    invariant @nesting.way_out(open) == path[depth..]
    invariant are_cleanups_of(cleanups, @regions, path[..depth])
    invariant every i in 0..depth { catcher_from(kinds, @regions, place, kind, path[i]) is none }
    decreases up_to(open)

    region = @nesting.spans[at].region
    is_skipped = place is :handler(id) and id.region == region
    if not is_skipped and @catch_in(kinds, region, kind) is some(handler) {
      return Route { cleanups, handler }
    }

    @leave(region, edit cleanups)
    spec depth += 1
    open = @nesting.parents[at]
  }

  Route { cleanups, handler: none }
}

pub fn Tree.move<Action: Owned + Copy>(self, place: Place, target: Target) -> List<Call<Action>>
    fails RunError {
  claim succeeds == is_place_of(@regions, place)
  claim if fails RunError(error) { error == :unknown_place(place) }
  claim if succeeds {
    are_cleanups_of(result, @regions, left_by_move(@regions, place, target))
  }

  var cleanups = List<Call<Action>>(), open = @innermost_open(place)
  spec path = open_at(@regions, place)
  spec var depth = 0
  while open is some(at) {
    invariant up_to(open) <= @nesting.spans.size and 0 <= depth <= path.size
    invariant @nesting.way_out(open) == path[depth..]
    invariant are_cleanups_of(cleanups, @regions, path[..depth])
    invariant every i in 0..depth { not covers_target(@regions, path[i], target) }
    decreases up_to(open)

    // Once a region covers the target, so do all those around it.
    span = @nesting.spans[at]
    if target is :position(position) and span.start <= position < span.end { break }
    @leave(span.region, edit cleanups)
    spec depth += 1
    open = @nesting.parents[at]
  }

  prove every i in depth..path.size { covers_target(@regions, path[i], target) } by {
    if open is some(at) { lineage_has_the_regions_around(@nesting, @regions, at) }
  }

  prove left_by_move(@regions, place, target) == path[..depth] by {
    filter_join(path[..depth], path[depth..], index => not covers_target(@regions, index, target))
    filter_all(path[..depth], index => not covers_target(@regions, index, target))
    filter_none(path[depth..], index => not covers_target(@regions, index, target))
  }

  cleanups
}

// Returns the region's first handler that catches this kind.
fn Tree.catch_in<Action: Owned + Copy>(
  self,
  kinds: Ancestry,
  region: Size,
  kind: Kind,
) -> Call<Action>? {
  handlers = @regions[region].handlers
  handler = try handlers.find_where(given => is_caught_by(kinds, given, kind))
  Call { action: handlers[handler].action, place: :handler(HandlerId { region, handler }) }
}

fn Tree.leave<Action: Owned + Copy>(self, region: Size, edit cleanups: List<Call<Action>>) {
  if @regions[region].cleanup is some(action) {
    cleanups.push(Call { action, place: :cleanup(region) })
  }
}

// Returns the span of the innermost region that's open at a place, if any is.
fn Tree.innermost_open(self, place: Place) -> Size? fails RunError {
  claim succeeds == is_place_of(@regions, place)
  claim if fails RunError(error) { error == :unknown_place(place) }
  claim if succeeds {
    up_to(result) <= @nesting.spans.size and @nesting.way_out(result) == open_at(@regions, place)
  }

  match place {
    :position(position) => {
      proof lineage_is_the_way_out(@nesting, @regions, position)
      piece_span(@pieces, position)
    }
    :handler(id) => {
      span = @span_of(id.region) else fail :unknown_place(place)
      if id.handler >= @regions[id.region].handlers.size { fail :unknown_place(place) }
      proof lineage_has_the_regions_around(@nesting, @regions, span)
      proof same_members_sorted(
        @nesting.lineage(span),
        open_at(@regions, place),
        (a, b) => is_nearer(@regions, a, b),
      )
      span
    }
    :cleanup(region) => {
      span = @span_of(region) else fail :unknown_place(place)
      if @regions[region].cleanup is none { fail :unknown_place(place) }
      proof lineage_has_the_regions_around(@nesting, @regions, span)
      proof same_members_sorted(
        @nesting.way_out(@nesting.parents[span]),
        open_at(@regions, place),
        (a, b) => is_nearer(@regions, a, b),
      )
      @nesting.parents[span]
    }
  }
}

fn Tree.may_fail(self, place: Place) -> Bool {
  proved require is_place_of(@regions, place)
  claim result == can_signal(@regions, place)

  match place {
    :position(_) => true
    :handler(id) => @regions[id.region].handlers[id.handler].may_fail
    :cleanup(region) => @regions[region].cleanup_may_fail
  }
}

fn Tree.span_of(self, region: Size) -> Size? { try @region_spans.get(region) }

fn piece_span(pieces: [Piece], position: Int) -> Size? {
  proved require are_sorted_and_disjoint(pieces)
  claim result == span_at(pieces, position)

  pieces[try find_stretch(pieces, position)].span
}
