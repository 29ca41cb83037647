// Answers a run's questions by going from a region to the one around it. The chains can't, since
// a link is shared by all the regions that do the same thing, and so doesn't know its place.

import ./kinds { Ancestry, Kind }
import ./nesting { Nesting, Piece }
import ./places { Call, Place, Route, RunError, Target }
import ./regions { HandlerId, Region }

// The user's regions, and how they nest. An empty region has no span.
pub type Tree<Action: Owned> {
  regions: List<Region<Action>>,
  nesting: Nesting,
  pieces: List<Piece>,
  region_spans: List<Size?>,
}

pub fn Tree.new<Action: Owned + Copy>(
  regions: [Region<Action>],
  take nesting: Nesting,
  take pieces: List<Piece>,
) -> Tree<Action> {
  var region_spans = List<Size?>.filled(regions.size, none)
  for index, span in nesting.spans { region_spans[span.region] = index }
  Tree { regions: copy regions, nesting, pieces, region_spans }
}

pub fn Tree.signal<Action: Owned + Copy>(
  self,
  kinds: Ancestry,
  place: Place,
  kind: Kind,
) -> Route<Action> fails RunError {
  var cleanups = List<Call<Action>>(), open = @innermost_open(place)
  if not @may_fail(place) { fail :unmarked(place) }
  if not kinds.has(kind) { fail :unknown_kind(kind) }

  while open is some(at) {
    region = @nesting.spans[at].region
    is_skipped = place is :handler(id) and id.region == region
    if not is_skipped and @catch_in(kinds, region, kind) is some(handler) {
      return Route { cleanups, handler }
    }

    @leave(region, edit cleanups)
    open = @nesting.parents[at]
  }

  Route { cleanups, handler: none }
}

pub fn Tree.move<Action: Owned + Copy>(self, place: Place, target: Target) -> List<Call<Action>>
    fails RunError {
  var cleanups = List<Call<Action>>(), open = @innermost_open(place)
  while open is some(at) {
    // Once a region covers the target, so do all those around it.
    span = @nesting.spans[at]
    if target is :position(position) and span.start <= position < span.end { break }
    @leave(span.region, edit cleanups)
    open = @nesting.parents[at]
  }

  cleanups
}

// Returns the region's first handler for this kind or for one above it.
fn Tree.catch_in<Action: Owned + Copy>(
  self,
  kinds: Ancestry,
  region: Size,
  kind: Kind,
) -> Call<Action>? {
  handlers = @regions[region].handlers
  handler = try handlers.find_where(given => kinds.is_a(kind, given.kind))
  Call { action: handlers[handler].action, place: :handler(HandlerId { region, handler }) }
}

fn Tree.leave<Action: Owned + Copy>(self, region: Size, edit cleanups: List<Call<Action>>) {
  if @regions[region].cleanup is some(action) {
    cleanups.push(Call { action, place: :cleanup(region) })
  }
}

// Returns the span of the innermost region that's open at a place, if any is.
fn Tree.innermost_open(self, place: Place) -> Size? fails RunError {
  match place {
    :position(position) => piece_span(@pieces, position)
    :handler(id) => {
      span = @span_of(id.region) else fail :unknown_place(place)
      if id.handler >= @regions[id.region].handlers.size { fail :unknown_place(place) }
      span
    }
    :cleanup(region) => {
      span = @span_of(region) else fail :unknown_place(place)
      if @regions[region].cleanup is none { fail :unknown_place(place) }
      @nesting.parents[span]
    }
  }
}

fn Tree.may_fail(self, place: Place) -> Bool {
  match place {
    :position(_) => true
    :handler(id) => @regions[id.region].handlers[id.handler].may_fail
    :cleanup(region) => @regions[region].cleanup_may_fail
  }
}

fn Tree.span_of(self, region: Size) -> Size? { try @region_spans.get(region) }

fn piece_span(pieces: [Piece], position: Int) -> Size? {
  piece = try pieces.get(pieces.partition_point(piece => piece.end <= position))
  if piece.start <= position { piece.span } else { none }
}
