// Answers a run's questions by going from a region to the one around it. The chains can't, since
// a link is shared by all the regions that do the same thing, and so doesn't know its place.

import ./nesting { Nesting, Piece }
import ./places { Call, Place, RunError, Target }
import ./regions { Region }

// The user's regions, and how they nest. An empty region has no span.
pub type Tree<Action: Owned> {
  regions: List<Region<Action>>,
  nesting: Nesting,
  pieces: List<Piece>,
  region_spans: List<Size?>,
}

pub fn Tree.new<Action: Owned + Copy>(
  regions: [Region<Action>],
  take nesting: Nesting,
  take pieces: List<Piece>,
) -> Tree<Action> {
  var region_spans = List<Size?>.filled(regions.size, none)
  for index, span in nesting.spans { region_spans[span.region] = index }
  Tree { regions: copy regions, nesting, pieces, region_spans }
}

pub fn Tree.move<Action: Owned + Copy>(self, place: Place, target: Target) -> List<Call<Action>>
    fails RunError {
  var cleanups = List<Call<Action>>(), open = @innermost_open(place)
  while open is some(at) {
    // Once a region covers the target, so do all those around it.
    span = @nesting.spans[at]
    if target is :position(position) and span.start <= position < span.end { break }
    @leave(span.region, edit cleanups)
    open = @nesting.parents[at]
  }

  cleanups
}

fn Tree.leave<Action: Owned + Copy>(self, region: Size, edit cleanups: List<Call<Action>>) {
  if @regions[region].cleanup is some(action) {
    cleanups.push(Call { action, place: :cleanup(region) })
  }
}

// Returns the span of the innermost region that's open at a place, if any is.
fn Tree.innermost_open(self, place: Place) -> Size? fails RunError {
  match place {
    :position(position) => piece_span(@pieces, position)
    :handler(id) => {
      span = @span_of(id.region) else fail :unknown_place(place)
      if id.handler >= @regions[id.region].handlers.size { fail :unknown_place(place) }
      span
    }
    :cleanup(region) => {
      span = @span_of(region) else fail :unknown_place(place)
      if @regions[region].cleanup is none { fail :unknown_place(place) }
      @nesting.parents[span]
    }
  }
}

fn Tree.span_of(self, region: Size) -> Size? { try @region_spans.get(region) }

fn piece_span(pieces: [Piece], position: Int) -> Size? {
  piece = try pieces.get(pieces.partition_point(piece => piece.end <= position))
  if piece.start <= position { piece.span } else { none }
}
