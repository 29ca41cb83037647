// Where a run can be, and what it's told to do from there.

import ./kinds { Kind, KindError }
import ./regions { HandlerId }

// A run is at a position, in a handler, or in the cleanup of the region with this number.
pub type Place = position(Int) | handler(HandlerId) | cleanup(Size)

// Where a move goes. Going out, for a return or a cancel, leaves every open region.
pub type Target = position(Int) | out

// A handler or a cleanup to run, and where the run is while it does.
pub data Call<Action: Owned> { action: Action, place: Place }

// The way that a signal goes: the cleanups run in order, and then the handler, if there is one.
pub data Route<Action: Owned> { cleanups: List<Call<Action>>, handler: Call<Action>? }

// Why a question is refused. If several apply, it's the first. An unknown place is a handler or a
// cleanup that doesn't exist, or whose region is empty.
pub type RunError = unknown_place(Place) | unmarked(Place) | unknown_kind(Kind)

RunError is Shown {
  fn text(self) -> Text {
    match self {
      :unknown_place(place) => "{describe(place)} doesn't exist, or its region is empty"
      :unmarked(place) => "{describe(place)} isn't marked as one that may fail"
      :unknown_kind(kind) => "{KindError.unknown_kind(kind)}"
    }
  }
}

fn describe(place: Place) -> Text {
  match place {
    :position(position) => "position {position}"
    :handler(id) => "handler {id.handler} of region {id.region}"
    :cleanup(region) => "the cleanup of region {region}"
  }
}
