// Flattens nested regions, with their handlers and cleanups, into a table that says who catches a
// signal at any position, and which cleanups run first. This file has the calls that users make.

pub module

part rows

import ./chains
import ./kinds as hierarchy
import ./nesting { nest }
import ./outward { around, is_acceptable, is_handler_of }
import ./places
import ./questions { are_cleanups_of, is_place_of, is_route_of, left_by_move, signal_error }
import ./reach
import ./reachability { is_reachable }
import ./regions as input
import ./tree { Tree }

pub type Kind = hierarchy.Kind
pub type Kinds = hierarchy.Kinds
pub type KindError = hierarchy.KindError

// The root of every hierarchy. A handler for it catches every kind that it doesn't leave out.
pub const any_kind: Kind = hierarchy.any_kind

pub type Region<Action: Owned> = input.Region<Action>
pub type Handler<Action: Owned> = input.Handler<Action>
pub type HandlerId = input.HandlerId
pub type Refusal = input.Refusal

pub type Step<Action: Owned> = chains.Step<Action>
pub type Link<Action: Owned> = chains.Link<Action>
pub type Outcome<Action: Owned> = chains.Outcome<Action>

pub type Place = places.Place
pub type Target = places.Target
pub type Call<Action: Owned> = places.Call<Action>
pub type Route<Action: Owned> = places.Route<Action>
pub type RunError = places.RunError

pub type Unreachable = reach.Unreachable
pub type Reason = reach.Reason

// The rows are sorted and disjoint. A position with no handler or cleanup around it has no row.
pub type Table<Action: Owned> {
  kinds: hierarchy.Ancestry,
  pub readonly rows: List<Row>,
  pub readonly links: List<Link<Action>>,
  tree: Tree<Action>,
}
  claim are_sorted_and_disjoint(@rows)
  claim chains.lead_backward(@links) and every row in @rows { row.chain < @links.size }
  claim chains.are_distinct(@links) and are_joined(@rows)

// Flattens regions, which may be in any order. Of two with the same range, the later is inside.
pub fn compile<Action: Owned + Key + Copy>(kinds: Kinds, regions: [Region<Action>]) -> Table<Action>
    fails Refusal {
  claim terminates
  claim never panics
  claim succeeds == is_acceptable(kinds, regions)
  claim if fails input.Refusal(refusal) {
    refusal.is_true_of(kinds, regions) and refusal.comes_first_in(kinds, regions)
  }

  claim if succeeds { result.is_table_of(kinds, regions) }

  // However deep the nesting is, the table only grows with the size of the input.
  claim if succeeds {
    result.links.size <= regions.sum(region => region.step_count())
  }

  claim if succeeds { result.rows.size <= 2 * regions.size }

  nesting = nest(kinds, regions)
  pieces = nesting.pieces()
  Layout { rows, links } = lay_out(regions, nesting, pieces)
  Table { kinds: kinds.ancestry, rows, links, tree: Tree.new(regions, nesting, pieces) }
}

// Says what happens to a signal of this kind at this position. It fails for a kind that wasn't in
// the hierarchy when the table was compiled.
pub fn Table.lookup<Action: Owned + Copy>(self, position: Int, kind: Kind) -> Outcome<Action>
    fails KindError {
  spec answer = chains.run(@kinds, @steps_at(position), kind)
  claim terminates
  claim never panics
  claim succeeds == @kinds.has(kind)
  claim if fails hierarchy.KindError(error) { error == :unknown_kind(kind) }
  claim if succeeds {
    identical(result.cleanups, answer.cleanups) and identical(result.handler, answer.handler)
  }

  if not @kinds.has(kind) { fail :unknown_kind(kind) }
  chains.follow(@kinds, @links, chain_at(@rows, position), kind)
}

// Says what happens to a signal of this kind from this place. One from a handler skips all the
// handlers of that handler's region. If a cleanup fails, drop the rest of the answer that listed
// it, and ask again from its place.
pub fn Table.signal<Action: Owned + Copy>(self, place: Place, kind: Kind) -> Route<Action>
    fails RunError {
  spec regions = @tree.regions
  claim terminates
  claim never panics
  claim succeeds == (signal_error(@kinds, regions, place, kind) is none)
  claim if fails places.RunError(error) { signal_error(@kinds, regions, place, kind) == error }
  claim if succeeds { is_route_of(result, @kinds, regions, place, kind) }

  @tree.signal(@kinds, place, kind)
}

// Returns the cleanups to run on the way from a place to a target: those of the open regions that
// don't cover the target, innermost first.
pub fn Table.move<Action: Owned + Copy>(self, place: Place, target: Target) -> List<Call<Action>>
    fails RunError {
  spec regions = @tree.regions
  claim terminates
  claim never panics
  claim succeeds == is_place_of(regions, place)
  claim if fails places.RunError(error) { error == :unknown_place(place) }
  claim if succeeds {
    are_cleanups_of(result, regions, left_by_move(regions, place, target))
  }

  @tree.move(place, target)
}

// Lists the handlers that no signal can reach, in the order that they were given. Signals come from
// positions, from marked cleanups, and from marked handlers that can themselves be reached. It
// refuses the same regions as compile does.
pub fn unreachable_handlers<Action: Owned>(
  kinds: Kinds,
  regions: [Region<Action>],
) -> List<Unreachable> fails Refusal {
  claim terminates
  claim never panics
  claim succeeds == is_acceptable(kinds, regions)
  claim if fails input.Refusal(refusal) {
    refusal.is_true_of(kinds, regions) and refusal.comes_first_in(kinds, regions)
  }

  claim if succeeds {
    every id: HandlerId {
      result.any(report => report.id == id)
        == (is_handler_of(regions, id) and not is_reachable(kinds, regions, id))
    }
  }

  claim if succeeds { reach.are_in_given_order(result) }
  claim if succeeds {
    every report in result { report.is_true_of(kinds, regions) }
  }

  reach.find_unreachable(kinds, regions)
}

// The claims above are written in terms of these definitions, which are never compiled.

pub spec fn Table.steps_at(self, position: Int) -> [Step<Action>] {
  chains.steps_from(@links, row_chain(@rows, position))
}

// Each position's chain has the steps of the regions around it, from the inside out.
pub spec fn Table.is_table_of(self, kinds: Kinds, regions: [Region<Action>]) -> Bool {
  identical(@kinds, kinds.ancestry) and identical(@tree.regions, regions) and every position: Int {
    identical(
      @steps_at(position),
      chains.steps_along(regions, around(regions, regions.size, position)),
    )
  }
}
