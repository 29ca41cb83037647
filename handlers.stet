// Flattens nested regions, with their handlers and cleanups, into a table that says who catches a
// signal at any position, and which cleanups run first.

pub module

import ./chains
import ./kinds as hierarchy
import ./nesting { Nesting, Piece, nest }
import ./reach
import ./regions as input

pub type Kind = hierarchy.Kind
pub type Kinds = hierarchy.Kinds
pub type KindError = hierarchy.KindError

// The root of every hierarchy. A handler for it catches every signal.
pub const any_kind: Kind = hierarchy.any_kind

pub type Region<Action: Owned> = input.Region<Action>
pub type Handler<Action: Owned> = input.Handler<Action>
pub type HandlerId = input.HandlerId
pub type Refusal = input.Refusal

pub type Step<Action: Owned> = chains.Step<Action>
pub type Link<Action: Owned> = chains.Link<Action>
pub type Outcome<Action: Owned> = chains.Outcome<Action>

pub type Unreachable = reach.Unreachable
pub type Reason = reach.Reason

// A signal at a position from start up to, but not including, end follows the chain that begins at
// links[chain].
pub data Row { start: Int, end: Int, chain: Size }

// The rows are sorted and disjoint. A position with no handler or cleanup around it has no row.
pub type Table<Action: Owned> {
  kinds: Kinds,
  pub readonly rows: List<Row>,
  pub readonly links: List<Link<Action>>,
}

// Flattens regions, which may be in any order. Of two with the same range, the later is inside.
pub fn compile<Action: Owned + Key + Copy>(kinds: Kinds, regions: [Region<Action>]) -> Table<Action>
    fails Refusal {
  nesting = nest(kinds, regions)
  var builder = chains.Builder<Action>.new(), span_chains = List<chains.Chain>()
  for index, span in nesting.spans {
    outer = if nesting.parents[index] is some(parent) { span_chains[parent] } else { none }
    span_chains.push(builder.add_region(regions[span.region], outer))
  }

  Table { kinds, rows: rows_of(nesting.pieces(), span_chains), links: builder.links }
}

// Leaves out the pieces that have nothing to do, and joins neighbors that have the same chain.
fn rows_of(pieces: [Piece], span_chains: [chains.Chain]) -> List<Row> {
  var rows = List<Row>()
  for piece in pieces {
    chain = span_chains[piece.span] else continue
    if rows.last() is some(last) and last.end == piece.start and last.chain == chain {
      rows[rows.size - 1].end = piece.end
    } else {
      rows.push(Row { start: piece.start, end: piece.end, chain })
    }
  }

  rows
}

// Says what happens to a signal of this kind at this position. It fails for a kind that wasn't in
// the hierarchy when the table was compiled.
pub fn Table.lookup<Action: Owned + Copy>(self, position: Int, kind: Kind) -> Outcome<Action>
    fails KindError {
  if not @kinds.has(kind) { fail :unknown_kind(kind) }
  chains.follow(@kinds, @links, chain_at(@rows, position), kind)
}

fn chain_at(rows: [Row], position: Int) -> chains.Chain {
  row = try rows.get(rows.partition_point(row => row.end <= position))
  if row.start <= position { row.chain } else { none }
}

// Lists the handlers that no signal can reach, in the order that they were given. It refuses the
// same regions as compile does.
pub fn unreachable_handlers<Action: Owned>(
  kinds: Kinds,
  regions: [Region<Action>],
) -> List<Unreachable> fails Refusal {
  reach.find_unreachable(kinds, regions)
}
