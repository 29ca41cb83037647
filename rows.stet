// Builds a table's rows, with the chains that they point to, and searches them.

part of handlers

import ./nesting {
  Nesting, Piece, are_pieces_of, are_spans_of, lineage_is_the_way_out, span_at, steps_in,
}
import ./stretches { Stretch, find_stretch }

// A signal at a position from start up to, but not including, end follows the chain that begins at
// links[chain].
pub data Row { start: Int, end: Int, chain: Size }

Row is Stretch {
  fn bounds(self) -> (Int, Int) { (@start, @end) }
}

data Layout<Action: Owned> { rows: List<Row>, links: List<Link<Action>> }

// Gives each span a chain, from the outside in, and then makes rows of the pieces.
fn lay_out<Action: Owned + Key + Copy>(
  regions: [Region<Action>],
  nesting: Nesting,
  pieces: [Piece],
) -> Layout<Action> {
  proved require are_spans_of(nesting.spans, regions) and are_pieces_of(pieces, nesting)
  proved require every piece in pieces { piece.span < nesting.spans.size }
  claim are_sorted_and_disjoint(result.rows) and are_joined(result.rows)
  claim chains.lead_backward(result.links) and chains.are_distinct(result.links)
  claim every row in result.rows { row.chain < result.links.size }
  claim result.rows.size <= pieces.size and result.links.size <= steps_in(nesting.spans, regions)

  // Each position's chain has the steps of the regions around it, from the inside out.
  claim every position: Int {
    identical(
      chains.steps_from(result.links, row_chain(result.rows, position)),
      chains.steps_along(regions, around(regions, regions.size, position)),
    )
  } by {
    lineage_is_the_way_out(nesting, regions, position)
  }

  var builder = chains.Builder<Action>.new(), span_chains = List<chains.Chain>()
  for index, span in nesting.spans {
    invariant span_chains.size == index
      and every chain in span_chains { chains.is_chain_of(builder.links, chain) }
    invariant builder.links.size <= steps_in(nesting.spans[..index], regions)
    invariant every done in 0..index {
      identical(
        chains.steps_from(builder.links, span_chains[done]),
        chains.steps_along(regions, nesting.lineage(done)),
      )
    }

    nesting.prefetch(regions, index, direction: 1)
    outer = if nesting.parents[index] is some(parent) { span_chains[parent] } else { none }
    span_chains.push(builder.add_region(regions[span.region], outer))
  }

  Layout { rows: rows_of(pieces, span_chains), links: builder.links }
}

// Leaves out the pieces that have nothing to do, and joins neighbors that have the same chain.
fn rows_of(pieces: [Piece], span_chains: [chains.Chain]) -> List<Row> {
  proved require stretches.are_sorted_and_disjoint(pieces)
    and every piece in pieces { piece.span < span_chains.size }
  claim are_sorted_and_disjoint(result) and every row in result { span_chains.has(row.chain) }
  claim result.size <= pieces.size and are_joined(result)
  claim every position: Int {
    row_chain(result, position) == piece_chain(pieces, span_chains, position)
  }

  var rows = List<Row>()
  for index, piece in pieces {
    // The rows so far end before this piece starts, so they stay sorted.
    invariant every row in rows { index > 0 and row.end <= pieces[index - 1].end }

    chain = span_chains[piece.span] else continue
    if rows.last() is some(last) and last.end == piece.start and last.chain == chain {
      rows[rows.size - 1].end = piece.end
    } else {
      rows.push(Row { start: piece.start, end: piece.end, chain })
    }
  }

  rows
}

// Returns the chain that a signal at this position follows.
fn chain_at(rows: [Row], position: Int) -> chains.Chain {
  proved require are_sorted_and_disjoint(rows)
  claim result == row_chain(rows, position)
  claim if result is some(chain) {
    any row in rows { row.chain == chain }
  }

  rows[try find_stretch(rows, position)].chain
}

// The claims above are written in terms of these definitions, which are never compiled.

// The same as for any stretches, under a name that users' own claims can use.
pub spec fn are_sorted_and_disjoint(rows: [Row]) -> Bool { stretches.are_sorted_and_disjoint(rows) }

// No two rows that touch could be one row.
pub spec fn are_joined(rows: [Row]) -> Bool {
  every i in 1..rows.size {
    rows[i - 1].end != rows[i].start or rows[i - 1].chain != rows[i].chain
  }
}

spec fn row_chain(rows: [Row], position: Int) -> Int? {
  rows[try rows.find_last_where(row => row.start <= position < row.end)].chain
}

spec fn piece_chain(pieces: [Piece], span_chains: [chains.Chain], position: Int) -> Int? {
  try span_chains.get(try span_at(pieces, position))
}
