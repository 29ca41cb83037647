// Two ways to tell whether a kind is below another. A table walks up from parent to parent. A
// hierarchy also has jumps, since compiling asks this for every kind that's left out.

part of kinds

// Whether a kind is the ancestor itself or lies below it. A kind that this hierarchy doesn't have
// is below nothing. It takes O(log depth) steps.
pub fn Kinds.is_a(self, kind: Kind, ancestor: Kind) -> Bool {
  claim result == @descends(kind, ancestor)

  if not @has(kind) { return false }
  var at = kind.id
  while at > ancestor.id {
    invariant at < @jumps.size
      and @descends(@ancestry.kind_at(at), ancestor) == @descends(kind, ancestor)
    decreases at

    // Ids fall on the way up, so a jump that lands at or after the ancestor's can't have passed it.
    to = @jumps[at].to
    proof ancestors_form_a_line(@ancestry, @ancestry.kind_at(at), @ancestry.kind_at(to), ancestor)
    at = if to >= ancestor.id { to } else { @ancestry.parent_id(at) }
  }

  @ancestry.kind_at(at) == ancestor
}

// The same, a level at a time, for a table, which has no jumps.
pub fn Ancestry.is_a(self, kind: Kind, ancestor: Kind) -> Bool {
  claim result == @descends(kind, ancestor)

  if not @has(kind) { return false }
  var at = kind.id
  while at > ancestor.id {
    invariant at < @entries.size and @descends(@kind_at(at), ancestor) == @descends(kind, ancestor)
    decreases at

    at = @entries[at].parent
  }

  @kind_at(at) == ancestor
}

// A shortcut from a kind to one above it, whose id is `to`. The rank gives its length, which is
// 2^rank - 1 levels, so 1, 3, 7, 15 and so on. These are the jump pointers of a skew-binary list.
type Jump { to: Size, rank: Size }

// The root has nothing above it, so its jump has no length.
const root_jump = Jump { to: 0, rank: 0 }

// Adds the jump of the youngest kind, which has none yet.
fn add_jump(edit jumps: List<Jump>, kinds: Ancestry) {
  proved require 0 < jumps.size == kinds.entries.size - 1 and are_jumps_of(jumps, kinds)
  claim jumps.size == kinds.entries.size and are_jumps_of(jumps, kinds)

  jumps.push(jump_below(jumps, kinds, kinds.parent_id(jumps.size)))
}

// Returns the jump for a new child of this kind. Take the parent's jump, and the one from where
// that lands. If they have the same rank, the child's goes up to the parent and along both. That's
// 1 + 2 * (2^rank - 1) levels, which is the length of the next rank. Otherwise it starts again at
// rank 1, and only goes to the parent. So down any line of kinds, the jumps are:
//
//   depth            0  1  2  3  4  5  6  7  8
//   rank             0  1  1  2  1  1  2  3  1
//   lands at depth   0  0  1  0  3  4  3  0  7
fn jump_below(jumps: [Jump], kinds: Ancestry, parent: Size) -> Jump {
  proved require parent < jumps.size and are_jumps_of(jumps, kinds)
  claim result.to <= parent and result.rank <= parent + 1
  claim kinds.descends(kinds.kind_at(parent), kinds.kind_at(result.to))

  first = jumps[parent]
  second = jumps[first.to]
  proof descent_is_transitive(
    kinds,
    kinds.kind_at(parent),
    kinds.kind_at(first.to),
    kinds.kind_at(second.to),
  )
  if first.rank == second.rank {
    Jump { to: second.to, rank: first.rank + 1 }
  } else {
    Jump { to: parent, rank: 1 }
  }
}

// Whether each jump leads to a kind above its own. Only the root's goes nowhere. Ranks only affect
// speed, so all that's proved of them is a bound that keeps `rank + 1` from overflowing.
spec fn are_jumps_of(jumps: [Jump], kinds: Ancestry) -> Bool {
  jumps.size <= kinds.entries.size and every id, jump in jumps {
    (jump.to < id or jump.to == 0)
      and jump.rank <= id
      and kinds.descends(kinds.kind_at(id), kinds.kind_at(jump.to))
  }
}

proof fn growing_keeps_jumps(before: Ancestry, after: Ancestry, jumps: [Jump]) {
  require before.entries.size <= after.entries.size, are_jumps_of(jumps, before)
  require every id, entry in before.entries { after.entries[id] == entry }
  claim are_jumps_of(jumps, after)

  prove every id, jump in jumps { after.descends(after.kind_at(id), after.kind_at(jump.to)) } by {
    growing_keeps_descent(before, after, after.kind_at(id), after.kind_at(jump.to))
  }
}
