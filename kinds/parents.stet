// Keeps each kind's parent, and says what it means for one kind to be below another.

part of kinds

// A kind's stamp, and its parent's id. The root is its own parent.
type Entry { stamp: Stamp, parent: Size }

// Which kinds there are, and which is below which. Each table keeps a copy, so it has no names.
pub type Ancestry { entries: List<Entry> }
  claim @entries.size > 0 and @entries[0].stamp == any_kind.stamp

  // A parent is older than its children, so there are no cycles.
  claim every id in 1..@entries.size { @entries[id].parent < id }

// Lists the kinds in the order of their numbers, so any_kind is first.
pub fn Kinds.all(self) -> List<Kind> {
  claim every id, kind in result { kind.id == id }
  claim every kind: Kind { result.has(kind) == @has(kind) }

  List.filled_by(@ancestry.size(), id => @ancestry.kind_at(id))
}

// Returns the kind that this one is directly below, or none for any_kind.
pub fn Kinds.parent(self, kind: Kind) -> Kind? fails KindError {
  claim succeeds == @has(kind)
  claim if fails KindError(error) { error == :unknown_kind(kind) }
  claim if succeeds {
    result == @parent_of(kind) and (result is none) == (kind == any_kind)
  }

  if not @has(kind) { fail :unknown_kind(kind) }
  if kind.id == 0 { none } else { @ancestry.kind_at(@ancestry.parent_id(kind.id)) }
}

// How many kinds there are. Their ids count up to this.
pub fn Ancestry.size(self) -> Size { @entries.size }

// The id of a kind's parent, given the kind's own.
pub fn Ancestry.parent_id(self, id: Size) -> Size {
  proved require 0 < id < @entries.size

  @entries[id].parent
}

// The claims about kinds are written in terms of these definitions, which are never compiled.

pub spec fn Kinds.parent_of(self, kind: Kind) -> Kind? { @ancestry.parent_of(kind) }

pub spec fn Ancestry.parent_of(self, kind: Kind) -> Kind? {
  if kind != any_kind and @has(kind) { @kind_at(@entries[kind.id].parent) } else { none }
}

pub spec fn Kinds.descends(self, kind: Kind, ancestor: Kind) -> Bool {
  @ancestry.descends(kind, ancestor)
}

// Whether going from parent to parent, zero or more times, leads from the kind to the ancestor.
pub spec fn Ancestry.descends(self, kind: Kind, ancestor: Kind) -> Bool {
  decreases kind.id
  claim if result { @has(kind) and @has(ancestor) and ancestor.id <= kind.id }

  if kind == ancestor { return @has(kind) }
  @parent_of(kind) is some(parent) and @descends(parent, ancestor)
}

pub proof fn descent_is_transitive(kinds: Ancestry, low: Kind, middle: Kind, high: Kind) {
  claim if kinds.descends(low, middle) and kinds.descends(middle, high) {
    kinds.descends(low, high)
  }
}

pub proof fn all_descend_from_any_kind(kinds: Ancestry, kind: Kind) {
  claim kinds.descends(kind, any_kind) == kinds.has(kind)
}

// Of the kinds that are no younger than one of its ancestors, a kind is below just those that the
// ancestor is.
proof fn ancestors_form_a_line(kinds: Ancestry, low: Kind, middle: Kind, high: Kind) {
  decreases low.id
  claim if kinds.descends(low, middle) and high.id <= middle.id {
    kinds.descends(low, high) == kinds.descends(middle, high)
  }

  if kinds.parent_of(low) is some(parent) { ancestors_form_a_line(kinds, parent, middle, high) }
}

proof fn growing_keeps_descent(before: Ancestry, after: Ancestry, low: Kind, high: Kind) {
  require before.entries.size <= after.entries.size
  require every id, entry in before.entries { after.entries[id] == entry }
  decreases low.id
  claim if before.descends(low, high) { after.descends(low, high) }

  if before.parent_of(low) is some(parent) { growing_keeps_descent(before, after, parent, high) }
}
