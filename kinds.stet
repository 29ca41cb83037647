// The hierarchy of the kinds that a signal can have.

import sha256 { Sha256 }

// Refers to a kind in a Kinds. The id counts up from 0, in the order that the kinds were added. The
// stamp is a hash of the names that lead to it from the root, so that another hierarchy doesn't
// mistake it for its own kind with that id.
pub type Kind { pub readonly id: Size, stamp: Stamp }

Kind is Equal

Kind is Shown {
  fn text(self) -> Text { "kind {@id}" }
}

// The root of every hierarchy, whose name is "any". A handler for it catches every signal.
pub const any_kind = Kind { id: 0, stamp: [0; 16] }

pub type KindError = duplicate_name(Text) | unknown_kind(Kind)

KindError is Shown {
  fn text(self) -> Text {
    match self {
      :duplicate_name(name) => "there is already a kind named \"{name}\""
      :unknown_kind(kind) => "{kind} comes from another hierarchy, or was added after compiling"
    }
  }
}

// The first half of a SHA-256. It has no secret key, since hierarchies that are built alike have to
// have the same kinds, so only its size stops a search for names that collide.
type Stamp = [u8; 16]

fn stamp_of(parent: Stamp, name: Str) -> Stamp {
  var hash = Sha256.new()
  hash.add(parent)
  digest = hash.digest_with(name.bytes)
  var stamp: Stamp = [0; 16]
  for at in 0..stamp.size { stamp[at] = digest[at] }
  stamp
}

// A kind's stamp, and its parent's id. The root is its own parent.
type Entry { stamp: Stamp, parent: Size }

// Which kinds there are, and which is below which. Each table keeps a copy, so it has no names.
pub type Ancestry { entries: List<Entry> }
  claim @entries.size > 0 and @entries[0].stamp == any_kind.stamp

  // A parent is older than its children, so there are no cycles.
  claim every id in 1..@entries.size { @entries[id].parent < id }

// Leads from a kind to the one that's 2^rank - 1 levels above it, whose id is `to`. These are the
// jump pointers of a skew-binary list, so any kind above another is O(log depth) steps from it.
type Jump { to: Size, rank: Size }

// The jumps are kept out of the ancestry, so that they don't make every table larger.
pub type Kinds {
  internal readonly ancestry: Ancestry,
  jumps: List<Jump>,
  names: List<Text>,
  by_name: Map<Text, Kind>,
}
  claim @names.size == @ancestry.entries.size and @jumps.size == @names.size
  claim every id, jump in @jumps { @ancestry.is_jump_of(id, jump) }
  claim every id in 1..@names.size {
    @ancestry.entries[id].stamp
      == stamp_of(@ancestry.entries[@ancestry.entries[id].parent].stamp, @names[id])
  }

  // The index has each kind under its own name, and nothing else.
  claim every id, name in @names { @by_name.get(name)?.id == id }
  claim every name, kind in @by_name { @ancestry.has(kind) and @names[kind.id] == name }

// Returns a hierarchy that has only any_kind.
pub fn Kinds.new() -> Kinds {
  claim every kind: Kind { result.has(kind) == (kind == any_kind) }
  claim result.name_of(any_kind) == "any"

  Kinds {
    ancestry: Ancestry { entries: [Entry { stamp: any_kind.stamp, parent: 0 }] },
    jumps: [Jump { to: 0, rank: 0 }],
    names: ["any"],
    by_name: Map.of_pairs([("any", any_kind)]),
  }
}

// Adds a kind directly below its parent.
pub fn Kinds.add(edit self, name: Str, parent: Kind = any_kind) -> Kind fails KindError {
  claim fails == (not (old self).has(parent) or (old self).find(name) is not none)
  claim if fails KindError(error) {
    match error {
      :unknown_kind(kind) => kind == parent and not @has(parent)
      :duplicate_name(taken) => taken == name and @has(parent)
    }
  }

  claim if fails { identical(self, old self) }
  claim if succeeds {
    @has(result) and not (old self).has(result) and @parent_of(result) == parent
  }

  claim if succeeds {
    every kind: Kind {
      kind == result
        or (@has(kind) == (old self).has(kind) and @parent_of(kind) == (old self).parent_of(kind))
    }
  }

  // The name and the new kind lead to each other, and the other names and kinds are left alone.
  claim if succeeds { @find(name) == result and @name_of(result) == name }
  claim every other: Text { other == name or @find(other) == (old self).find(other) }
  claim every kind: Kind {
    if (old self).has(kind) { @name_of(kind) == (old self).name_of(kind) }
  }

  if not @has(parent) { fail :unknown_kind(parent) }
  if @by_name.has(name) { fail :duplicate_name(name) }
  kind = Kind { id: @names.size, stamp: stamp_of(parent.stamp, name) }
  jump = @jump_below(parent.id)
  @ancestry.entries.push(Entry { stamp: kind.stamp, parent: parent.id })
  @jumps.push(jump)
  @names.push(name)
  @by_name[name] = kind
  prove every id, known in @jumps { @ancestry.is_jump_of(id, known) } by {
    growing_keeps_descent(
      old @ancestry,
      @ancestry,
      @ancestry.kind_at(if id == kind.id { parent.id } else { id }),
      @ancestry.kind_at(known.to),
    )
  }

  kind
}

// Returns the jump for a new child of this kind. Two jumps in a row that are equally long make one.
fn Kinds.jump_below(self, parent: Size) -> Jump {
  proved require parent < @jumps.size
  claim result.to <= parent and result.rank <= parent + 1
  claim @descends(@ancestry.kind_at(parent), @ancestry.kind_at(result.to))

  first = @jumps[parent]
  second = @jumps[first.to]
  proof descent_is_transitive(
    @ancestry,
    @ancestry.kind_at(parent),
    @ancestry.kind_at(first.to),
    @ancestry.kind_at(second.to),
  )
  if first.rank == second.rank {
    Jump { to: second.to, rank: first.rank + 1 }
  } else {
    Jump { to: parent, rank: 1 }
  }
}

pub fn Kinds.has(self, kind: Kind) -> Bool { @ancestry.has(kind) }

pub fn Kinds.find(self, name: Str) -> Kind? {
  claim every kind: Kind { (result == kind) == (@name_of(kind) == name) }

  @by_name.get(name)
}

pub fn Kinds.name(self, kind: Kind) -> Str fails KindError {
  claim succeeds == @has(kind)
  claim if fails KindError(error) { error == :unknown_kind(kind) }
  claim if succeeds { @name_of(kind) == result and @find(result) == kind }

  if not @has(kind) { fail :unknown_kind(kind) }
  @names[kind.id]
}

// Lists the kinds in the order of their numbers, so any_kind is first.
pub fn Kinds.all(self) -> List<Kind> {
  claim every id, kind in result { kind.id == id }
  claim every kind: Kind { result.has(kind) == @has(kind) }

  List.filled_by(@ancestry.size(), id => @ancestry.kind_at(id))
}

// Returns the kind that this one is directly below, or none for any_kind.
pub fn Kinds.parent(self, kind: Kind) -> Kind? fails KindError {
  claim succeeds == @has(kind)
  claim if fails KindError(error) { error == :unknown_kind(kind) }
  claim if succeeds {
    result == @parent_of(kind) and (result is none) == (kind == any_kind)
  }

  if not @has(kind) { fail :unknown_kind(kind) }
  if kind.id == 0 { none } else { @ancestry.kind_at(@ancestry.parent_id(kind.id)) }
}

// Whether a kind is the ancestor itself or lies below it, so that a handler for the ancestor would
// catch it. A kind that this hierarchy doesn't have is below nothing.
pub fn Kinds.is_a(self, kind: Kind, ancestor: Kind) -> Bool {
  claim result == @descends(kind, ancestor)

  if not @has(kind) { return false }
  var at = kind.id
  while at > ancestor.id {
    invariant at < @jumps.size
      and @descends(@ancestry.kind_at(at), ancestor) == @descends(kind, ancestor)
    decreases at

    // Ids fall on the way up, so a jump that lands at or after the ancestor's can't have passed it.
    to = @jumps[at].to
    proof ancestors_form_a_line(@ancestry, @ancestry.kind_at(at), @ancestry.kind_at(to), ancestor)
    at = if to >= ancestor.id { to } else { @ancestry.parent_id(at) }
  }

  @ancestry.kind_at(at) == ancestor
}

// How many kinds there are. Their ids count up to this.
pub fn Ancestry.size(self) -> Size { @entries.size }

// The id of a kind's parent, given the kind's own.
pub fn Ancestry.parent_id(self, id: Size) -> Size {
  proved require 0 < id < @entries.size

  @entries[id].parent
}

pub fn Ancestry.has(self, kind: Kind) -> Bool {
  kind.id < @entries.size and @entries[kind.id].stamp == kind.stamp
}

// The same as Kinds.is_a, for a table, which has no jumps.
pub fn Ancestry.is_a(self, kind: Kind, ancestor: Kind) -> Bool {
  claim result == @descends(kind, ancestor)

  if not @has(kind) { return false }
  var at = kind.id
  while at > ancestor.id {
    invariant at < @entries.size and @descends(@kind_at(at), ancestor) == @descends(kind, ancestor)
    decreases at

    at = @entries[at].parent
  }

  @kind_at(at) == ancestor
}

pub fn Ancestry.kind_at(self, id: Size) -> Kind {
  proved require id < @entries.size

  Kind { id, stamp: @entries[id].stamp }
}

pub spec fn Kinds.name_of(self, kind: Kind) -> Text? {
  if @has(kind) { @names[kind.id] } else { none }
}

pub spec fn Kinds.parent_of(self, kind: Kind) -> Kind? { @ancestry.parent_of(kind) }

pub spec fn Kinds.descends(self, kind: Kind, ancestor: Kind) -> Bool {
  @ancestry.descends(kind, ancestor)
}

pub spec fn Ancestry.parent_of(self, kind: Kind) -> Kind? {
  if kind != any_kind and @has(kind) { @kind_at(@entries[kind.id].parent) } else { none }
}

// Whether going from parent to parent, zero or more times, leads from the kind to the ancestor.
pub spec fn Ancestry.descends(self, kind: Kind, ancestor: Kind) -> Bool {
  decreases kind.id
  claim if result { @has(kind) and @has(ancestor) and ancestor.id <= kind.id }

  if kind == ancestor { return @has(kind) }
  @parent_of(kind) is some(parent) and @descends(parent, ancestor)
}

// Whether a jump leads to a kind above the one with this id. Only the root's goes nowhere.
spec fn Ancestry.is_jump_of(self, id: Int, jump: Jump) -> Bool {
  0 <= id < @entries.size
    and (jump.to < id or jump.to == 0)
    and jump.rank <= id
    and @descends(@kind_at(id), @kind_at(jump.to))
}

pub proof fn descent_is_transitive(kinds: Ancestry, low: Kind, middle: Kind, high: Kind) {
  claim if kinds.descends(low, middle) and kinds.descends(middle, high) {
    kinds.descends(low, high)
  }
}

// Of the kinds that are no younger than one of its ancestors, a kind is below just those that the
// ancestor is.
proof fn ancestors_form_a_line(kinds: Ancestry, low: Kind, middle: Kind, high: Kind) {
  decreases low.id
  claim if kinds.descends(low, middle) and high.id <= middle.id {
    kinds.descends(low, high) == kinds.descends(middle, high)
  }

  if kinds.parent_of(low) is some(parent) { ancestors_form_a_line(kinds, parent, middle, high) }
}

proof fn growing_keeps_descent(before: Ancestry, after: Ancestry, low: Kind, high: Kind) {
  require before.entries.size <= after.entries.size
  require every id, entry in before.entries { after.entries[id] == entry }
  decreases low.id
  claim if before.descends(low, high) { after.descends(low, high) }

  if before.parent_of(low) is some(parent) { growing_keeps_descent(before, after, parent, high) }
}

pub proof fn any_kind_catches_all(kinds: Ancestry, kind: Kind) {
  claim kinds.descends(kind, any_kind) == kinds.has(kind)
}

// A hierarchy only accepts a kind that has another name elsewhere, or a parent with another stamp,
// if two hashes collide.
pub proof fn shared_kinds_hash_alike(ours: Kinds, theirs: Kinds, kind: Kind) {
  require ours.has(kind), theirs.has(kind), kind != any_kind
  claim ours.parent_of(kind) is some(our_parent)
    and theirs.parent_of(kind) is some(their_parent)
    and stamp_of(our_parent.stamp, ours.name(kind))
      == stamp_of(their_parent.stamp, theirs.name(kind))
}
