// The hierarchy of the kinds that a signal can have. This file builds one, and keeps its names
// (`find` and `name`). The rest of the module is in its parts:
//
//   kinds/stamps.stet   `has`, which tells this hierarchy's kinds from another's
//   kinds/parents.stet  `all` and `parent`, and what it means for a kind to be below another
//   kinds/is_a.stet     `is_a`, and the jumps that make it quick

part kinds/stamps, kinds/parents, kinds/is_a

import sha256 { Sha256 }

// Refers to a kind in a Kinds. The id counts up from 0, in the order that the kinds were added. The
// stamp is a hash of the names that lead to it from the root, so that another hierarchy doesn't
// mistake it for its own kind with that id.
pub type Kind { pub readonly id: Size, stamp: Stamp }

Kind is Equal

Kind is Shown {
  fn text(self) -> Text { "kind {@id}" }
}

// The root of every hierarchy, whose name is "any". A handler for it catches every kind that it
// doesn't leave out.
pub const any_kind = Kind { id: 0, stamp: [0; 16] }

pub type KindError = duplicate_name(Text) | unknown_kind(Kind)

KindError is Shown {
  fn text(self) -> Text {
    match self {
      :duplicate_name(name) => "there is already a kind named \"{name}\""
      :unknown_kind(kind) => "{kind} comes from another hierarchy, or was added after compiling"
    }
  }
}

// Each list has an item for each kind, at its id. A table only copies the ancestry, so the jumps
// and the names are kept out of that.
pub type Kinds {
  internal readonly ancestry: Ancestry,
  jumps: List<Jump>,
  names: List<Text>,
  by_name: Map<Text, Kind>,
}
  claim @names.size == @ancestry.entries.size and @jumps.size == @names.size
  claim are_jumps_of(@jumps, @ancestry)

  // Each stamp is made from the kind's name and its parent's stamp.
  claim every id in 1..@names.size {
    @ancestry.entries[id].stamp
      == stamp_of(@ancestry.entries[@ancestry.entries[id].parent].stamp, @names[id])
  }

  // The index has each kind under its own name, and nothing else.
  claim every id, name in @names { @by_name.get(name)?.id == id }
  claim every name, kind in @by_name { @ancestry.has(kind) and @names[kind.id] == name }

// Returns a hierarchy that has only any_kind.
pub fn Kinds.new() -> Kinds {
  claim every kind: Kind { result.has(kind) == (kind == any_kind) }
  claim result.name_of(any_kind) == "any"

  Kinds {
    ancestry: Ancestry { entries: [Entry { stamp: any_kind.stamp, parent: 0 }] },
    jumps: [root_jump],
    names: ["any"],
    by_name: Map.of_pairs([("any", any_kind)]),
  }
}

// Adds a kind directly below its parent.
pub fn Kinds.add(edit self, name: Str, parent: Kind = any_kind) -> Kind fails KindError {
  claim fails == (not (old self).has(parent) or (old self).find(name) is not none)
  claim if fails KindError(error) {
    match error {
      :unknown_kind(kind) => kind == parent and not @has(parent)
      :duplicate_name(taken) => taken == name and @has(parent)
    }
  }

  claim if fails { identical(self, old self) }
  claim if succeeds {
    @has(result) and not (old self).has(result) and @parent_of(result) == parent
  }

  claim if succeeds {
    every kind: Kind {
      kind == result
        or (@has(kind) == (old self).has(kind) and @parent_of(kind) == (old self).parent_of(kind))
    }
  }

  // The name and the new kind lead to each other, and the other names and kinds are left alone.
  claim if succeeds { @find(name) == result and @name_of(result) == name }
  claim every other: Text { other == name or @find(other) == (old self).find(other) }
  claim every kind: Kind {
    if (old self).has(kind) { @name_of(kind) == (old self).name_of(kind) }
  }

  if not @has(parent) { fail :unknown_kind(parent) }
  if @by_name.has(name) { fail :duplicate_name(name) }
  kind = Kind { id: @names.size, stamp: stamp_of(parent.stamp, name) }
  @ancestry.entries.push(Entry { stamp: kind.stamp, parent: parent.id })
  proof growing_keeps_jumps(old @ancestry, @ancestry, @jumps)
  add_jump(edit @jumps, @ancestry)
  @names.push(name)
  @by_name[name] = kind
  kind
}

pub fn Kinds.find(self, name: Str) -> Kind? {
  claim every kind: Kind { (result == kind) == (@name_of(kind) == name) }

  @by_name.get(name)
}

pub fn Kinds.name(self, kind: Kind) -> Str fails KindError {
  claim succeeds == @has(kind)
  claim if fails KindError(error) { error == :unknown_kind(kind) }
  claim if succeeds { @name_of(kind) == result and @find(result) == kind }

  if not @has(kind) { fail :unknown_kind(kind) }
  @names[kind.id]
}

pub spec fn Kinds.name_of(self, kind: Kind) -> Text? {
  if @has(kind) { @names[kind.id] } else { none }
}
