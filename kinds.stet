// The hierarchy of the kinds that a signal can have.

// Refers to a kind in a Kinds. Nothing ties it to one hierarchy, so use it only with the one that
// it came from. The id counts up from 0, in the order that the kinds were added.
pub type Kind { pub readonly id: Size }

Kind is Equal

// The root of every hierarchy, whose name is "any". A handler for it catches every signal.
pub const any_kind = Kind { id: 0 }

pub type KindError = duplicate_name(Text) | unknown_kind(Kind)

KindError is Shown {
  fn text(self) -> Text {
    match self {
      :duplicate_name(name) => "there is already a kind named \"{name}\""
      :unknown_kind(kind) => "kind {kind.id} isn't in this hierarchy"
    }
  }
}

// The root is its own parent.
type Entry { name: Text, parent: Kind }

pub type Kinds { entries: List<Entry>, by_name: Map<Text, Kind> }
  // A parent is older than its children, so there are no cycles.
  claim @entries.size > 0 and every id in 1..@entries.size { @entries[id].parent.id < id }

// Returns a hierarchy that has only any_kind.
pub fn Kinds.new() -> Kinds {
  claim every kind: Kind { result.has(kind) == (kind == any_kind) }

  Kinds {
    entries: [Entry { name: "any", parent: any_kind }],
    by_name: Map.of_pairs([("any", any_kind)]),
  }
}

// Adds a kind directly below its parent.
pub fn Kinds.add(edit self, name: Str, parent: Kind = any_kind) -> Kind fails KindError {
  claim fails == (not (old self).has(parent) or (old self).find(name) is not none)
  claim if fails { identical(self, old self) }
  claim if succeeds {
    @has(result) and not (old self).has(result) and @parent_of(result) == parent
  }

  claim if succeeds {
    every kind: Kind {
      kind == result
        or (@has(kind) == (old self).has(kind) and @parent_of(kind) == (old self).parent_of(kind))
    }
  }

  if not @has(parent) { fail :unknown_kind(parent) }
  if @by_name.has(name) { fail :duplicate_name(name) }
  kind = Kind { id: @entries.size }
  @entries.push(Entry { name, parent })
  @by_name[name] = kind
  kind
}

pub fn Kinds.has(self, kind: Kind) -> Bool { kind.id < @entries.size }

pub fn Kinds.find(self, name: Str) -> Kind? { @by_name.get(name) }

pub fn Kinds.name(self, kind: Kind) -> Str fails KindError {
  if not @has(kind) { fail :unknown_kind(kind) }
  @entries[kind.id].name
}

// Whether a kind is the ancestor itself or lies below it, so that a handler for the ancestor would
// catch it. A kind that this hierarchy doesn't have is below nothing.
pub fn Kinds.is_a(self, kind: Kind, ancestor: Kind) -> Bool {
  claim result == @descends(kind, ancestor)

  if not @has(kind) { return false }
  var at = kind
  while at.id > ancestor.id {
    decreases at.id

    at = @entries[at.id].parent
  }

  at == ancestor
}

pub spec fn Kinds.parent_of(self, kind: Kind) -> Kind? {
  if kind != any_kind and @has(kind) { @entries[kind.id].parent } else { none }
}

// Whether going from parent to parent, zero or more times, leads from the kind to the ancestor.
pub spec fn Kinds.descends(self, kind: Kind, ancestor: Kind) -> Bool {
  decreases kind.id
  claim if result { @has(kind) and ancestor.id <= kind.id }

  if kind == ancestor { return @has(kind) }
  @parent_of(kind) is some(parent) and @descends(parent, ancestor)
}

pub proof fn descent_is_transitive(kinds: Kinds, low: Kind, middle: Kind, high: Kind) {
  claim if kinds.descends(low, middle) and kinds.descends(middle, high) {
    kinds.descends(low, high)
  }
}

pub proof fn any_kind_catches_all(kinds: Kinds, kind: Kind) {
  claim kinds.descends(kind, any_kind) == kinds.has(kind)
}
