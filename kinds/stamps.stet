// Tells a hierarchy's own kinds from those of another that have the same ids.

part of kinds

// The first half of a SHA-256. It has no secret key, since hierarchies that are built alike have to
// have the same kinds, so only its size stops a search for names that collide.
type Stamp = [u8; 16]

fn stamp_of(parent: Stamp, name: Str) -> Stamp {
  var hash = Sha256.new()
  hash.add(parent)
  digest = hash.digest_with(name.bytes)
  var stamp: Stamp = [0; 16]
  for at in 0..stamp.size { stamp[at] = digest[at] }
  stamp
}

pub fn Kinds.has(self, kind: Kind) -> Bool { @ancestry.has(kind) }

pub fn Ancestry.has(self, kind: Kind) -> Bool {
  kind.id < @entries.size and @entries[kind.id].stamp == kind.stamp
}

pub fn Ancestry.kind_at(self, id: Size) -> Kind {
  proved require id < @entries.size

  Kind { id, stamp: @entries[id].stamp }
}

// A hierarchy only accepts a kind that has another name elsewhere, or a parent with another stamp,
// if two hashes collide.
pub proof fn shared_kinds_hash_alike(ours: Kinds, theirs: Kinds, kind: Kind) {
  require ours.has(kind), theirs.has(kind), kind != any_kind
  claim ours.parent_of(kind) is some(our_parent)
    and theirs.parent_of(kind) is some(their_parent)
    and stamp_of(our_parent.stamp, ours.name(kind))
      == stamp_of(their_parent.stamp, theirs.name(kind))
}
