// Flattens nested regions, with their handlers and cleanups, into a table that says who catches a
// signal at any position, and which cleanups run first.

pub module

import ./kinds as hierarchy

pub type Kind = hierarchy.Kind
pub type Kinds = hierarchy.Kinds
pub type KindError = hierarchy.KindError

// The root of every hierarchy. A handler for it catches every signal.
pub const any_kind: hierarchy.Kind = hierarchy.any_kind
