# Notes

## Open questions about the spec
- **Does a region's own cleanup run before its own handler?** The spec lists cleanups for "the
  regions being left". We take it that the region which catches a signal isn't left yet, as with
  `try`/`catch`/`finally`, so its cleanup isn't listed. For the other order, put the cleanup in a
  second region with the same range, inside the first.
- **Which is the inner of two regions with the same range?** We take the one that's listed later.
- **Can a kind that has subkinds be signaled itself?** We take it that it can. So a handler for it
  is still reachable when each of its subkinds is caught earlier.
- **When do two hierarchies have the same kind?** We take it that they do when its number, its name
  and the names above it are all the same, so a copied or rebuilt hierarchy works with the
  original's tables. If the same names are added in another order, a kind that gets another number
  is refused.
- **Should tables share their hierarchy?** Each has its own copy, of 24 bytes a kind, so 10,000
  tables over 2,000 kinds take 460 MB. If they shared it through a `Frozen`, a `Kinds` or a `Table`
  could no longer be a `const`. If `lookup` took the hierarchy, every caller would have to change.

## Rules that must always hold
1. The table gives the same answer as searching outward through my regions, for every position and
   every kind.
2. The cleanup of each region that a signal leaves is listed once, innermost first, and no other
   cleanup is listed.
3. A handler only gets signals of its own kind, or of a kind below it, from inside its own region.
   A kind from another hierarchy is never taken for a different kind that has its number.
4. Regions that partly overlap are refused, and regions that nest properly never are.
5. A handler is reported as unreachable exactly when no signal can reach it, so I can safely delete
   what's reported.
6. The rows are sorted and disjoint, and the table stays small: nesting never copies a chain.

## Other rules
- If regions have several faults, the refusal names one. Backward ranges and unknown kinds come
  first, in the order of the list, with a region's range before its handlers. Then come overlaps,
  from left to right by where the shared positions begin. Of those that begin together, it names the
  outermost region that starts there, and the innermost one that this sticks out of.
- A refusal for an overlap names the region that starts first, and then the other.
- An empty region overlaps nothing, but its handlers' kinds are still checked, and its handlers are
  reported as unreachable.
- Two nested regions with equal cleanups each have theirs listed, so that value appears twice.
- Unreachable handlers are listed in the order that they were given. They don't stop a compile, and
  they stay in the table's chains.
- Names of kinds are compared exactly, so "io" and "IO" are different kinds.
