# Notes

## Open questions about the spec
- **Does a region's own cleanup run before its own handler?** The spec lists cleanups for "the
  regions being left". We take it that the region which catches a signal isn't left yet, as with
  `try`/`catch`/`finally`, so its cleanup isn't listed. For the other order, put the cleanup in a
  second region with the same range, inside the first.
- **Which is the inner of two regions with the same range?** We take the one that's listed later.
- **Can a kind that has subkinds be signaled itself?** We take it that it can. So a handler for it
  is still reachable when each of its subkinds is caught earlier.

## Rules that must always hold
1. The table gives the same answer as searching outward through my regions, for every position and
   every kind.
2. The cleanup of each region that a signal leaves is listed once, innermost first, and no other
   cleanup is listed.
3. A handler only gets signals of its own kind, or of a kind below it, from inside its own region.
4. Regions that partly overlap are refused, and regions that nest properly never are.
5. A handler is reported as unreachable exactly when no signal can reach it, so I can safely delete
   what's reported.
6. The rows are sorted and disjoint, and the table stays small: nesting never copies a chain.
