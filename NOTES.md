# Notes

## Rules that must always hold
1. Every answer is the one that searching my original regions gives, for every place, kind and
   target. From a position, a signal gets the same actions as a lookup.
2. An answer lists the cleanup of each region that it leaves, once and innermost first, and no
   other. So by the end of any run that follows the answers, a region's cleanup has run exactly once
   for each time that it was entered, even when handlers and cleanups fail. That holds for the
   runner when a question is refused too. It then runs no step or handler, and stops with that
   refusal, whichever cleanups fail.
3. A handler only gets signals of its own kind, or of a kind below it, from inside its own region.
   It never gets one of a kind that it leaves out, or of a kind below that. A kind from another
   hierarchy is never taken for a different kind that has its number.
4. Regions that partly overlap are refused, and regions that nest properly never are.
5. A handler is reported as unreachable exactly when no signal can reach it, so deleting what's
   reported never changes the actions of any run. Signals come from positions, from marked cleanups
   of regions that aren't empty, and from marked handlers that can themselves be reached.
6. The rows are sorted and disjoint. With the links and what the hierarchy lists, they're enough to
   work out every lookup's answer.
7. Depth stays cheap. Nesting never copies a chain, and the rest of a table only grows in step with
   the regions, handlers, cleanups and kinds left out. An answer takes a search, plus time for the
   regions that it passes, however many others are open. Compiling and the report never walk up the
   hierarchy a level at a time, so they're about as quick in a deep one as in a flat one.
8. A published release has every claim proved for every importer, with none excused.

## Other rules
- If regions have several faults, the refusal names the first in this order:
  1. Faults of single regions go by the order of the list, with a region's range before its
     handlers. Of one handler's faults, its own kind being unknown comes first, then an unknown kind
     that it leaves out, and then one that isn't strictly below its own, wherever each is in its
     list.
  2. Overlaps go from left to right, by where the shared positions begin. Of those that begin
     together, it names the outermost region that starts there, and the innermost one that this
     sticks out of. Of the two, the one that starts first is named first.
- Two nested regions with equal cleanups each have theirs listed, so that value appears twice.
- A call that's given an unknown kind can't tell why it's unknown, so it always says "kind 1 comes
  from another hierarchy, or was added after compiling", with the kind's number.
- Names of kinds are compared exactly, so "io" and "IO" are different kinds.
- A link can serve several regions, so its handler is never marked.
- Two handlers only share a link if their lists of kinds left out are equal, even where they catch
  the same kinds.
- A cleanup's mark counts for nothing in a region that has no cleanup, and isn't refused.
