# Notes

## Open questions about the spec
- **Should the runner also clean up when the job's own code panics, or fails by Stet's `fail`?** We
  take a step, a handler or a cleanup to fail by returning a kind. So anything else ends the run
  with no more cleanups, as it always has, and the README says so above the runner.

## Rules that must always hold
1. Every answer is the one that searching my original regions gives, for every place, kind and
   target. From a position, a signal gets the same actions as a lookup.
2. The cleanup of each region that a signal or a move leaves is listed once, innermost first, and no
   other cleanup is listed.
3. By the end of any run that follows the answers, each time a region was entered its cleanup has
   run exactly once, innermost first, even when handlers and cleanups fail. That holds for the
   runner when a question is refused too. It then runs no step or handler, and stops with that
   refusal, whichever cleanups fail.
4. A handler only gets signals of its own kind, or of a kind below it, from inside its own region.
   It never gets one of a kind that it leaves out, or of a kind below that.
   A kind from another hierarchy is never taken for a different kind that has its number.
5. Regions that partly overlap are refused, and regions that nest properly never are.
6. A handler is reported as unreachable exactly when no signal can reach it, so deleting what's
   reported never changes the actions of any run. Signals come from positions, from marked cleanups
   of regions that aren't empty, and from marked handlers that can themselves be reached.
7. The rows are sorted and disjoint, and the table stays small: nesting never copies a chain, and
   the rest only grows in step with the regions, handlers, cleanups and kinds left out.
8. An answer takes a search, plus time for the regions that it passes, however many others are open.
9. Where no handler leaves anything out, rows, links and answers are as if handlers had no such
   list.
10. The rows, the links and what the hierarchy lists are enough to work out every lookup's answer.
11. Compiling and the report never walk up the hierarchy a level at a time, so they're about as
    quick in a deep one as in a flat one.
12. A published release has every claim proved for every importer, with none excused.

## Other rules
- If regions have several faults, the refusal names one. Backward ranges and faults of handlers come
  first, in the order of the list, with a region's range before its handlers. Then come overlaps,
  from left to right by where the shared positions begin. Of those that begin together, it names the
  outermost region that starts there, and the innermost one that this sticks out of.
- Of one handler's faults, its own kind being unknown comes first, then an unknown kind that it
  leaves out, and then one that isn't strictly below its own, wherever each is in its list.
- A refusal for an overlap names the region that starts first, and then the other.
- An empty region overlaps nothing, but its handlers' kinds are still checked, with those that they
  leave out, and its handlers are reported as unreachable.
- Two nested regions with equal cleanups each have theirs listed, so that value appears twice.
- Unreachable handlers are listed in the order that they were given. They don't stop a compile, and
  they stay in the table's chains.
- When several handlers hide one between them, the report's reason speaks of the handler's own kind.
  So if "network but not timeout" and "timeout" come before "network", it only names handler 0.
- A call that's given an unknown kind can't tell why it's unknown, so it always says "kind 1 comes
  from another hierarchy, or was added after compiling", with the kind's number.
- Names of kinds are compared exactly, so "io" and "IO" are different kinds.
- Marks don't change the rows or the links. A link can serve several regions, so its handler is
  never marked.
- A link keeps the kinds left out in the order given, with any repeats, and prints them so. Two
  handlers only share a link if their lists are equal, even where they catch the same kinds.
- A cleanup's mark counts for nothing in a region that has no cleanup, and isn't refused.
- When a record gains a field, a user's pattern that lists every field may need changing.
