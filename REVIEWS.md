# Reviews

## 2027-01-09, at 1396d1b
**No bug found.**

### What was tried
All of it was from a separate program that adds the package, and none of it is committed.
- 60,400 random sets of regions, against a plain search written in Python from the README and the
  notes. It compared chains, lookups, signals and moves from every place, refusals, and reports with
  their reasons, and nothing differed. The sets had equal, empty, backward and overlapping ranges,
  the least and greatest Int, marks, kinds from another hierarchy, and up to 120 kinds left out,
  with repeats. Actions were Int, Text, `()`, Bool, `Int?`, a recursive variant and `Frozen<Text>`.
- 18 shapes for time, each at 50,000 and 200,000. They included actions and lists that might hash
  alike, and nestings that make the report merge large sets of kinds. Those that were slow only pay
  costs that the README gives (see 3 below).
- The README's three programs, and a release of a user's program with Text, Int and variant actions.

### For the owner to decide
Each is documented or looks deliberate, but could hurt a user. The worst is first.
1. **The README's runner skips the remaining cleanups when a question is refused.** In
   demo/runner.stet, take `cleanup_may_fail: true` off region 2. The run prints "close" and stops
   with "the cleanup of region 2 isn't marked as one that may fail", so "disconnect" and "unlock"
   never run. If step 2 raises a kind that was added after compiling, none of the three runs. The
   error is plain, but users will copy this runner, and one forgotten mark leaves a lock held.
   Should it move `:out` before it gives up?
2. **A program that says `must not panic` can't be released with this package.** Add that line to
   the README's first example, and `stet release` refuses its calls of `compile`, `lookup` and
   `unreachable_handlers`, with "may panic". It's the same with Int actions. No panic was seen.
   `must only panic explicitly` passes, as does a `claim never panics` on a caller with Int actions.
3. **Leaving kinds out can be slow at extreme sizes.** Take a chain of 200,000 kinds, each below the
   last, and 200,000 regions whose handlers are for the top kind and each leave out a different one.
   `compile` takes 45 s, and so does `unreachable_handlers`. At 50,000 it's 3 s each. In a flat
   hierarchy, a handler that leaves out 50,000 kinds costs each lookup that meets it up to 65 µs.
4. **A report's reason can name just one of the handlers that hide another** (the open question in
   NOTES.md). For "network but not timeout", "timeout" and "network" in one region, it says that
   handler 2 is never reached, "as handler 0 catches its kind first". That's true, but a reader may
   take handler 0 to cover for it alone, when it's handler 1 that takes the timeouts.
