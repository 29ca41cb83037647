# Reviews

## 2027-01-09, at 1396d1b
**No bug found.**

### What was tried
All of it was from a separate program that adds the package, and none of it is committed.
- 60,400 random sets of regions, against a plain search written in Python from the README and the
  notes. It compared chains, lookups, signals and moves from every place, refusals, and reports with
  their reasons, and nothing differed. The sets had equal, empty, backward and overlapping ranges,
  the least and greatest Int, marks, kinds from another hierarchy, and up to 120 kinds left out,
  with repeats. Actions were Int, Text, `()`, Bool, `Int?`, a recursive variant and `Frozen<Text>`.
- 18 shapes for time, each at 50,000 and 200,000. They included actions and lists that might hash
  alike, and nestings that make the report merge large sets of kinds. Those that were slow only pay
  costs that the README gives (see 3 below).
- The README's three programs, and a release of a user's program with Text, Int and variant actions.

### For the owner to decide
Each is documented or looks deliberate, but could hurt a user. The worst is first.
1. **The README's runner skips the remaining cleanups when a question is refused.** In
   demo/runner.stet, take `cleanup_may_fail: true` off region 2. The run prints "close" and stops
   with "the cleanup of region 2 isn't marked as one that may fail", so "disconnect" and "unlock"
   never run. If step 2 raises a kind that was added after compiling, none of the three runs. The
   error is plain, but users will copy this runner, and one forgotten mark leaves a lock held.
   Should it move `:out` before it gives up?
2. **A program that says `must not panic` can't be released with this package.** Add that line to
   the README's first example, and `stet release` refuses its calls of `compile`, `lookup` and
   `unreachable_handlers`, with "may panic". It's the same with Int actions. No panic was seen.
   `must only panic explicitly` passes, as does a `claim never panics` on a caller with Int actions.
3. **Leaving kinds out can be slow at extreme sizes.** Take a chain of 200,000 kinds, each below the
   last, and 200,000 regions whose handlers are for the top kind and each leave out a different one.
   `compile` takes 45 s, and so does `unreachable_handlers`. At 50,000 it's 3 s each. In a flat
   hierarchy, a handler that leaves out 50,000 kinds costs each lookup that meets it up to 65 µs.
4. **A report's reason can name just one of the handlers that hide another** (the open question in
   NOTES.md). For "network but not timeout", "timeout" and "network" in one region, it says that
   handler 2 is never reached, "as handler 0 catches its kind first". That's true, but a reader may
   take handler 0 to cover for it alone, when it's handler 1 that takes the timeouts.

## 2027-01-09, at cd93fbd
**No bug found.** This looked where the review above didn't, and its four points still stand.

### What was tried
All of it was from separate programs that add the package, or in a scratch clone. None is committed.
- **Whole runs.** The README's runner ran 30,000 random jobs, each also written as a Python program
  with real `try`, `except` and `finally`. They had retries, returns, kinds left out, and marked
  handlers and cleanups that fail. Every step, handler and cleanup came in the same order.
- **26 types of action,** against the same regions with Ints: narrow and wide integers, nested
  optionals, empty and padded records, arrays, lists, and the package's own `Kind` and `Place`.
  Nothing differed in a plain or a development build, in JavaScript or in Wasm, and valgrind found
  nothing. A release with `must only panic explicitly` and a variant action passed and ran.
- **Reports on 600 hierarchies of 3,000 kinds,** with up to 150 handlers in a region and over 1,000
  kinds left out by one. Each named just the handlers that `signal` never gave, when asked about
  every kind from every place that can signal. Once those were deleted, nothing was reported.
- **Sharing and misuse.** A constant table of 2,000 regions answers as one built at run time does,
  also from 64 tasks at once. Editing a `Frozen` action later doesn't change a table. A user's code
  can't forge a `Kind`, or edit a table's rows or links.
- **Time and memory.** A million regions in six orders, with many ties, took at most 0.6 s to
  compile. 100,000 regions that share a 1 MB action took 5 ms. Memory stayed flat over 10,000 rounds
  of compiling, asking and being refused.
- **The gate,** which passes. It says that tree.stet's loop invariants are "not proved, since this
  program doesn't build their code". Yet a fault planted in that loop, for region 987,654 alone,
  made `stet prove` fail, so `signal` is covered.

### For the owner to decide
1. **A published release doesn't spare its users any proofs.** `stet publish` passes, but warns that
   `reachable_from_a_source` (questions.stet) isn't proved "for every importer", and that programs
   which trust the package will have to prove all the claims that they rely on. No answer is wrong.
2. **Links can't be printed or encoded whole,** though the README offers them "to print or to emit".
   `"{flat.links}"` doesn't compile, nor does `json.encode` of them, as a `Kind` has no encoding. A
   user has to write each part out, as the demo does. `Kinds` also has no call that lists its kinds
   or gives a parent, which the machine that runs an emitted table needs. Should it have?
3. **Comparing actions can be slow, and the README only counts a hash lookup.** Two equal actions,
   built apart, that each double a `Frozen` node 40 times, hadn't compiled after 100 s. At 26 times
   it's 0.3 s. That input is contrived, so it isn't counted as a bug.
