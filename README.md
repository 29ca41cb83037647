# handlers
This Stet package works out what happens when a step of a job fails. It's for workflow engines,
small virtual machines and step runners that want something like `try`, `catch` and `finally`.

You number your steps, and describe nested ranges of them, which are called regions. A region can
have handlers, which catch some kinds of failure, and a cleanup, which has to run when the region is
left. The package compiles the regions into a table. For any step and any kind of failure, the table
says which cleanups to run, and then which handler. It never runs anything itself.

## A first program
Add the package to your program with `stet add PATH_TO_THIS_FOLDER local/handlers`. Then name your
kinds of failure, list your regions, compile them, and ask the table.

```stet
import local/handlers { Handler, Kinds, Region }

fn main() {
  var kinds = Kinds.new()
  network = kinds.add("network")
  timeout = kinds.add("timeout", parent: network)
  disk = kinds.add("disk")

  // Steps 0 to 8 hold a lock, and steps 2 to 4 also hold a connection.
  retry = Handler<Text> { kind: network, action: "retry" }
  regions: List<Region<Text>> = [
    Region { start: 0, end: 9, handlers: [retry], cleanup: "unlock" },
    Region { start: 2, end: 5, cleanup: "disconnect" },
  ]

  flat = handlers.compile(kinds, regions)
  for kind in [timeout, disk] {
    outcome = flat.lookup(3, kind)
    Console.print("Step 3 fails with {kinds.name(kind)}:")
    for cleanup in outcome.cleanups { Console.print("  {cleanup}") }
    Console.print("  {outcome.handler else "nobody catches it"}")
  }
}
```

It prints this:

```
Step 3 fails with timeout:
  disconnect
  retry
Step 3 fails with disk:
  disconnect
  unlock
  nobody catches it
```

A timeout is a kind of network failure, so the outer region catches it, and keeps its lock. Nothing
catches a disk failure, so both regions are left.

A step's number is called its *position*, and a failure is called a *signal*. What a handler or a
cleanup does is its *action*. That's a Text here, but it can be an address, a variant, or any other
value that can be a Map's key. demo/main.stet is a longer program, which also prints its table.

## How a signal finds its handler
**Kinds form a hierarchy.** `Kinds.new()` starts one whose root is `any_kind`, which is named "any".
`kinds.add(name, parent)` adds a kind, by default below the root, and fails if the name is taken or
the parent is unknown. You can read a hierarchy with `kinds.find(name)`, `kinds.name(kind)`,
`kinds.has(kind)` and `kinds.is_a(kind, ancestor)`.

**A region covers the positions from `start` up to, but not including, `end`.** Positions are any
Ints, and regions can be listed in any order. Of two with the same range, the later is inside. An
empty region covers nothing.

**A signal tries the regions around it from the inside out,** and each region's handlers in order.
The first handler for its kind, or for a kind above it, catches it, unless that handler leaves it
out. Each region that doesn't catch the signal is left, so its cleanup is listed. The region that
catches it isn't left. `flat.lookup(position, kind)` returns those `cleanups` in the order to run
them, and the `handler`, which is none if the signal is uncaught.

**A handler can leave kinds out.** If you give `retry` above the field `leaves_out: [timeout]`, it
catches every network failure except a timeout or a kind below that. Such a signal goes on as if the
handler weren't there, to the region's later handlers and then outward. So even a handler for
`any_kind` only catches what it doesn't leave out. A kind may be listed twice, or with one above it.

### What's refused
`compile` fails with a `Refusal`, which names the regions or the handler at fault, in four cases:
- Two regions partly overlap.
- A region ends before it starts.
- A handler's kind isn't in the hierarchy.
- A handler leaves out a kind that isn't in the hierarchy (`:left_out_unknown`), or that isn't
  strictly below its own (`:left_out_not_below`).

An empty region overlaps nothing, but its handlers are still checked.

A table only knows the kinds that its hierarchy had when it was compiled, and refuses any other as
unknown. A kind from another hierarchy is unknown too, unless this one has the same kind: one with
the same number and name, below kinds with the same names. So `any_kind` works everywhere, and a
hierarchy that's copied, or built again by the same calls, accepts the original's kinds.

## Running a whole job
A lookup is enough if only steps fail. In a real job, handlers and cleanups can fail too, and a jump
or a return also leaves regions. To follow that, keep track of the `Place` where the run is, which
says which regions are open.

| When the run is at | The open regions are |
|-|-|
| `:position(n)` | those that cover n |
| `:handler(HandlerId { region, handler })` | its region, and those around that |
| `:cleanup(region)` | only those around its region |

Regions and handlers are numbered from 0, in the order that you listed them. You can ask the table
two questions from a place. Each answer gives its cleanups and its handler as `Call`s, which have an
`action` to run and the `place` where the run then is.

- **`flat.signal(place, kind)`** is like a lookup, and tries the open regions from the inside out. A
  signal from a handler skips all the handlers of that handler's region, and leaves that region.
- **`flat.move(place, target)`** lists the cleanups of the open regions that don't cover the target,
  innermost first. Move to `:position(n)` for the next step, for a jump, or to carry on or retry
  after a handler. Move `:out` for a return or a cancel, which leaves every region. A move may enter
  regions anywhere.

A handler or a cleanup can only signal if it's *marked*, by `may_fail: true` on its `Handler` or
`cleanup_may_fail: true` on its `Region`. It can then fail with any kind. A move needs no mark. When
a cleanup fails, drop the rest of the answer, and ask again from that cleanup's place.

A question is refused with the first `RunError` that applies. It's `:unknown_place` if the handler
or cleanup doesn't exist or its region is empty, then `:unmarked` for a signal from one with no
mark, and then `:unknown_kind`. After a refusal, the regions that were open still are. So move
`:out` from the place that asked, and run every cleanup of that answer, even if some fail.

Here's a whole runner that does all this, where `job` is your own code. demo/runner.stet has it with
a job to run. Have your job catch its own errors and return them as kinds, since the runner doesn't
clean up after a call that panics, or that fails by Stet's `fail`.

```stet
import local/handlers { Call, Kind, Place, Route, Table, Target }

// What a step or a handler asks for when it's done.
type Next = go(Target) | raise(Kind)

// Returns the kind of the signal that nobody caught, if there was one. If the table refuses a
// question, it cleans up and then fails with that refusal.
fn run(flat: Table<Text>, job: Job) -> Kind? {
  var place = Place.position(0), next = job.step(0)
  loop {
    route = ask(flat, place, next) catch refusal {
      // Leave every open region first. If a cleanup fails now, the rest still have to run.
      for cleanup in flat.move(place, :out) { _ = job.clean_up(cleanup.action) }
      fail refusal
    }

    if first_failure(route.cleanups, job) is some((cleanup, kind)) {
      place = cleanup
      next = :raise(kind)
    } else if route.handler is some(handler) {
      place = handler.place
      next = job.handle(handler.action)
    } else {
      match next {
        :go(:position(position)) => {
          place = :position(position)
          next = job.step(position)
        }
        :go(:out) => return none
        :raise(kind) => return kind
      }
    }
  }
}

fn ask(flat: Table<Text>, place: Place, next: Next) -> Route<Text> {
  match next {
    :go(target) => Route { cleanups: flat.move(place, target), handler: none }
    :raise(kind) => flat.signal(place, kind)
  }
}

// Runs cleanups until one fails. The rest are dropped, since its signal gets a new answer.
fn first_failure(cleanups: [Call<Text>], job: Job) -> (Place, Kind)? {
  for cleanup in cleanups {
    if job.clean_up(cleanup.action) is some(kind) { return (cleanup.place, kind) }
  }

  none
}
```

## Finding handlers that can't be reached
`unreachable_handlers(kinds, regions)` lists each handler that no signal can reach, in the order
that you gave them. It refuses the same regions as `compile` does. Signals can come from positions,
from marked cleanups of regions that aren't empty, and from marked handlers that can themselves be
reached. So a handler isn't reported if it only gets what others leave out.

Each report prints as a sentence, and gives the first reason that's true of its handler: its region
is empty, an earlier handler there is the first to catch its own kind, or inner regions catch that
kind at every position. Several handlers can hide one between them, and the reason then only says
what catches its own kind.

The report is only advice. An unreachable handler doesn't stop a compile and stays in the table,
which still answers questions from it.

## Printing a table
You can print or emit `flat.rows` and `flat.links`, for a machine that runs the table elsewhere. A
row is a range of positions, and points to the first link of their chain. Each link is a handler or
a cleanup, and points to the next. Marks don't change the rows or the links.

A kind prints as its number, as in `kind 1`. A link can be printed if its action can, and so can the
list of them, as `"{flat.links}"`. These are links 0, 1 and 2 of one table:

```
clean up: close
on kind 1: retry -> link 0
on kind 0 but not kind 2 or kind 3: log -> link 1
```

A link has the kinds that its handler leaves out just as you gave them, in the same order and with
any repeats, and the machine has to go by that list too.

To answer every lookup, the machine needs just the rows, the links and the hierarchy. `kinds.all()`
lists the kinds in the order of their numbers, and `kinds.parent(kind)` gives a kind's parent, or
none for the root. Like `name`, it fails for an unknown kind. List the kinds before you add any
more, since the table refuses those that came later.

## Size and speed
For n regions, a table has at most 2n rows, and at most one link for each handler and cleanup.
Chains that end with the same steps share those links, and neighbors with the same chain share a
row. For signals and moves, it also keeps a copy of the regions and how they nest. With Int actions
and one handler each, that's about 220 bytes a region, or as much again as the rows and links.

A table also keeps 24 bytes for each kind in its hierarchy, which compiling has to copy. So if you
have thousands of kinds and thousands of functions, give each function its own range of positions,
and compile them into one table.

- Compiling takes O(n log n) time, plus a hash lookup for each handler and cleanup. That hashes and
  compares your actions, so it's slower if they're large.
- A lookup is a binary search and a walk along one chain. A signal or a move is a binary search, or
  none from a handler or a cleanup, and a walk through just the regions that it passes. Each handler
  that a lookup or a signal tries costs a walk up the hierarchy, and another for each kind that it
  leaves out.
- Finding unreachable handlers takes O(m log m) searches, for m regions, handlers and kinds left
  out.
- `kinds.is_a` takes O(log depth) steps, and compiling and finding unreachable handlers are about as
  quick in a deep hierarchy as in a flat one.

The scripts in test/ measured these times:

| Job | Time |
|-|-|
| Compiling a million regions | about 0.7 s |
| One lookup in that table, when the first handler catches | about 0.5 µs |
| Finding the unreachable handlers of those regions | 0.2 to 0.3 s |
| Compiling a million nested regions, and moving through their 2 million positions | 0.5 s |
| Compiling and reporting on 200,000 regions that each leave out a different kind | about 0.5 s |

## What's proved
The proofs compare the table with a plain search outward through your original regions, for every
input. Stet proves generic code for particular types, so the rules are grouped by the actions that
they're proved for. The code only copies, compares and hashes actions.

**These are proved for Int and for Text actions.**
- A lookup gives the same cleanups and handler as the search, for every position and every kind in
  the table's hierarchy. Any other kind is refused as unknown.
- From any place, a signal or a move gives the same actions and places as the search, in the same
  order. It's refused exactly when one of the three `RunError`s applies, and with the first.
- Regions are refused exactly in the four cases under "What's refused", and a refusal names a real
  fault. Of several faults, it names the first in the order that NOTES.md gives.
- The rows are sorted and disjoint, and two that touch have different chains. There are at most two
  rows for each region, and no more links than handlers and cleanups.
- A position's chain has the handlers and cleanups of the regions around it, in order, and each
  handler's link has the kinds that it leaves out, as they were given.
- A handler is reported as unreachable exactly when the search brings no signal to it. Each is
  reported once, in the order given, with the first reason that's true of it.
- Compiling, lookups, signals, moves and finding unreachable handlers always end, and never panic,
  unless memory runs out.

**These are proved for Int actions only.**
- From a position, a signal gets the same actions as a lookup.
- A lookup's handler is in a region around the position, is for the signal's kind or one above it,
  and doesn't leave that signal out. The signal is uncaught only if there's no such handler.
- From any place, a handler never gets a signal of a kind that it leaves out, or of one below that.
  Yet a signal is never uncaught while a region that it tries has a handler for just its kind.
- A lookup lists the cleanups of just the regions being left, once each, innermost first.
- If a run follows the answers until it goes out or a signal is uncaught, a region's cleanup runs
  exactly once for each time that the region was entered, even when marked handlers and cleanups
  fail. Inner regions' cleanups run first, and each runs before any step outside its region. The
  same holds if a signal is refused, and the run then moves `:out` from the place that asked and
  runs all those cleanups. No move in a run is ever refused.
- The report agrees with the table, since `signal` gives a handler exactly when the search does.
- Deleting all the reported handlers, or any of them, leaves regions that compile and that give the
  same answer to every lookup. It also changes the actions of no signal or move, from any place but
  a reported handler, and no such signal leads to one. deletion.stet says what deleting means.
- Chains with the same steps start at the same link, so chains that end alike share their ends.
- The order of faults leaves no choice, so `compile` and `unreachable_handlers` name the same one.

**These are proved of every hierarchy.**
- `add` makes one new kind below the given parent, and fails only for a taken name or an unknown
  parent. `find` and `name` then give back what it was given. Every other name still finds what it
  did, and every other kind keeps its name and parent.
- `all` lists just the hierarchy's kinds, in the order of their numbers. `parent` gives back the one
  that `add` was given, and none only for the root.
- `name` and `parent` refuse a kind as unknown exactly when it isn't in the hierarchy.
- `is_a` is true exactly when going from parent to parent leads from the one kind to the other.

`stet publish` proves the claims for any importer, so a program that trusts the release may assume
them. Even so, `stet release` refuses a program that says `must not panic` and uses this package,
since that line doesn't draw on these proofs. It accepts `must only panic explicitly`.

## What's only tested
- The runner above is only tested, on generated jobs that may fail anywhere. The rules about runs
  are proved of the run in turns.stet, which asks the table in the same way.
- Deleting reported handlers is proved safe for one question at a time. Whole runs are only compared
  in tests, which also check that nothing is reported once those handlers are all deleted.
- A `Kind` is a number and a 128-bit hash, by SHA-256, of the names that lead to it from the root.
  Each call checks both against its hierarchy, and it's proved that a kind which doesn't match is
  refused. That different names give different hashes is only tested, and can't always hold. But
  someone who chooses the names would have to try about 2^64 of them to find two with one hash.
- Nothing is proved about time or memory, apart from the number of rows and links. Scripts run the
  package on a million regions, and limit its time and memory when there are many kinds, or many are
  left out, or the hierarchy is deep.
- The wording of messages is only tested, and so is how kinds and links print, that what's printed
  is enough to answer every lookup, and that marks don't change the rows or links.

## Changing the package
| To find | Read |
|-|-|
| The calls and types that users see | handlers.stet, kinds.stet, regions.stet, places.stet |
| How regions become a table | nesting.stet, chains.stet, rows.stet, stretches.stet |
| How signals and moves are answered | tree.stet |
| How unreachable handlers are found | reach.stet, numbering.stet, range_map.stet |
| The plain search that the claims refer to | outward.stet, questions.stet, reachability.stet |
| The laws that span several calls | proved.stet |
| What their proofs need | searches.stet, runs.stet, turns.stet, deletion.stet, arrivals.stet |
| A second plain search, which tests compare with on generated regions | tests/model.tests |

NOTES.md has the rules that a change has to keep. Check one with `stet prove --thorough` and
`stet test --thorough --scripts`. Neither of those publishes, so after changing a proof, also run
slow/publish.sh, which checks that the claims are still proved for any importer.
