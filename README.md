# handlers
A Stet package for workflow engines, small virtual machines and step runners, which need to know
what happens when a given step fails. You supply nested ranges of positions, each with handlers for
kinds in a hierarchy and an optional cleanup. It compiles them into a flat table that says who
catches a signal and which cleanups run first, and what runs on a jump or a return. It also finds
the handlers that can never be reached.

Add it to your program with `stet add PATH_TO_THIS_FOLDER local/handlers`.

```stet
import local/handlers { Handler, Kinds, Region }

fn main() {
  var kinds = Kinds.new()
  network = kinds.add("network")
  timeout = kinds.add("timeout", parent: network)

  regions: List<Region<Text>> = [
    Region { start: 0, end: 9, handlers: [Handler { kind: network, action: "retry" }] },
    Region { start: 2, end: 5, cleanup: "disconnect" },
  ]

  for report in handlers.unreachable_handlers(kinds, regions) { Log.line("{report}") }

  outcome = handlers.compile(kinds, regions).lookup(3, timeout)
  for cleanup in outcome.cleanups { Console.print(cleanup) }  // disconnect
  Console.print(outcome.handler else "uncaught")  // retry
}
```

An action is your own value: a name, an address, a variant, or anything else that can be a Map's
key. demo/main.stet is a longer program, which also prints its table.

| Call | What it does |
|-|-|
| `Kinds.new()` | Starts a hierarchy. Its root is `any_kind`, named "any", whose handlers catch every kind that they don't leave out. |
| `kinds.add(name, parent)` | Adds a kind, by default below the root. It fails if the name is taken. |
| `kinds.find(name)`, `kinds.name(kind)`, `kinds.has(kind)`, `kinds.is_a(kind, ancestor)` | Read the hierarchy. |
| `kinds.all()`, `kinds.parent(kind)` | List the kinds in the order of their numbers, and give a kind's parent, or none for the root. Like `name`, `parent` fails for an unknown kind. |
| `compile(kinds, regions)` | Returns a `Table`, or fails with a `Refusal` that names the regions at fault. |
| `flat.lookup(position, kind)` | Returns the `cleanups` to run in order, and then the `handler`, or none. It fails for a kind that the hierarchy didn't have when the table was compiled. |
| `flat.signal(place, kind)` | Like `lookup`, but from any `Place`, and each cleanup and the handler is a `Call`, with its `action` and its `place`. |
| `flat.move(place, target)` | Returns the cleanups to run, as `Call`s, on the way to `:position(n)` or `:out`. |
| `flat.rows`, `flat.links` | The table itself, to print or to emit. A row points to its chain's first link, and each link to the next. |
| `unreachable_handlers(kinds, regions)` | Lists each handler that no signal can reach, and why. |

## The rules
- A region covers `start` up to, but not including, `end`. Positions are any Ints, and regions can
  be listed in any order. Of two with the same range, the later is inside. An empty one covers
  nothing.
- A signal tries the regions around it from the inside out, and each region's handlers in order. The
  first handler for its kind, or for a kind above it, catches it, unless that handler leaves it out.
- A region's cleanup is listed when the signal leaves it uncaught. As with `try`/`catch`/`finally`,
  the region that catches the signal isn't left. If nothing catches it, every region is left.
- Regions are refused if two partly overlap, if one ends before it starts, if a handler's kind
  isn't in the hierarchy, or if a handler leaves out a kind that isn't strictly below its own.
- A kind from another hierarchy is refused as unknown, unless this one has the same kind: one with
  the same number and name, below kinds with the same names. So `any_kind` works everywhere, and a
  hierarchy that's copied, or built again by the same calls, accepts the original's kinds.

## Leaving kinds out
A handler doesn't catch the kinds in its `leaves_out`, or any kind below them. Such a signal goes on
as if that handler weren't there: to the region's later handlers, and then outward.

```stet
import local/handlers { Handler, Kinds, Region, any_kind }

fn main() {
  var kinds = Kinds.new()
  network = kinds.add("network")
  timeout = kinds.add("timeout", parent: network)
  cancel = kinds.add("cancel")

  retry = Handler<Text> { kind: network, leaves_out: [timeout], action: "retry" }
  log = Handler<Text> { kind: any_kind, leaves_out: [cancel], action: "log" }
  flat = handlers.compile(kinds, [Region { start: 0, end: 4, handlers: [retry, log] }])

  for kind in [network, timeout, cancel] {
    Console.print(flat.lookup(1, kind).handler else "uncaught")  // retry, log, uncaught
  }
}
```

- A kind may be listed twice, or with one above it. The handler's link has the list as you gave it,
  so a machine that runs an emitted table has to go by it too.
- Each listed kind has to be in the hierarchy, and strictly below the handler's own, even in an
  empty region. Otherwise the `Refusal` is `:left_out_unknown` or `:left_out_not_below`, with the
  handler's `HandlerId`. If both apply, it's the first.
- `unreachable_handlers` doesn't report a handler that only gets what others leave out. Several
  handlers can hide one between them, and the reason then only says what catches its own kind.

## Printing a table
A kind prints as its number, as in `kind 1`. A link can be printed if its action can, and so can the
list of them, as `"{flat.links}"`. These are links 0, 1 and 2 of one table:

```
clean up: close
on kind 1: retry -> link 0
on kind 0 but not kind 2 or kind 3: log -> link 1
```

To answer every lookup, a machine needs just the rows, the links, and the `parent` of each kind in
`kinds.all()`. List the kinds before you add any more, since the table refuses those that came
later.

## Following a run
A run is at a `Place`, which says which regions are open.

| Place | Open regions |
|-|-|
| `:position(n)` | Those that cover n |
| `:handler(HandlerId { region, handler })` | Its region, and those around that |
| `:cleanup(region)` | Only those around its region |

- A **signal** tries the open regions from the inside out. One from a handler skips all the handlers
  of that handler's region, and leaves that region.
- A handler or a cleanup can only signal if it's **marked**, by `may_fail: true` on its `Handler` or
  `cleanup_may_fail: true` on its `Region`. It can then fail with any kind. When a cleanup fails,
  drop the rest of the answer, and ask again from that cleanup's place.
- A **move** lists the cleanups of the open regions that don't cover its target, innermost first.
  Use it for the next step, a jump, and carrying on or retrying after a handler. A return or a
  cancel moves `:out`, and leaves them all. A move needs no mark, and may enter regions anywhere.
- A question is refused with the first `RunError` that applies: `:unknown_place` if the handler or
  cleanup doesn't exist or its region is empty, `:unmarked` for a signal from one with no mark, and
  then `:unknown_kind`.
- After a refusal, the regions that were open still are. Move `:out` from the place that asked, and
  run every cleanup of that answer, even if some fail.
- `unreachable_handlers` counts the signals of marked cleanups, unless their regions are empty, and
  of marked handlers that can themselves be reached. The table still answers questions from an
  unreachable handler.

Here's a whole runner, where `job` is your own code. demo/runner.stet has it with a job to run. Have
your job catch its own errors and return them as kinds, since the runner doesn't clean up after a
call that panics, or that fails by Stet's `fail`.

```stet
import local/handlers { Call, Kind, Place, Route, Table, Target }

// What a step or a handler asks for when it's done.
type Next = go(Target) | raise(Kind)

// Returns the kind of the signal that nobody caught, if there was one. If the table refuses a
// question, it cleans up and then fails with that refusal.
fn run(flat: Table<Text>, job: Job) -> Kind? {
  var place = Place.position(0), next = job.step(0)
  loop {
    route = ask(flat, place, next) catch refusal {
      // Leave every open region first. If a cleanup fails now, the rest still have to run.
      for cleanup in flat.move(place, :out) { _ = job.clean_up(cleanup.action) }
      fail refusal
    }

    if first_failure(route.cleanups, job) is some((cleanup, kind)) {
      place = cleanup
      next = :raise(kind)
    } else if route.handler is some(handler) {
      place = handler.place
      next = job.handle(handler.action)
    } else {
      match next {
        :go(:position(position)) => {
          place = :position(position)
          next = job.step(position)
        }
        :go(:out) => return none
        :raise(kind) => return kind
      }
    }
  }
}

fn ask(flat: Table<Text>, place: Place, next: Next) -> Route<Text> {
  match next {
    :go(target) => Route { cleanups: flat.move(place, target), handler: none }
    :raise(kind) => flat.signal(place, kind)
  }
}

// Runs cleanups until one fails. The rest are dropped, since its signal gets a new answer.
fn first_failure(cleanups: [Call<Text>], job: Job) -> (Place, Kind)? {
  for cleanup in cleanups {
    if job.clean_up(cleanup.action) is some(kind) { return (cleanup.place, kind) }
  }

  none
}
```

## Size and speed
For n regions, a table has at most 2n rows, and at most one link for each handler and cleanup.
Chains that end with the same steps share those links, and neighbors with the same chain share a
row.

For signals and moves, a table keeps a copy of the regions and how they nest. With Int actions and
one handler each, that's about 220 bytes a region, or as much again as the rows and links. An answer
is a binary search, or none from a handler or a cleanup, and then a walk through just the regions
that it passes. Compiling a million nested regions and moving through all their 2 million positions
takes 0.5 s.

A table also keeps 24 bytes for each kind in its hierarchy, which compiling has to copy. So if you
have thousands of kinds and thousands of functions, give each function its own range of positions,
and compile them into one table.

Compiling takes O(n log n) time plus a hash lookup for each handler and cleanup, which is about
0.7 s for a million regions. A lookup is a binary search and a walk along one chain, or about 0.5 µs
in that table when the first handler catches. Each handler on the way costs a walk up the hierarchy,
and another for each kind that it leaves out.

Finding unreachable handlers took 0.2 to 0.3 s at that size. It checks and sorts the regions,
numbers the kinds, and then passes sets of kinds from the inside out, with O(m log m) searches for m
regions, handlers and kinds left out. Where 200,000 regions each leave out a different kind,
compiling and finding them take about 0.5 s together. That holds however deep the hierarchy is,
since checking that a kind is below its handler's own takes O(log depth) steps, as `kinds.is_a`
does.

## What's proved
outward.stet and questions.stet define the outward search, and proved.stet states the laws that span
several calls. Every rule here is proved for Int actions, and those without a † for Text too. The
code only copies, compares and hashes actions.

**Lookups**
- A lookup in a compiled table gives the same cleanups and handler as searching outward through the
  original regions, for every position and every kind in its hierarchy. Any other kind is refused
  as unknown.
- The cleanups are those of just the regions being left, once each, innermost first. †
- The handler is in a region around the position, is for the signal's kind or one above it, and
  doesn't leave that signal out. A signal is uncaught only if there's no such handler. †

**Signals and moves**
- From any place, a signal or a move gives the same actions and places, in the same order, as
  searching the original regions.
- A question is refused exactly when one of the three `RunError`s applies, and with the first.
- From a position, a signal gets the same actions as a lookup. †
- From any place, a handler never gets a signal of a kind that it leaves out, or of one below it. †
- If a run follows the answers until it goes out or a signal is uncaught, a region's cleanup runs
  exactly once for each time that the region was entered, even when marked handlers and cleanups
  fail. Inner regions' cleanups run first, and each runs before any step outside its region. †
- The same holds if a signal is refused, and the run then moves `:out` from the place that asked and
  runs all those cleanups. No move in a run is ever refused. †

**Refusals**
- Regions are refused exactly in the four cases under "The rules", and a refusal names a real fault.
- Of several faults, it names the first in the order that NOTES.md gives. That order leaves no
  choice, so `compile` and `unreachable_handlers` name the same one. †

**The table**
- The rows are sorted and disjoint, and two that touch have different chains.
- A position's chain has the handlers and cleanups of the regions around it, in order, and each
  handler's link has the kinds that it leaves out, as they were given.
- There are at most two rows for each region, and no more links than handlers and cleanups.
- Chains with the same steps start at the same link, so chains that end alike share their ends. †

**Unreachable handlers**
- A handler is reported exactly when searching the original regions brings no signal to it. Signals
  of any kind can come from positions, from marked cleanups of regions that aren't empty, and from
  marked handlers that can themselves be reached.
- The report agrees with the table: `signal` gives a handler exactly when that search does. †
- Each is reported once, in the order given, with the first reason that's true of it: its region is
  empty, an earlier handler there is the first to catch its own kind, or inner regions catch that
  kind at every position.
- Deleting all the reported handlers, or any of them, leaves regions that compile and that give the
  same answer to every lookup. deletion.stet says what deleting means. †
- Deleting them also changes the actions of no signal or move, from any place but a reported
  handler, and no such signal leads to one. This is proved for one question at a time, and whole
  runs are compared in tests. †

**Kinds**
- `add` makes one new kind below the given parent, and fails only for a taken name or an unknown
  parent. `find` and `name` then give back what it was given. Every other name still finds what it
  did, and every other kind keeps its name and parent.
- `all` lists just the hierarchy's kinds, in the order of their numbers. `parent` gives back the one
  that `add` was given, and none only for the root.
- `name` and `parent` refuse a kind as unknown exactly when it isn't in the hierarchy.
- `is_a` is true exactly when going from parent to parent leads from the one kind to the other.

Compiling, lookups, signals, moves and finding unreachable handlers always end, and never panic,
unless memory runs out.

`stet publish` proves the claims for any importer, so a program that trusts the release may assume
them. slow/publish.sh checks that, and isn't run by `stet test`.

### Where the proofs stop
- The rules about runs are proved of a loop in proved.stet that asks the table as the runner above
  does. The runner itself is only tested, on generated jobs that may fail anywhere.
- `stet release` refuses a program that says `must not panic` and uses this package, since that
  line doesn't draw on these proofs. It accepts `must only panic explicitly`.
- A `Kind` is a number and a 128-bit hash, by SHA-256, of the names that lead to it from the root.
  Each call checks both against its hierarchy, and it's proved that a kind which doesn't match is
  refused. That different names give different hashes is only tested, and can't always hold. But
  someone who chooses the names would have to try about 2^64 of them to find two with one hash.
- Nothing is proved about time or memory, apart from the number of rows and links.

These are also only tested: the wording of messages, how kinds and links print, that what's printed
is enough to answer every lookup, that marks don't change the rows or links, and that nothing is
reported once the reported handlers are all deleted. The tests also compare the package with a plain
search on generated regions, follow generated runs, run it on a million regions, and limit its time
and memory when there are many kinds, or many are left out, or the hierarchy is deep.
