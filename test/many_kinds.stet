// Checks that finding unreachable handlers stays quick when they're for many different kinds,
// however those kinds and their regions are arranged, and prints the times.
import handlers { Kind, Kinds, Region, any_kind }

import ./workloads { catching, timed_within }

const step_count = 200_000

// Each hierarchy has `error` at its top, and this many kinds with nothing below them.
table Hierarchy | leaves: Size {
  flat          | 200_000
  binary        | 100_000
  comb          | 4000
}

// Where the handlers for those kinds are. The last four put them around a row of steps.
type Layout =
  | one_region
  | same_range
  | same_start
  | same_end
  | around_steps
  | nested_around_steps
  | around_gap
  | around_failing_steps

data WrongAnswer { hierarchy: Hierarchy, layout: Layout }

fn add_leaves(edit kinds: Kinds, error: Kind, hierarchy: Hierarchy) -> List<Kind> {
  var branches: List<Kind> = [error], leaves = List<Kind>()
  for n in 0..hierarchy.leaves {
    parent = match hierarchy {
      :flat => error
      :binary => branches[n / 2]
      :comb => branches[n]
    }

    branches.push(kinds.add("branch {n}", parent))
    leaves.push(kinds.add("leaf {n}", parent))
  }

  leaves
}

// The steps catch every error, but by turns as two different kinds.
fn steps(error: Kind) -> List<Region<Int>> {
  List.filled_by(step_count, n => catching(n, n + 1, [if n % 2 == 0 { error } else { any_kind }]))
}

// One for each step, to go inside it.
fn failing_cleanups() -> List<Region<Int>> {
  List.filled_by(step_count, n => Region {
    start: n,
    end: n + 1,
    cleanup: 0,
    cleanup_may_fail: true,
  })
}

// Returns the regions, and how many of their handlers are unreachable.
fn arrange(layout: Layout, error: Kind, leaves: [Kind]) -> (List<Region<Int>>, Int) {
  count = leaves.size
  match layout {
    :one_region => ([catching(0, 1, leaves)], 0)
    :same_range => (leaves.map(leaf => catching(0, 1, [leaf])), 0)
    :same_start => (List.filled_by(count, n => catching(0, n + 1, [leaves[n]])), 0)
    :same_end => (List.filled_by(count, n => catching(n, count, [leaves[n]])), 0)
    :around_steps => (steps(error) + [catching(0, step_count, leaves)], count)
    :nested_around_steps =>
      (leaves.map(leaf => catching(0, step_count, [leaf])) + steps(error), count)
    :around_gap => (steps(error) + [catching(0, step_count + 1, leaves)], 0)
    :around_failing_steps => (
      leaves.map(leaf => catching(0, step_count, [leaf])) + steps(error) + failing_cleanups(),
      count,
    )
  }
}

fn main() {
  for hierarchy in Hierarchy.all {
    var kinds = Kinds.new()
    error = kinds.add("error")
    leaves = add_leaves(edit kinds, error, hierarchy)
    for layout in Layout.all {
      (regions, expected) = arrange(layout, error, leaves)
      (reported, ms) = timed_within(10s, () => handlers.unreachable_handlers(kinds, regions).size)

      if reported != expected { fail WrongAnswer { hierarchy, layout } }
      Console.print("{hierarchy.name}, {layout.name}: {ms} ms")
    }
  }
}
