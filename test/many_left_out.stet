// Checks that compiling and finding unreachable handlers stay quick when handlers leave out many
// different kinds, and prints the times. Trying each such kind on each handler would take hours.
import handlers { Kind, Kinds, Region }

import ./workloads { on, region, shuffled, timed_within }

const count = 200_000

type Layout =
  | one_long_list
  | peeled_in_one_region
  | peeled_by_nesting
  | around_steps
  | staircase
  | deep_chain

data WrongAnswer { layout: Layout }

// Returns the regions, and how many of their handlers are unreachable. The kinds are all directly
// below `error`, except in the deep chain, where each is below the one before it.
fn arrange(layout: Layout, error: Kind, below: [Kind]) -> (List<Region<Int>>, Int) {
  mixed = shuffled(count).map(n => below[n])
  steps = List.filled_by(count, n => region(n, n + 1, [on(error, but: [mixed[n]])]))
  match layout {
    :one_long_list => ([region(0, 1, [on(error, but: mixed), on(error, but: below), on(error)])], 1)
    :peeled_in_one_region => {
      peeling = mixed.flat_map(kind => [on(kind), on(kind)])
      ([region(0, 1, [on(error, but: below)] + peeling + [on(error)])], count + 1)
    }
    :peeled_by_nesting => {
      peeling = mixed.map(kind => region(0, count, [on(kind)]))
      ([region(0, count, [on(error)])] + peeling + steps, 1)
    }

    // The innermost of those around the steps lets one kind by, which only the outermost catches.
    :around_steps => {
      around = List.filled_by(count, _ => region(0, count, [on(error, but: [below[0]])]))
      ([region(0, count, [on(error)])] + around + steps, count - 1)
    }

    // Each region holds one more step than the one inside it, and lets that step's kind out too.
    :staircase => {
      stairs = List.filled_by(count, n => region(0, n + 1))
      ([region(0, count, [on(error, but: below), on(error)])] + stairs + steps, 1)
    }

    // Each region lets out one kind fewer than the one inside it.
    :deep_chain => (
      List.filled_by(count - 1, n => region(0, count - n, [
        on(below[count - 2 - n], but: [below[count - 1 - n]]),
      ])),
      0,
    )
  }
}

fn main() {
  for layout in Layout.all {
    var kinds = Kinds.new(), below = List<Kind>()
    error = kinds.add("error")
    for n in 0..count {
      parent = if layout == :deep_chain and n > 0 { below[n - 1] } else { error }
      below.push(kinds.add("kind {n}", parent))
    }

    (regions, expected) = arrange(layout, error, below)
    (reported, ms) = timed_within(10s, () => {
      _ = handlers.compile(kinds, regions)
      handlers.unreachable_handlers(kinds, regions).size
    })

    if reported != expected { fail WrongAnswer { layout } }
    Console.print("{layout.name}: {ms} ms")
  }
}
