// Checks that compiling and finding unreachable handlers stay quick when handlers leave out kinds
// that are far below their own, whatever the hierarchy's shape, and prints the times.
import handlers { Kind, Kinds, Region, any_kind }
import random

import ./workloads { on, region, timed_within }

const count = 200_000
const limit = 2s

// A braid is several chains that grow by turns, and a vine branches at random as it grows.
type Shape = flat | chain | comb | braid | vine

// The last picks each handler's kind, and one that it leaves out, from the youngest kind's lineage.
type Layout = one_each | one_long_list | random_pairs

data WrongAnswer { shape: Shape, layout: Layout }

fn hierarchy(shape: Shape, edit rng: random.Rng) -> Kinds {
  var kinds = Kinds.new(), all: List<Kind> = [any_kind]
  for last in 0..count {
    parent = match shape {
      :flat => 0
      :chain => last
      :comb => last - last % 2
      :braid => max(last - 6, 0)
      :vine => max(last - rng.below(4), 0)
    }

    all.push(kinds.add("kind {all.size}", all[parent]))
  }

  kinds
}

fn arrange(layout: Layout, kinds: Kinds, edit rng: random.Rng) -> List<Region<Int>> {
  all = kinds.all()
  match layout {
    :one_each => List.filled_by(count, n => region(n, n + 1, [on(any_kind, but: [all[n + 1]])]))
    :one_long_list => [region(0, 1, [on(any_kind, but: all[1..])])]
    :random_pairs => {
      var lineage: List<Kind> = [all[count]]
      while kinds.parent(lineage[lineage.size - 1]) is some(parent) { lineage.push(parent) }
      List.filled_by(count, n => {
        own = 1 + rng.below(lineage.size - 1)
        region(n, n + 1, [on(lineage[own], action: n, but: [lineage[rng.below(own)]])])
      })
    }
  }
}

fn main() {
  var rng = random.new(1)
  for shape in Shape.all {
    kinds = hierarchy(shape, edit rng)
    for layout in Layout.all {
      regions = arrange(layout, kinds, edit rng)
      (flat, compile_ms) = timed_within(limit, () => handlers.compile(kinds, regions))
      (reports, report_ms) =
        timed_within(limit, () => handlers.unreachable_handlers(kinds, regions))

      is_right =
        flat.rows.size == regions.size and flat.links.size == regions.size and reports.is_empty()
      if not is_right { fail WrongAnswer { shape, layout } }
      Console.print(
        "{shape.name}, {layout.name}: compiled in {compile_ms} ms, reported in {report_ms} ms"
      )
    }
  }
}
