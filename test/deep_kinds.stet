// Checks that compiling and finding unreachable handlers stay quick when handlers leave out kinds
// that are far below their own, whatever the hierarchy's shape, and prints the times.
import handlers { Handler, Kind, Kinds, Region, any_kind }
import random
import tasks

const count = 200_000
const limits = tasks.Limits { cpu: :total(2s) }

// A braid is several chains that grow by turns, and a vine branches at random as it grows.
type Shape = flat | chain | comb | braid | vine

// The last picks each handler's kind, and one that it leaves out, from the youngest kind's lineage.
type Layout = one_each | one_long_list | random_pairs

data WrongAnswer { shape: Shape, layout: Layout }

fn hierarchy(shape: Shape, edit rng: random.Rng) -> Kinds {
  var kinds = Kinds.new(), all: List<Kind> = [any_kind]
  for last in 0..count {
    parent = match shape {
      :flat => 0
      :chain => last
      :comb => last - last % 2
      :braid => max(last - 6, 0)
      :vine => max(last - rng.below(4), 0)
    }

    all.push(kinds.add("kind {all.size}", all[parent]))
  }

  kinds
}

fn step(start: Int, kind: Kind, leaves_out: [Kind], action: Int = 0) -> Region<Int> {
  Region { start, end: start + 1, handlers: [Handler { kind, leaves_out, action }] }
}

fn arrange(layout: Layout, kinds: Kinds, edit rng: random.Rng) -> List<Region<Int>> {
  all = kinds.all()
  match layout {
    :one_each => List.filled_by(count, n => step(n, any_kind, [all[n + 1]]))
    :one_long_list => [step(0, any_kind, all[1..])]
    :random_pairs => {
      var lineage: List<Kind> = [all[count]]
      while kinds.parent(lineage[lineage.size - 1]) is some(parent) { lineage.push(parent) }
      List.filled_by(count, n => {
        own = 1 + rng.below(lineage.size - 1)
        step(n, lineage[own], [lineage[rng.below(own)]], action: n)
      })
    }
  }
}

fn main() {
  var rng = random.new(1)
  for shape in Shape.all {
    kinds = hierarchy(shape, edit rng)
    for layout in Layout.all {
      regions = arrange(layout, kinds, edit rng)
      began = Clock.monotonic()
      flat = tasks.isolated(limits: limits, () => handlers.compile(kinds, regions))
      compiled = Clock.monotonic()
      hidden = tasks.isolated(limits: limits, () => handlers.unreachable_handlers(kinds, regions))
      analyzed = Clock.monotonic()

      is_right =
        flat.rows.size == regions.size and flat.links.size == regions.size and hidden.is_empty()
      if not is_right { fail WrongAnswer { shape, layout } }
      Console.print(
        "{shape.name}, {layout.name}: compiled in {(compiled - began).ms()} ms, "
          + "reported in {(analyzed - compiled).ms()} ms"
      )
    }
  }
}
