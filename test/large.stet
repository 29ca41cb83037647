// Runs the package on a million regions in each of four shapes, checks answers that follow from the
// shape, and prints the times.
import handlers { Kinds, any_kind }

import ./workloads { on, region, shuffled, timed }

const count = (1 << 20) - 1

// For each shape: how many handlers are reported, a position, and how many regions are around that.
table Shape  | reports: Int | position: Int | depth: Int {
  steps      | 1            | 1             | 2
  binary     | count / 2    | 0             | 20
  same_start | 0            | 0             | count
  concentric | 0            | count         | count
}

data WrongAnswer { shape: Shape }

fn range(shape: Shape, index: Int) -> (Int, Int) {
  match shape {
    :steps => if index == 0 { (1, count) } else { (index, index + 1) }
    :binary => {
      var level_size = 1
      while 2 * level_size <= index + 1 { level_size *= 2 }
      width = (count + 1) / level_size
      start = (index + 1 - level_size) * width
      (start, start + width)
    }
    :same_start => (0, count - index)
    :concentric => (index, 2 * count - index)
  }
}

fn run(shape: Shape) {
  var kinds = Kinds.new()
  io = kinds.add("io")

  regions = shuffled(count).map(index => {
    (start, end) = range(shape, index)
    region(start, end, [on(io, action: index)], cleanup: index)
  })

  (flat, compile_ms) = timed(() => handlers.compile(kinds, regions))
  (reports, report_ms) = timed(() => handlers.unreachable_handlers(kinds, regions))
  (caught, lookup_ms) =
    timed(() => regions.count(given => flat.lookup(given.start, io).handler is not none))

  cleanups = flat.lookup(shape.position, any_kind).cleanups
  is_right = reports.size == shape.reports
    and caught == count
    and cleanups.size == shape.depth
    and cleanups.reversed().is_sorted()
    and flat.rows.size < 2 * count
    and flat.links.size == 2 * count
  if not is_right { fail WrongAnswer { shape } }

  Console.print(
    "{shape.name}: {flat.rows.size} rows in {compile_ms} ms, "
      + "{reports.size} unreachable in {report_ms} ms, "
      + "{count} lookups in {lookup_ms} ms"
  )
}

fn main() {
  for shape in Shape.all { run(shape) }
}
