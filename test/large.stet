// Runs the package on a million regions in each of four shapes, checks answers that follow from the
// shape, and prints the times.
import handlers { Handler, Kinds, Region, any_kind }

const count = (1 << 20) - 1

// For each shape: how many handlers are hidden, a position, and how many regions are around that.
table Shape  | hidden: Int | position: Int | depth: Int {
  steps      | 1           | 1             | 2
  binary     | count / 2   | 0             | 20
  same_start | 0           | 0             | count
  concentric | 0           | count         | count
}

data WrongAnswer { shape: Shape }

fn range(shape: Shape, index: Int) -> (Int, Int) {
  match shape {
    :steps => if index == 0 { (1, count) } else { (index, index + 1) }
    :binary => {
      var level_size = 1
      while 2 * level_size <= index + 1 { level_size *= 2 }
      width = (count + 1) / level_size
      start = (index + 1 - level_size) * width
      (start, start + width)
    }
    :same_start => (0, count - index)
    :concentric => (index, 2 * count - index)
  }
}

fn run(shape: Shape) {
  var kinds = Kinds.new()
  io = kinds.add("io")

  // Multiplying by a number that's coprime with the count shuffles the regions.
  regions = List.filled_by(count, n => {
    index = n * 7919 % count
    (start, end) = range(shape, index)
    Region<Int> { start, end, handlers: [Handler { kind: io, action: index }], cleanup: index }
  })

  began = Clock.monotonic()
  flat = handlers.compile(kinds, regions)
  compiled = Clock.monotonic()
  hidden = handlers.unreachable_handlers(kinds, regions)
  analyzed = Clock.monotonic()
  caught = regions.count(region => flat.lookup(region.start, io).handler is not none)
  looked_up = Clock.monotonic()

  cleanups = flat.lookup(shape.position, any_kind).cleanups
  is_right = hidden.size == shape.hidden
    and caught == count
    and cleanups.size == shape.depth
    and cleanups.reversed().is_sorted()
    and flat.rows.size < 2 * count
    and flat.links.size == 2 * count
  if not is_right { fail WrongAnswer { shape } }

  Console.print(
    "{shape.name}: {flat.rows.size} rows in {(compiled - began).ms()} ms, "
      + "{hidden.size} unreachable in {(analyzed - compiled).ms()} ms, "
      + "{count} lookups in {(looked_up - analyzed).ms()} ms"
  )
}

fn main() {
  for shape in Shape.all { run(shape) }
}
