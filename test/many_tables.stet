// Compiles a small table for each of many functions, as a virtual machine does, and checks that
// they fit in memory together although their hierarchy is large.
import handlers { Handler, Kinds, Region, Table }
import tasks

const kind_count = 2000
const table_count = 2000

// The memory that a table may take for each kind in its hierarchy, in bytes.
const allowance = 32

data WrongAnswer {}

// Returns how many of the tables give the right answer.
fn compile_all() -> Int {
  var kinds = Kinds.new(), tables = List<Table<Int>>()
  error = kinds.add("error")
  all = List.filled_by(kind_count, n => kinds.add("app.errors.Kind{n}", error))
  for action in 0..table_count {
    regions = [Region<Int> { start: 0, end: 9, handlers: [Handler { kind: error, action }] }]
    tables.push(handlers.compile(kinds, regions))
  }

  var right = 0
  for action, flat in tables {
    if flat.lookup(0, all[action % kind_count]).handler == action { right += 1 }
  }

  right
}

fn main() {
  limits = tasks.Limits { memory: table_count * kind_count * allowance }
  if tasks.isolated(limits: limits, () => compile_all()) != table_count { fail WrongAnswer {} }
}
