// Compiles a small table for each of many functions, as a virtual machine does, and checks that
// they fit in memory together, whatever the shape of their hierarchy and the size of its names.
import handlers { Kind, Kinds, Table }
import tasks

import ./workloads { on, region }

const kind_count = 2000
const table_count = 2000

// The memory that a table may take for each kind in its hierarchy, in bytes.
const allowance = 32

// How many kinds are directly below each, and how long a name is.
data Shape { fan_out: Int, name_size: Size }

data WrongAnswer { shape: Shape }

// Returns how many of the tables give the right answer.
fn compile_all(shape: Shape) -> Int {
  var kinds = Kinds.new(), tables = List<Table<Int>>()
  error = kinds.add("error")
  var all: List<Kind> = [error]
  for n in 1..kind_count {
    all.push(kinds.add("{n}".pad_start(shape.name_size), all[(n - 1) / shape.fan_out]))
  }

  for action in 0..table_count {
    tables.push(handlers.compile(kinds, [region(0, 9, [on(error, action)])]))
  }

  var right = 0
  for action, flat in tables {
    if flat.lookup(0, all[action % kind_count]).handler == action { right += 1 }
  }

  right
}

fn main() {
  limits = tasks.Limits { memory: table_count * kind_count * allowance }
  for fan_out in [1, 2, kind_count] {
    for name_size in [Size(0), 20, 1000] {
      shape = Shape { fan_out, name_size }
      right = tasks.isolated(limits: limits, () => compile_all(shape))
      if right != table_count { fail WrongAnswer { shape } }
    }
  }
}
