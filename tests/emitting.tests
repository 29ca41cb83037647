// Printing a whole table and its hierarchy, for a machine that runs it elsewhere.
import handlers { Handler, Kind, Kinds, Region, Table, any_kind, compile }

fn hierarchy() -> Kinds {
  var kinds = Kinds.new()
  network = kinds.add("network")
  _ = kinds.add("timeout", network)
  _ = kinds.add("disk")
  kinds
}

fn named(name: Str) -> Kind { hierarchy().find(name) else panic("it's in the hierarchy") }

fn logging_table() -> Table<Text> {
  log = Handler<Text> {
    kind: any_kind,
    leaves_out: [named("timeout"), named("disk")],
    action: "log",
  }

  retry = Handler<Text> { kind: named("network"), action: "retry" }
  compile(hierarchy(), [Region { start: 0, end: 4, handlers: [log, retry], cleanup: "close" }])
}

test "a kind prints as its number" {
  expect "{any_kind}" == "kind 0" and "{named("disk")}" == "kind 3"
}

test "a link prints as its step, and the link that follows" {
  expect logging_table().links.map(link => "{link}") == [
    "clean up: close",
    "on kind 1: retry -> link 0",
    "on kind 0 but not kind 2 or kind 3: log -> link 1",
  ]
}

test "the rows and the links each print in one go" {
  flat = logging_table()
  expect "{flat.rows}" == "[Row \{ start: 0, end: 4, chain: 2 }]"
  expect "{flat.links}"
    == `["clean up: close", "on kind 1: retry -> link 0", `
      + `"on kind 0 but not kind 2 or kind 3: log -> link 1"]`
}

test "a hierarchy lists its kinds by number, and gives their parents" {
  kinds = hierarchy()
  expect kinds.all() == [any_kind, named("network"), named("timeout"), named("disk")]
  expect kinds.all().map(kind => kinds.parent(kind)) == [none, any_kind, named("network"), any_kind]
  expect Kinds.new().all() == [any_kind]
}

test "another hierarchy's kind has no parent or name here, and no answer" {
  var others = Kinds.new()
  stranger = others.add("stranger")
  (kinds, flat) = (hierarchy(), logging_table())
  words = "kind 1 comes from another hierarchy, or was added after compiling"
  expect kinds.parent(stranger) fails error and "{error}" == words
  expect kinds.name(stranger) fails error and "{error}" == words
  expect flat.lookup(0, stranger) fails error and "{error}" == words
  expect flat.signal(:position(0), stranger) fails error and "{error}" == words
}
