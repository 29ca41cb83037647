// Where a signal goes when a handler leaves its kind out.
import handlers { Kind, Kinds, Region, Table, any_kind, compile }

import ./helpers { actions, auth, disk, kinds, network, on, region, stall, timeout }

fn three_regions() -> Table<Text> {
  compile(kinds, [
    region(0, 10, [on(any_kind, "page")], cleanup: "unlock"),
    region(2, 6, [on(network, but: [timeout])], cleanup: "disconnect"),
    Region { ..region(3, 5), cleanup: "close", cleanup_may_fail: true },
  ])
}

test "a kind that's left out, or one below it, goes outward with the usual cleanups" {
  flat = three_regions()
  expect actions(flat, :position(4), each(network, auth)) == ["close", "retry"]
  expect actions(flat, :position(4), each(timeout, stall, disk)) == ["close", "disconnect", "page"]
}

test "so it does from a cleanup" {
  flat = three_regions()
  expect actions(flat, :cleanup(2), auth) == ["retry"]
  expect actions(flat, :cleanup(2), stall) == ["disconnect", "page"]
}

test "a kind that's left out goes on to the region's later handlers" {
  both = [on(network, but: [timeout, auth]), on(any_kind, "log", but: [stall])]
  flat = compile(kinds, [region(0, 4, both, cleanup: "close")])
  expect actions(flat, :position(1), network) == ["retry"]
  expect actions(flat, :position(1), each(timeout, auth, disk)) == ["log"]
  expect actions(flat, :position(1), stall) == ["close", "uncaught"]
}

test "a kind may be listed twice, or with one above it" {
  flat = compile(kinds, [region(0, 4, [on(network, but: [timeout, stall, timeout])])])
  expect actions(flat, :position(0), each(network, auth)) == ["retry"]
  expect actions(flat, :position(0), each(any_kind, disk, timeout, stall)) == ["uncaught"]
}

test "a handler gets just the kinds between its own and one that it leaves out far below" {
  var deep = Kinds.new(), line: List<Kind> = [any_kind]
  for number in 1..=100 { line.push(deep.add("kind {number}", line[number - 1])) }

  flat = compile(deep, [region(0, 4, [on(line[10], but: [line[60]])], cleanup: "close")])
  expect actions(flat, :position(0), line[each(10, 59)]) == ["retry"]
  expect actions(flat, :position(0), line[each(9, 60, 100)]) == ["close", "uncaught"]
}
