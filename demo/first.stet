// The first program that README.md shows.
import handlers { Handler, Kinds, Region }

fn main() {
  var kinds = Kinds.new()
  network = kinds.add("network")
  timeout = kinds.add("timeout", parent: network)
  disk = kinds.add("disk")

  // Steps 0 to 8 hold a lock, and steps 2 to 4 also hold a connection.
  retry = Handler<Text> { kind: network, action: "retry" }
  regions: List<Region<Text>> = [
    Region { start: 0, end: 9, handlers: [retry], cleanup: "unlock" },
    Region { start: 2, end: 5, cleanup: "disconnect" },
  ]

  flat = handlers.compile(kinds, regions)
  for kind in [timeout, disk] {
    outcome = flat.lookup(3, kind)
    Console.print("Step 3 fails with {kinds.name(kind)}:")
    for cleanup in outcome.cleanups { Console.print("  {cleanup}") }
    Console.print("  {outcome.handler else "nobody catches it"}")
  }
}
