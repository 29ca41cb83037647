// The runner that README.md shows, on a job whose step times out and whose cleanup then fails.
import handlers { Call, Handler, Kind, Kinds, Place, Region, Route, Table, Target }

// What a step or a handler asks for when it's done.
type Next = go(Target) | raise(Kind)

// Returns the kind of the signal that nobody caught, if there was one.
fn run(flat: Table<Text>, job: Job) -> Kind? {
  var place = Place.position(0), next = job.step(0)
  loop {
    route = match next {
      :go(target) => Route { cleanups: flat.move(place, target), handler: none }
      :raise(kind) => flat.signal(place, kind)
    }

    if first_failure(route.cleanups, job) is some((cleanup, kind)) {
      place = cleanup
      next = :raise(kind)
    } else if route.handler is some(handler) {
      place = handler.place
      next = job.handle(handler.action)
    } else {
      match next {
        :go(:position(position)) => {
          place = :position(position)
          next = job.step(position)
        }
        :go(:out) => return none
        :raise(kind) => return kind
      }
    }
  }
}

// Runs cleanups until one fails. The rest are dropped, since its signal gets a new answer.
fn first_failure(cleanups: [Call<Text>], job: Job) -> (Place, Kind)? {
  for cleanup in cleanups {
    if job.clean_up(cleanup.action) is some(kind) { return (cleanup.place, kind) }
  }

  none
}

type Job { network: Kind, timeout: Kind }

fn Job.step(self, position: Int) -> Next {
  Console.print("step {position}")
  match position {
    2 => :raise(@timeout)
    3 => :go(:out)
    else => :go(:position(position + 1))
  }
}

fn Job.handle(self, action: Str) -> Next {
  Console.print(action)
  :go(:position(if action == "retry" { 2 } else { 3 }))
}

fn Job.clean_up(self, action: Str) -> Kind? {
  Console.print(action)
  if action == "close" { @network } else { none }
}

fn main() {
  var kinds = Kinds.new()
  network = kinds.add("network")
  timeout = kinds.add("timeout", network)
  regions: List<Region<Text>> = [
    Region { start: 0, end: 4, cleanup: "unlock" },
    Region {
      start: 1,
      end: 3,
      handlers: [
        Handler { kind: timeout, action: "retry" },
        Handler { kind: network, action: "skip" },
      ],
      cleanup: "disconnect",
    },
    Region { start: 2, end: 3, cleanup: "close", cleanup_may_fail: true },
  ]

  uncaught = run(handlers.compile(kinds, regions), Job { network, timeout })
  Console.print(if uncaught is some(kind) { "uncaught: {kinds.name(kind)}" } else { "done" })
}
