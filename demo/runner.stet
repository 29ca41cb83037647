// The runner that README.md shows, on a job whose step times out and whose cleanup then fails.
import handlers { Call, Handler, Kind, Kinds, Place, Region, Route, Table, Target }

// What a step or a handler asks for when it's done.
type Next = go(Target) | raise(Kind)

// Returns the kind of the signal that nobody caught, if there was one. If the table refuses a
// question, it cleans up and then fails with that refusal.
fn run(flat: Table<Text>, job: Job) -> Kind? {
  var place = Place.position(0), next = job.step(0)
  loop {
    route = ask(flat, place, next) catch refusal {
      // Leave every open region first. If a cleanup fails now, the rest still have to run.
      for cleanup in flat.move(place, :out) { _ = job.clean_up(cleanup.action) }
      fail refusal
    }

    if first_failure(route.cleanups, job) is some((cleanup, kind)) {
      place = cleanup
      next = :raise(kind)
    } else if route.handler is some(handler) {
      place = handler.place
      next = job.handle(handler.action)
    } else {
      match next {
        :go(:position(position)) => {
          place = :position(position)
          next = job.step(position)
        }
        :go(:out) => return none
        :raise(kind) => return kind
      }
    }
  }
}

fn ask(flat: Table<Text>, place: Place, next: Next) -> Route<Text> {
  match next {
    :go(target) => Route { cleanups: flat.move(place, target), handler: none }
    :raise(kind) => flat.signal(place, kind)
  }
}

// Runs cleanups until one fails. The rest are dropped, since its signal gets a new answer.
fn first_failure(cleanups: [Call<Text>], job: Job) -> (Place, Kind)? {
  for cleanup in cleanups {
    if job.clean_up(cleanup.action) is some(kind) { return (cleanup.place, kind) }
  }

  none
}

// What each step and handler asks for, and which cleanups fail with which kinds.
type Job { steps: List<Next>, handlers: Map<Text, Next>, failing_cleanups: Map<Text, Kind> }

fn Job.step(self, position: Int) -> Next {
  Console.print("step {position}")
  @steps[position]
}

fn Job.handle(self, action: Str) -> Next {
  Console.print(action)
  @handlers[action]
}

fn Job.clean_up(self, action: Str) -> Kind? {
  Console.print(action)
  @failing_cleanups.get(action)
}

type Demo { kinds: Kinds, regions: List<Region<Text>>, job: Job }

fn Demo.new() -> Demo {
  var kinds = Kinds.new()
  network = kinds.add("network")
  timeout = kinds.add("timeout", network)
  regions: List<Region<Text>> = [
    Region { start: 0, end: 4, cleanup: "unlock" },
    Region {
      start: 1,
      end: 3,
      handlers: [
        Handler { kind: timeout, action: "retry" },
        Handler { kind: network, action: "skip" },
      ],
      cleanup: "disconnect",
    },
    Region { start: 2, end: 3, cleanup: "close", cleanup_may_fail: true },
  ]

  job = Job {
    steps: [:go(:position(1)), :go(:position(2)), :raise(timeout), :go(:out)],
    handlers: Map.of_pairs([("retry", Next.go(:position(2))), ("skip", Next.go(:position(3)))]),
    failing_cleanups: Map.of_pairs([("close", network)]),
  }

  Demo { kinds, regions, job }
}

fn main() {
  Demo { kinds, regions, job } = Demo.new()
  uncaught = run(handlers.compile(kinds, regions), job)
  Console.print(if uncaught is some(kind) { "uncaught: {kinds.name(kind)}" } else { "done" })
}
