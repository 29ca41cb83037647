// Whole runs, in which steps, handlers and cleanups fail.
import handlers { Call, Kind, Place, Route, Target, compile }

import ./helpers { expect_each_cleanup_once, without_reported }
import ./model { KindNumber, Plan, Position, World, build, may_fail }

// What a step, a handler or a cleanup does when it runs. It only fails if it may. Otherwise a step
// or a handler jumps, and a cleanup just ends.
data Choice { failure: KindNumber?, jump: Position }

type Next = go(Target) | raise(Kind)
type Event = step(Int) | cleanup(Call<Int>) | handler(Call<Int>)

fn Event.place(self) -> Place {
  match self {
    :step(position) => :position(position)
    :cleanup(call) | :handler(call) => call.place
  }
}

// A run so far. Each event uses one choice, and when there are none left, the run goes out.
type Run { choices: List<Choice>, events: List<Event> = [], place: Place = :position(-1) }

fn Run.perform(edit self, world: World, take event: Event) -> Next {
  @place = event.place()
  @events.push(event)
  choice = @choices.get(@events.size - 1) else return :go(:out)
  if choice.failure is some(kind) and may_fail(world, @place) {
    return :raise(world.all_kinds[kind])
  }

  :go(:position(choice.jump))
}

fn Run.first_failure(edit self, world: World, cleanups: [Call<Int>]) -> Kind? {
  for call in cleanups {
    if @perform(world, :cleanup(call)) is :raise(kind) { return kind }
  }

  none
}

fn events_of(world: World, start: Int, choices: [Choice]) -> List<Event> {
  flat = compile(world.kinds, world.regions)
  var run = Run { choices }, next = Next.go(:position(start))
  loop {
    route = match next {
      :go(target) => Route { cleanups: flat.move(run.place, target), handler: none }
      :raise(kind) => flat.signal(run.place, kind)
    }

    if run.first_failure(world, route.cleanups) is some(kind) {
      next = :raise(kind)
    } else if route.handler is some(call) {
      next = run.perform(world, :handler(call))
    } else if next is :go(:position(position)) {
      next = run.perform(world, :step(position))
    } else {
      return run.events
    }
  }
}

test "each time a region is entered, its cleanup runs once, innermost first" (
  plan: Plan,
  start: Position,
  choices: List<Choice>,
) {
  world = build(plan)
  events = events_of(world, start, choices)
  expect_each_cleanup_once(world, events.map(event => event.place()))
  for event in events {
    if event is :cleanup(call) {
      expect call.place is :cleanup(index) and world.regions[index].cleanup == call.action
    }
  }
}

// Deleting a handler renumbers those after it, so this leaves their numbers out.
fn described(events: [Event]) -> List<Text> {
  events.map(event => match event {
    :step(position) => "step {position}"
    :cleanup(call) => "cleanup {call.action}"
    :handler(call) => "handler {call.action}"
  })
}

test "deleting all the reported handlers changes the actions of no run" (
  plan: Plan,
  start: Position,
  choices: List<Choice>,
) {
  world = build(plan)
  trimmed = without_reported(world)
  expect described(events_of(trimmed, start, choices))
    == described(events_of(world, start, choices))
}
