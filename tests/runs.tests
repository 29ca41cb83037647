// Whole runs, in which steps, handlers and cleanups fail.
import handlers { Call, Kind, Place, Route, Target, compile, unreachable_handlers }

import ./model { KindNumber, Plan, Position, World, around, build, may_fail }

// What a step, a handler or a cleanup does when it runs. It only fails if it may. Otherwise a step
// or a handler jumps, and a cleanup just ends.
data Choice { failure: KindNumber?, jump: Position }

type Next = go(Target) | raise(Kind)
type Event = step(Int) | cleanup(Call<Int>) | handler(Call<Int>)

// A run so far. Each event uses one choice, and when there are none left, the run goes out.
type Run { choices: List<Choice>, events: List<Event> = [], place: Place = :position(-1) }

fn Run.perform(edit self, world: World, take event: Event) -> Next {
  @place = match event {
    :step(position) => :position(position)
    :cleanup(call) | :handler(call) => call.place
  }

  @events.push(event)
  choice = @choices.get(@events.size - 1) else return :go(:out)
  if choice.failure is some(kind) and may_fail(world, @place) {
    return :raise(world.all_kinds[kind])
  }

  :go(:position(choice.jump))
}

fn Run.first_failure(edit self, world: World, cleanups: [Call<Int>]) -> Kind? {
  for call in cleanups {
    if @perform(world, :cleanup(call)) is :raise(kind) { return kind }
  }

  none
}

fn events_of(world: World, start: Int, choices: [Choice]) -> List<Event> {
  flat = compile(world.kinds, world.regions)
  var run = Run { choices }, next = Next.go(:position(start))
  loop {
    route = match next {
      :go(target) => Route { cleanups: flat.move(run.place, target), handler: none }
      :raise(kind) => flat.signal(run.place, kind)
    }

    if run.first_failure(world, route.cleanups) is some(kind) {
      next = :raise(kind)
    } else if route.handler is some(call) {
      next = run.perform(world, :handler(call))
    } else if next is :go(:position(position)) {
      next = run.perform(world, :step(position))
    } else {
      return run.events
    }
  }
}

test "each time a region is entered, its cleanup runs once, innermost first" (
  plan: Plan,
  start: Position,
  choices: List<Choice>,
) {
  world = build(plan)

  // The regions that were entered and whose cleanups haven't run, outermost first.
  var owed = List<Size>()
  for event in events_of(world, start, choices) {
    match event {
      :step(position) => {
        open = around(world, position)
          .reversed()
          .filter(index => world.regions[index].cleanup is not none)
        expect open.first_items(owed.size) == owed
        owed = open
      }
      :cleanup(call) => {
        expect owed.pop() is some(index)
          and call.place == :cleanup(index)
          and world.regions[index].cleanup == call.action
      }
      :handler(_) => {}
    }
  }

  expect owed.is_empty()
}

// Deleting a handler renumbers those after it, so this leaves their numbers out.
fn actions(events: [Event]) -> List<Text> {
  events.map(event => match event {
    :step(position) => "step {position}"
    :cleanup(call) => "cleanup {call.action}"
    :handler(call) => "handler {call.action}"
  })
}

test "deleting all the reported handlers changes the actions of no run" (
  plan: Plan,
  start: Position,
  choices: List<Choice>,
) {
  world = build(plan)
  var trimmed = copy world
  for report in reverse unreachable_handlers(world.kinds, world.regions) {
    _ = trimmed.regions[report.id.region].handlers.remove(report.id.handler)
  }

  expect actions(events_of(trimmed, start, choices)) == actions(events_of(world, start, choices))
}
