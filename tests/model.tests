// A slow, plain search of the original regions, written from the spec, and small worlds to try it
// in. It calls none of the package's logic, and keeps its own copy of the hierarchy.
import handlers {
  Call, Handler, HandlerId, Kind, Kinds, Outcome, Place, Reason, Region, Route, Target, any_kind,
}

pub type Position = Int where 0 <= it <= 8
pub type KindNumber = Int where 0 <= it <= 4

// With so few actions, different regions often have chains to share.
type Action = Int where 0 <= it <= 2

// Each Bool is a mark. A handler leaves out those of its listed kinds that are strictly below its
// own.
data Draft {
  ends: (Position, Position),
  handlers: List<(KindNumber, Action, Bool, List<KindNumber>)>,
  cleanup: Action?,
  cleanup_may_fail: Bool,
}

pub data Plan { parents: [KindNumber; 4], drafts: List<Draft> }

pub data World {
  kinds: Kinds,
  all_kinds: List<Kind>,
  parents: List<Int>,
  regions: List<Region<Int>>,
}

// Builds a plan's hierarchy, and each of its regions that nests with the ones before it.
pub fn build(plan: Plan) -> World {
  var world = World { kinds: Kinds.new(), all_kinds: [any_kind], parents: [0], regions: [] }
  for pick in plan.parents {
    parent = pick % world.all_kinds.size
    world.all_kinds.push(world.kinds.add("kind {world.all_kinds.size}", world.all_kinds[parent]))
    world.parents.push(parent)
  }

  for draft in plan.drafts {
    region = Region<Int> {
      start: min(draft.ends.0, draft.ends.1),
      end: max(draft.ends.0, draft.ends.1),
      handlers: draft.handlers.map(((kind, action, is_marked, listed)) => Handler<Int> {
        kind: world.all_kinds[kind],
        action,
        may_fail: is_marked,
        leaves_out: listed
          .filter(out => out != kind and lineage(world, out).has(kind))
          .map(out => world.all_kinds[out]),
      }),
      cleanup: draft.cleanup,
      cleanup_may_fail: draft.cleanup_may_fail,
    }

    if world.regions.all(other => nests(region, other)) { world.regions.push(region) }
  }

  world
}

fn nests(a: Region<Int>, b: Region<Int>) -> Bool {
  a.end <= b.start
    or b.end <= a.start
    or (a.start <= b.start and b.end <= a.end)
    or (b.start <= a.start and a.end <= b.end)
}

fn lineage(world: World, kind: Int) -> List<Int> {
  if kind == 0 { [0] } else { lineage(world, world.parents[kind]) + [kind] }
}

fn catches(world: World, handler: Handler<Int>, kind: Kind) -> Bool {
  above = lineage(world, kind.id)
  above.has(handler.kind.id) and handler.leaves_out.all(out => not above.has(out.id))
}

// The regions that cover a position, innermost first.
pub fn around(world: World, position: Int) -> List<Size> {
  var found = List<Size>()
  for index, region in world.regions {
    if region.start <= position < region.end { found.push(index) }
  }

  found.sort_by(index => (world.regions[index].end - world.regions[index].start, -index))
  found
}

// Returns what happens to a signal at a position.
pub fn search(world: World, position: Int, kind: Kind) -> Outcome<Int> {
  var cleanups = List<Int>()
  for index in around(world, position) {
    region = world.regions[index]
    for handler in region.handlers {
      if catches(world, handler, kind) { return Outcome { cleanups, handler: handler.action } }
    }

    if region.cleanup is some(action) { cleanups.push(action) }
  }

  Outcome { cleanups, handler: none }
}

// Says why a handler is never reached, given that it isn't.
pub fn why_unreachable(world: World, id: HandlerId) -> Reason {
  region = world.regions[id.region]
  if region.start == region.end { return :empty_region }
  kind = region.handlers[id.handler].kind
  for at, earlier in region.handlers[..id.handler] {
    if catches(world, earlier, kind) { return :earlier_handler(at) }
  }

  :inner_regions
}

// Every position that matters, and each handler and cleanup of a region that isn't empty.
pub fn places(world: World) -> List<Place> {
  var found = List.filled_by(11, n => Place.position(n - 1))
  for index, region in world.regions {
    if region.start == region.end { continue }
    for handler in 0..region.handlers.size {
      found.push(:handler(HandlerId { region: index, handler }))
    }

    if region.cleanup is not none { found.push(:cleanup(index)) }
  }

  found
}

pub fn targets() -> List<Target> {
  List.filled_by(11, n => Target.position(n - 1)) + [Target.out]
}

// The regions that are open at a place, innermost first.
fn open_at(world: World, place: Place) -> List<Size> {
  match place {
    :position(position) => around(world, position)
    :handler(id) => [id.region] + outside(world, id.region)
    :cleanup(region) => outside(world, region)
  }
}

fn outside(world: World, region: Size) -> List<Size> {
  path = around(world, world.regions[region].start)
  at = path.find(region) else panic("a region covers its start")
  copy path[at + 1..]
}

pub fn may_fail(world: World, place: Place) -> Bool {
  match place {
    :position(_) => true
    :handler(id) => world.regions[id.region].handlers[id.handler].may_fail
    :cleanup(region) => world.regions[region].cleanup_may_fail
  }
}

pub fn search_signal(world: World, place: Place, kind: Kind) -> Route<Int> {
  var cleanups = List<Call<Int>>()
  for depth, index in open_at(world, place) {
    region = world.regions[index]
    for at, handler in region.handlers {
      if depth == 0 and place is :handler(_) { break }
      if catches(world, handler, kind) {
        id = HandlerId { region: index, handler: at }
        return Route { cleanups, handler: Call { action: handler.action, place: :handler(id) } }
      }
    }

    if region.cleanup is some(action) { cleanups.push(Call { action, place: :cleanup(index) }) }
  }

  Route { cleanups, handler: none }
}

// Follows every signal that can happen, and then those of each marked handler that one ends at.
pub fn reached_handlers(world: World) -> Set<HandlerId> {
  var reached = Set<HandlerId>(), waiting = places(world).filter(place => place is not :handler(_))
  while waiting.pop() is some(place) {
    if not may_fail(world, place) { continue }
    for kind in world.all_kinds {
      if search_signal(world, place, kind).handler?.place is some(:handler(id))
          and not reached.has(id) {
        reached.add(id)
        waiting.push(:handler(id))
      }
    }
  }

  reached
}

pub fn search_move(world: World, place: Place, target: Target) -> List<Call<Int>> {
  var cleanups = List<Call<Int>>()
  for index in open_at(world, place) {
    region = world.regions[index]
    stays = target is :position(position) and region.start <= position < region.end
    if not stays and region.cleanup is some(action) {
      cleanups.push(Call { action, place: :cleanup(index) })
    }
  }

  cleanups
}
