// Chains of handlers and cleanups, stored so that equal tails are shared.

import ./kinds { Ancestry, Kind, Kinds }
import ./outward { Answer, catcher_among, catches, search_path }
import ./regions { Handler, Region, is_caught_by }

pub type Step<Action: Owned> = handle(Handler<Action>) | clean_up(Action)

// A chain is the position of its first link in a list of links, or none if it's empty.
pub type Chain = Size?

// A step, and the chain that goes on from it. That always starts earlier in the list.
pub data Link<Action: Owned> { step: Step<Action>, next: Chain }

Link<Action: Owned + Shown> is Shown {
  fn text(self) -> Text {
    step = match @step {
      :clean_up(action) => "clean up: {action}"
      :handle(handler) => {
        var caught = "{handler.kind}"
        for at, out in handler.leaves_out {
          caught.add(if at == 0 { " but not {out}" } else { " or {out}" })
        }

        "on {caught}: {handler.action}"
      }
    }

    if @next is some(next) { "{step} -> link {next}" } else { step }
  }
}

// What happens to a signal: the cleanups run in order, and then the handler, if there is one.
pub data Outcome<Action: Owned> { cleanups: List<Action>, handler: Action? }

// Stores each link only once, so two chains with the same steps start at the same link.
pub type Builder<Action: Owned + Key> {
  pub readonly links: List<Link<Action>>,
  positions: Map<Link<Action>, Size>,
}
  claim lead_backward(@links)
  claim every link, position in @positions { position < @links.size and @links[position] == link }
  claim every position, link in @links { @positions.get(link) == position }

pub fn Builder.new() -> Builder<Action> {
  claim result.links.is_empty()

  Builder { links: [], positions: Map() }
}

// Returns the chain of a region's handlers, then its cleanup, and then the chain around it.
pub fn Builder.add_region<Action: Owned + Key + Copy>(
  edit self,
  region: Region<Action>,
  outer: Chain,
) -> Chain {
  proved require is_chain_of(@links, outer)
  claim is_chain_of(@links, result) and keeps_chains(old @links, @links)
  claim steps_from(@links, result)
    == steps_of(region.handlers, region.cleanup) + steps_from(old @links, outer)
  claim @links.size <= old @links.size + steps_of(region.handlers, region.cleanup).size

  var chain = outer
  if region.cleanup is some(action) {
    chain = @add_link(Link { step: :clean_up(action), next: chain })
  }

  for at, handler in reverse region.handlers {
    // The chain is built from its end, so it has the steps from here on.
    invariant steps_from(@links, chain)
      == steps_of(region.handlers[at..], region.cleanup) + steps_from(old @links, outer)

    // A mark belongs to one place, and a link may serve many.
    chain =
      @add_link(Link { step: :handle(Handler { ..copy handler, may_fail: false }), next: chain })
  }

  chain
}

fn Builder.add_link<Action: Owned + Key + Copy>(edit self, link: Link<Action>) -> Size {
  proved require is_chain_of(@links, link.next)
  claim result < @links.size <= old @links.size + 1 and keeps_chains(old @links, @links)
  claim steps_from(@links, result) == [link.step] + steps_from(old @links, link.next)

  if @positions.get(link) is some(position) { return position }
  position = @links.size
  @links.push(link)
  @positions[link] = position

  position
}

// Follows a chain up to the first handler that catches the kind.
pub fn follow<Action: Owned + Copy>(
  kinds: Ancestry,
  links: [Link<Action>],
  chain: Chain,
  kind: Kind,
) -> Outcome<Action> {
  proved require lead_backward(links) and is_chain_of(links, chain)
  spec answer = run(kinds, steps_from(links, chain), kind)
  claim identical(result.cleanups, answer.cleanups) and identical(result.handler, answer.handler)

  var cleanups = List<Action>(), rest = chain
  while rest is some(at) {
    spec remaining = run(kinds, steps_from(links, rest), kind)

    invariant identical(cleanups + remaining.cleanups, answer.cleanups)
      and identical(remaining.handler, answer.handler)
    decreases (rest else -1) + 1

    match links[at].step {
      :clean_up(action) => cleanups.push(action)
      :handle(handler) => if is_caught_by(kinds, handler, kind) {
        return Outcome { cleanups, handler: handler.action }
      }
    }

    rest = links[at].next
  }

  Outcome { cleanups, handler: none }
}

// The claims above are written in terms of these definitions, which are never compiled.

pub spec fn is_chain_of<Action: Owned>(links: [Link<Action>], chain: Chain) -> Bool {
  if chain is some(first) { first < links.size }
}

pub spec fn lead_backward<Action: Owned>(links: [Link<Action>]) -> Bool {
  every at, link in links {
    if link.next is some(next) { next < at }
  }
}

pub spec fn are_distinct<Action: Owned>(links: [Link<Action>]) -> Bool {
  every j in 0..links.size {
    every i in 0..j { not identical(links[i], links[j]) }
  }
}

pub spec fn steps_from<Action: Owned>(links: [Link<Action>], chain: Int?) -> [Step<Action>] {
  decreases (chain else -1) + 1

  first = chain else return []
  link = links.get(first) else return []
  [link.step] + if link.next is some(next) and next < first { steps_from(links, next) } else { [] }
}

pub spec fn keeps_chains<Action: Owned>(before: [Link<Action>], after: [Link<Action>]) -> Bool {
  before.size <= after.size and every first in 0..before.size {
    identical(steps_from(after, first), steps_from(before, first))
  }
}

pub spec fn steps_of<Action: Owned>(
  handlers: [Handler<Action>],
  cleanup: Action?,
) -> [Step<Action>] {
  decreases handlers.size
  claim result.size == handlers.size + Int(cleanup is not none)

  if handlers.first() is some(handler) {
    return [Step<Action>.handle(Handler { ..handler, may_fail: false })]
      + steps_of(handlers[1..], cleanup)
  }

  if cleanup is some(action) { [Step<Action>.clean_up(action)] } else { [] }
}

pub spec fn steps_along<Action: Owned>(regions: [Region<Action>], path: [Int]) -> [Step<Action>] {
  decreases path.size

  index = path.first() else return []
  region = regions.get(index) else return []
  steps_of(region.handlers, region.cleanup) + steps_along(regions, path[1..])
}

pub spec fn run<Action: Owned>(
  kinds: Ancestry,
  steps: [Step<Action>],
  kind: Kind,
) -> Answer<Action> {
  decreases steps.size

  step = steps.first() else return Answer { cleanups: [], handler: none }
  further = run(kinds, steps[1..], kind)
  match step {
    :clean_up(action) => Answer { cleanups: [action] + further.cleanups, handler: further.handler }
    :handle(handler) => if catches(kinds, handler, kind) {
      Answer { cleanups: [], handler: handler.action }
    } else {
      further
    }
  }
}

// If no link is stored twice, then neither is any chain.
pub proof fn equal_chains_are_one<Action: Owned>(links: [Link<Action>], a: Chain, b: Chain) {
  require lead_backward(links), are_distinct(links), is_chain_of(links, a), is_chain_of(links, b)
  decreases (a else -1) + 1
  claim if identical(steps_from(links, a), steps_from(links, b)) { a == b }

  if a is some(first) and b is some(second) {
    equal_chains_are_one(links, links[first].next, links[second].next)
  }
}

proof fn running_one_region<Action: Owned>(
  kinds: Ancestry,
  handlers: [Handler<Action>],
  cleanup: Action?,
  rest: [Step<Action>],
  kind: Kind,
) {
  decreases handlers.size

  spec answer = run(kinds, steps_of(handlers, cleanup) + rest, kind)
  spec further = run(kinds, rest, kind)
  claim if catcher_among(kinds, handlers, kind) is some(at) {
    answer.cleanups.is_empty() and identical(answer.handler, some(handlers[at].action))
  } else {
    identical(answer.handler, further.handler)
      and identical(
        answer.cleanups,
        if cleanup is some(action) { [action] + further.cleanups } else { further.cleanups },
      )
  }

  if handlers.size > 0 {
    running_one_region(kinds, handlers[1..], cleanup, rest, kind)
  }
}

// Running the steps of a path's regions is the same as searching those regions.
pub proof fn running_is_searching<Action: Owned>(
  kinds: Kinds,
  regions: [Region<Action>],
  path: [Int],
  kind: Kind,
) {
  require every index in path { 0 <= index < regions.size }
  decreases path.size
  claim identical(
    run(kinds.ancestry, steps_along(regions, path), kind),
    search_path(kinds, regions, path, kind),
  )

  if path.first() is some(index) {
    running_is_searching(kinds, regions, path[1..], kind)
    running_one_region(
      kinds.ancestry,
      regions[index].handlers,
      regions[index].cleanup,
      steps_along(regions, path[1..]),
      kind,
    )
  }
}
