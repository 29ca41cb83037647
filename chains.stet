// Chains of handlers and cleanups, stored so that equal tails are shared.

import ./kinds { Kind, Kinds }
import ./regions { Handler, Region }

pub type Step<Action: Owned> = handle(Handler<Action>) | clean_up(Action)

// A chain is the position of its first link in a list of links, or none if it's empty.
pub type Chain = Size?

// A step, and the chain that goes on from it. That always starts earlier in the list.
pub data Link<Action: Owned> { step: Step<Action>, next: Chain }

// What happens to a signal: the cleanups run in order, and then the handler, if there is one.
pub data Outcome<Action: Owned> { cleanups: List<Action>, handler: Action? }

// Stores each link only once, so two chains with the same steps start at the same link.
pub type Builder<Action: Owned + Key> {
  pub readonly links: List<Link<Action>>,
  positions: Map<Link<Action>, Size>,
}

pub fn Builder.new() -> Builder<Action> { Builder { links: [], positions: Map() } }

// Returns the chain of a region's handlers, then its cleanup, and then the chain around it.
pub fn Builder.add_region<Action: Owned + Key + Copy>(
  edit self,
  region: Region<Action>,
  outer: Chain,
) -> Chain {
  var chain = outer
  if region.cleanup is some(action) {
    chain = @add_link(Link { step: :clean_up(action), next: chain })
  }

  for handler in reverse region.handlers {
    chain = @add_link(Link { step: :handle(handler), next: chain })
  }

  chain
}

fn Builder.add_link<Action: Owned + Key + Copy>(edit self, link: Link<Action>) -> Size {
  if @positions.get(link) is some(position) { return position }
  position = @links.size
  @links.push(link)
  @positions[link] = position
  position
}

// Follows a chain up to the first handler that catches the kind.
pub fn follow<Action: Owned + Copy>(
  kinds: Kinds,
  links: [Link<Action>],
  chain: Chain,
  kind: Kind,
) -> Outcome<Action> {
  var cleanups = List<Action>(), rest = chain
  while rest is some(at) {
    match links[at].step {
      :clean_up(action) => cleanups.push(action)
      :handle(handler) => if kinds.is_a(kind, handler.kind) {
        return Outcome { cleanups, handler: handler.action }
      }
    }

    rest = links[at].next
  }

  Outcome { cleanups, handler: none }
}
