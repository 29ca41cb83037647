// The regions that a user supplies, and the reasons to refuse them.

import ./kinds { Ancestry, Kind, Kinds }
import ./outward { catches, crosses, is_handler_of, is_nearer, is_sound, is_sound_handler }

// Catches signals of its kind, and of every kind below that, except for those that it leaves out
// and the kinds below them. Each that it leaves out has to be strictly below its own kind. The
// action is the user's own value, such as a step's name or an address to jump to. One that's marked
// as `may_fail` can send a signal of any kind itself.
pub data Handler<Action: Owned> {
  kind: Kind,
  action: Action,
  may_fail: Bool = false,
  leaves_out: List<Kind> = [],
}

// Whether a handler catches a signal of this kind, if the signal gets to it.
pub fn is_caught_by<Action: Owned>(kinds: Ancestry, handler: Handler<Action>, kind: Kind) -> Bool {
  claim result == catches(kinds, handler, kind)

  kinds.is_a(kind, handler.kind) and not handler.leaves_out.any(out => kinds.is_a(kind, out))
}

// Covers the positions from start up to, but not including, end. Its handlers are tried in order.
// Its cleanup is due when a run leaves it, by a move or by a signal that none of those catches.
pub data Region<Action: Owned> {
  start: Int,
  end: Int,
  handlers: List<Handler<Action>> = [],
  cleanup: Action? = none,
  cleanup_may_fail: Bool = false,
}

// How many handlers and cleanups a region has.
pub spec fn Region.step_count(self) -> Int { @handlers.size + Int(@cleanup is not none) }

// A handler's position in its region's list, and that region's position in the user's list.
pub data HandlerId { region: Size, handler: Size }

// Each number is a position in the user's list of regions. If a handler has several faults, it's
// refused for the first of those here.
pub type Refusal =
  | backward(Size)
  | unknown_kind(HandlerId)
  | left_out_unknown(HandlerId)
  | left_out_not_below(HandlerId)
  | partial_overlap(Size, Size)

Refusal is Shown {
  fn text(self) -> Text {
    match self {
      :backward(region) => "region {region} ends before it starts"
      :unknown_kind(id) => "handler {id.handler} of region {id.region} is for an unknown kind"
      :left_out_unknown(id) =>
        "handler {id.handler} of region {id.region} leaves out an unknown kind"
      :left_out_not_below(id) =>
        "handler {id.handler} of region {id.region} leaves out a kind that isn't below its own"
      :partial_overlap(first, second) => "regions {first} and {second} partly overlap"
    }
  }
}

// Whether the regions really have the fault that a refusal names.
pub spec fn Refusal.is_true_of<Action: Owned>(
  self,
  kinds: Kinds,
  regions: [Region<Action>],
) -> Bool {
  match self {
    :backward(index) => index < regions.size and regions[index].end < regions[index].start
    :unknown_kind(id) =>
      is_handler_of(regions, id) and not kinds.has(regions[id.region].handlers[id.handler].kind)
    :left_out_unknown(id) => is_handler_of(regions, id)
      and any out in regions[id.region].handlers[id.handler].leaves_out { not kinds.has(out) }
    :left_out_not_below(id) => {
      if not is_handler_of(regions, id) { return false }
      handler = regions[id.region].handlers[id.handler]
      any out in handler.leaves_out { out == handler.kind or not kinds.descends(out, handler.kind) }
    }
    :partial_overlap(a, b) =>
      a < regions.size and b < regions.size and crosses(regions[a], regions[b])
  }
}

// Whether no other fault comes before the one that a refusal names. Faults of single regions come
// first, in the order of the list. Then overlaps go by where they begin, which is where their
// second region starts. A tie goes to the outermost second region, and then to the innermost first
// one.
pub spec fn Refusal.comes_first_in<Action: Owned>(
  self,
  kinds: Kinds,
  regions: [Region<Action>],
) -> Bool {
  require @is_true_of(kinds, regions)

  match self {
    :backward(index) => every earlier in 0..index { is_sound(kinds, regions[earlier]) }
    :unknown_kind(id) | :left_out_unknown(id) | :left_out_not_below(id) => {
      region = regions[id.region]
      handler = region.handlers[id.handler]
      (every earlier in 0..id.region { is_sound(kinds, regions[earlier]) })
        and region.start <= region.end
        and (every earlier in 0..id.handler { is_sound_handler(kinds, region.handlers[earlier]) })
        and (self is :unknown_kind(_) or kinds.has(handler.kind))
        and (self is not :left_out_not_below(_)
          or every out in handler.leaves_out { kinds.has(out) })
    }
    :partial_overlap(a, b) => (every region in regions { is_sound(kinds, region) })
      and every c in 0..regions.size {
        every d in 0..regions.size {
          if crosses(regions[c], regions[d]) {
            if d == b {
              c == a or is_nearer(regions, a, c)
            } else {
              regions[b].start < regions[d].start
                or (regions[b].start == regions[d].start and is_nearer(regions, d, b))
            }
          }
        }
      }
  }
}

// Refuses the first region that's wrong in itself, whatever the others are.
pub fn check_each<Action: Owned>(kinds: Kinds, regions: [Region<Action>]) fails Refusal {
  claim if fails Refusal(refusal) {
    refusal.is_true_of(kinds, regions) and refusal.comes_first_in(kinds, regions)
  }

  claim if succeeds {
    every region in regions { is_sound(kinds, region) }
  }

  for index, region in regions {
    if region.end < region.start { fail :backward(index) }
    for at, handler in region.handlers {
      id = HandlerId { region: index, handler: at }
      if not kinds.has(handler.kind) { fail :unknown_kind(id) }
      if handler.leaves_out.any(out => not kinds.has(out)) { fail :left_out_unknown(id) }
      if handler.leaves_out.any(out => out == handler.kind or not kinds.is_a(out, handler.kind)) {
        fail :left_out_not_below(id)
      }
    }
  }
}
