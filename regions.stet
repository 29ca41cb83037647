// The regions that a user supplies, and the reasons to refuse them.

import ./kinds { Kind, Kinds }
import ./outward { crosses, is_nearer, is_sound }

// Catches signals of its kind, and of every kind below that. The action is the user's own value,
// such as a step's name or an address to jump to. One that's marked as `may_fail` can send a signal
// of any kind itself.
pub data Handler<Action: Owned> { kind: Kind, action: Action, may_fail: Bool = false }

// Covers the positions from start up to, but not including, end. Its handlers are tried in order.
// Its cleanup is due when a run leaves it, by a move or by a signal that none of those catches.
pub data Region<Action: Owned> {
  start: Int,
  end: Int,
  handlers: List<Handler<Action>> = [],
  cleanup: Action? = none,
  cleanup_may_fail: Bool = false,
}

// How many handlers and cleanups a region has.
pub spec fn Region.step_count(self) -> Int { @handlers.size + Int(@cleanup is not none) }

// A handler's position in its region's list, and that region's position in the user's list.
pub data HandlerId { region: Size, handler: Size }

// Each number is a position in the user's list of regions.
pub type Refusal = backward(Size) | unknown_kind(HandlerId) | partial_overlap(Size, Size)

Refusal is Shown {
  fn text(self) -> Text {
    match self {
      :backward(region) => "region {region} ends before it starts"
      :unknown_kind(id) => "handler {id.handler} of region {id.region} is for an unknown kind"
      :partial_overlap(first, second) => "regions {first} and {second} partly overlap"
    }
  }
}

// Whether the regions really have the fault that a refusal names.
pub spec fn Refusal.is_true_of<Action: Owned>(
  self,
  kinds: Kinds,
  regions: [Region<Action>],
) -> Bool {
  match self {
    :backward(index) => index < regions.size and regions[index].end < regions[index].start
    :unknown_kind(id) => id.region < regions.size
      and id.handler < regions[id.region].handlers.size
      and not kinds.has(regions[id.region].handlers[id.handler].kind)
    :partial_overlap(a, b) =>
      a < regions.size and b < regions.size and crosses(regions[a], regions[b])
  }
}

// Whether no other fault comes before the one that a refusal names. Faults of single regions come
// first, in the order of the list. Then overlaps go by where they begin, which is where their
// second region starts. A tie goes to the outermost second region, and then to the innermost first
// one.
pub spec fn Refusal.comes_first_in<Action: Owned>(
  self,
  kinds: Kinds,
  regions: [Region<Action>],
) -> Bool {
  require @is_true_of(kinds, regions)

  match self {
    :backward(index) => every earlier in 0..index { is_sound(kinds, regions[earlier]) }
    :unknown_kind(id) => (every earlier in 0..id.region { is_sound(kinds, regions[earlier]) })
      and regions[id.region].start <= regions[id.region].end
      and every earlier in 0..id.handler { kinds.has(regions[id.region].handlers[earlier].kind) }
    :partial_overlap(a, b) => (every region in regions { is_sound(kinds, region) })
      and every c in 0..regions.size {
        every d in 0..regions.size {
          if crosses(regions[c], regions[d]) {
            if d == b {
              c == a or is_nearer(regions, a, c)
            } else {
              regions[b].start < regions[d].start
                or (regions[b].start == regions[d].start and is_nearer(regions, d, b))
            }
          }
        }
      }
  }
}

// Refuses the first region that's wrong in itself, whatever the others are.
pub fn check_each<Action: Owned>(kinds: Kinds, regions: [Region<Action>]) fails Refusal {
  claim if fails Refusal(refusal) {
    refusal.is_true_of(kinds, regions) and refusal.comes_first_in(kinds, regions)
  }

  claim if succeeds {
    every region in regions { is_sound(kinds, region) }
  }

  for index, region in regions {
    if region.end < region.start { fail :backward(index) }
    if region.handlers.find_where(handler => not kinds.has(handler.kind)) is some(handler) {
      fail :unknown_kind(HandlerId { region: index, handler })
    }
  }
}
