// The package's promises, stated about the calls that a user makes. This file is only here for its
// proofs, and users can't import it.
import ./chains { running_is_searching }
import ./handlers { Kind, Kinds, Outcome, Region, compile }
import ./outward { around, is_acceptable, search_outward }

// The table gives the same answer as searching outward through the original regions.
pub fn compile_and_look_up(
  kinds: Kinds,
  regions: [Region<Int>],
  position: Int,
  kind: Kind,
) -> Outcome<Int> {
  spec answer = search_outward(kinds, regions, position, kind)
  claim succeeds == (is_acceptable(kinds, regions) and kinds.has(kind))
  claim if succeeds {
    result.cleanups == answer.cleanups and result.handler == answer.handler
  }

  proof running_is_searching(kinds, regions, around(regions, regions.size, position), kind)
  compile(kinds, regions).lookup(position, kind)
}
