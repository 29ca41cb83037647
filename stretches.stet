// Sorted, disjoint stretches of positions, and the search for the one that has a position. A
// table's rows and a nesting's pieces are both lists of them.

pub trait Stretch {
  // Its first position, and the one after its last.
  bounds(self) -> (Int, Int) uses nothing
}

// Returns where in the list the stretch is that has this position, by a binary search.
pub fn find_stretch<S: Stretch>(stretches: [S], position: Int) -> Size? {
  proved require are_sorted_and_disjoint(stretches)
  claim if result is some(at) { at < stretches.size }
  claim every at, stretch in stretches {
    (result == at) == (start_of(stretch) <= position < end_of(stretch))
  }

  at = stretches.partition_point(stretch => stretch.bounds().1 <= position)
  (start, _) = (try stretches.get(at)).bounds()
  if start <= position { at } else { none }
}

// None is empty, and each ends before any later one starts.
pub spec fn are_sorted_and_disjoint<S: Stretch>(stretches: [S]) -> Bool {
  (every stretch in stretches { start_of(stretch) < end_of(stretch) })
    and every j in 0..stretches.size {
      every i in 0..j { end_of(stretches[i]) <= start_of(stretches[j]) }
    }
}

spec fn start_of<S: Stretch>(stretch: S) -> Int { stretch.bounds().0 }

spec fn end_of<S: Stretch>(stretch: S) -> Int { stretch.bounds().1 }
