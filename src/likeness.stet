// When two segments read the same, and which earlier segments count for an edited one. This is only
// for claims, and shares no code with reading.stet or candidates.stet.

import ./segments { Segment }
import ./spacing { squeezed }

pub spec fn read_same(a: Segment, b: Segment) -> Bool {
  squeezed(a.text.bytes) == squeezed(b.text.bytes) and a.placeholders == b.placeholders
}

pub spec fn read_same_throughout(earlier: [Segment], edited: [Segment]) -> Bool {
  earlier.size == edited.size and every id in 0..earlier.size { read_same(earlier[id], edited[id]) }
}

// Here and below, `i` is the id of an earlier segment, and `j` is that of an edited one.
pub spec fn is_candidate(earlier: [Segment], i: Int, edited: [Segment], j: Int) -> Bool {
  0 <= i < earlier.size and 0 <= j < edited.size and read_same(earlier[i], edited[j])
}

pub spec fn score(earlier: [Segment], i: Int, edited: [Segment], j: Int) -> Int {
  are_first = i == 0 and j == 0
  are_last = i == earlier.size - 1 and j == edited.size - 1
  Int(are_first or is_candidate(earlier, i - 1, edited, j - 1))
    + Int(are_last or is_candidate(earlier, i + 1, edited, j + 1))
}

pub spec fn counts(earlier: [Segment], i: Int, edited: [Segment], j: Int) -> Bool {
  if not is_candidate(earlier, i, edited, j) { return false }
  if read_same_throughout(earlier, edited) { return i == j }
  every other in 0..earlier.size {
    if is_candidate(earlier, other, edited, j) {
      score(earlier, other, edited, j) <= score(earlier, i, edited, j)
    }
  }
}
