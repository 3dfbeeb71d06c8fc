// Carries translations between long versions in the built package. Work that grew with the square
// of their size would take far longer than the limit here.

import passages { Carryover }
import ./support/carries { check_sizes, timed_carry }
import ./support/documents { extracted }

const count = 200_000

fn carry(earlier_texts: [Text], translations: [Text], edited_texts: [Text]) -> Carryover {
  earlier = extracted(earlier_texts)
  returned = earlier.segments.map(segment => segment.rewritten(translations[segment.id]))
  timed_carry(earlier, returned, extracted(edited_texts), limit: 10s)
}

fn main() {
  same = List<Text>.filled(count, "Go")
  distinct = List.filled_by(count, id => "This is paragraph {id}, which is much like the others.")
  french = List.filled_by(count, id => "Ceci est le paragraphe {id}, qui ressemble aux autres.")
  added: List<Text> = ["New"]

  check_sizes(carry(distinct, french, added + distinct), [count, 1, 1, 0])
  check_sizes(carry(distinct, french, distinct.reversed()), [count, 0, count, 0])
  check_sizes(carry(same, french, same), [count, 0, 0, 0])
  check_sizes(carry(same, french, same + added), [1, count, 0, count - 1])
  check_sizes(carry(same, List<Text>.filled(count, "Va"), added + same), [count, 1, 1, 0])

  // Every "Go" has every earlier one as a candidate, and no two of them have the same neighbors.
  spread = List.filled_by(count, id => if id % 2 == 0 { distinct[id] } else { same[id] })
  check_sizes(carry(same, same, spread), [count / 2, count / 2, count / 2, 0])

  // Two long translations differ only at their ends, and tie for every segment.
  long = "a".repeat(5_000_000)
  tied = carry(["A", "Go", "B", "Go", "C"], ["a", "{long}1", "b", "{long}2", "c"], same)
  check_sizes(tied, [0, count, 0, 5])
}
