// Carries translations over, and panics if that's slow or the result is wrong.

import passages { Carryover, Extraction, Rewrite, Role }

pub fn timed_carry(
  earlier: Extraction<Role>,
  returned: [Rewrite],
  edited: Extraction<Role>,
  limit: Duration,
) -> Carryover {
  start = Clock.monotonic()
  result = earlier.carry_over(returned, edited)
  elapsed = Clock.monotonic() - start
  Console.print("{earlier.segments.size} segments to {edited.segments.size}: {elapsed}")
  if elapsed > limit { panic("carrying took {elapsed}") }

  if edited.rebuild(result.carried).kept.size != result.to_translate.size {
    panic("a carried rewrite wasn't accepted")
  }

  result
}

// The sizes are those of the four lists.
pub fn check_sizes(result: Carryover, expected: [Int; 4]) {
  sizes = [
    Int(result.carried.size),
    result.to_translate.size,
    result.to_proofread.size,
    result.left_over.size,
  ]
  if sizes != expected { panic("the lists have sizes {sizes}, and not {expected}") }
}
