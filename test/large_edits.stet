// Carries translations between long versions in the built package. Work that grew with the square
// of their size would take far longer than the limit here.

import passages { Carryover, Element, Extraction, Role, element }

const count = 200_000

// Here an element's tag is just its role.
fn role_of(role: Role) -> Role { role }

fn extracted(texts: [Text]) -> Extraction<Role> {
  children = texts.map(text => element<Role>(:block, [:text(text)]))
  passages.extract(Element<Role> { tag: :block, children }, role_of)
}

fn carry(
  earlier_texts: [Text],
  translations: [Text],
  edited_texts: [Text],
  limit: Duration = 10s,
) -> Carryover {
  earlier = extracted(earlier_texts)
  edited = extracted(edited_texts)
  returned = earlier.segments.map(segment => segment.rewritten(translations[segment.id]))

  start = Clock.monotonic()
  result = earlier.carry_over(returned, edited)
  elapsed = Clock.monotonic() - start
  Console.print("{earlier_texts.size} segments to {edited_texts.size}: {elapsed}")
  if elapsed > limit { panic("carrying took {elapsed}") }

  if edited.rebuild(result.carried).kept.size != result.to_translate.size {
    panic("a carried rewrite wasn't accepted")
  }

  result
}

// The sizes are those of the four lists.
fn check(result: Carryover, expected: [Int; 4]) {
  sizes = [
    Int(result.carried.size),
    result.to_translate.size,
    result.to_proofread.size,
    result.left_over.size,
  ]
  if sizes != expected { panic("the lists have sizes {sizes}, and not {expected}") }
}

fn main() {
  same = List<Text>.filled(count, "Go")
  distinct = List.filled_by(count, id => "This is paragraph {id}, which is much like the others.")
  french = List.filled_by(count, id => "Ceci est le paragraphe {id}, qui ressemble aux autres.")
  added: List<Text> = ["New"]

  check(carry(distinct, french, added + distinct), [count, 1, 1, 0])
  check(carry(distinct, french, distinct.reversed()), [count, 0, count, 0])
  check(carry(same, french, same), [count, 0, 0, 0])
  check(carry(same, french, same + added), [1, count, 0, count - 1])
  check(carry(same, List<Text>.filled(count, "Va"), added + same), [count, 1, 1, 0])

  // Every "Go" has every earlier one as a candidate, and no two of them have the same neighbors.
  spread = List.filled_by(count, id => if id % 2 == 0 { distinct[id] } else { same[id] })
  check(carry(same, same, spread), [count / 2, count / 2, count / 2, 0])

  // Two long translations differ only at their ends, and tie for every segment.
  long = "a".repeat(5_000_000)
  tied = carry(["A", "Go", "B", "Go", "C"], ["a", "{long}1", "b", "{long}2", "c"], same)
  check(tied, [0, count, 0, 5])

  // One long passage is returned unchanged, and carried to many short ones.
  padded: List<Text> = ["a" + " ".repeat(4_000_000)]
  short = carry(padded, padded, List<Text>.filled(80_000, "a"), limit: 2s)
  check(short, [80_000, 0, 80_000, 0])
  if short.carried.any(rewrite => rewrite.text != "a") { panic("a carried rewrite has spaces") }
}
