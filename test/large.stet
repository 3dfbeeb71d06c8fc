// Runs documents that are long, wide and deep through the built package.

import passages { Role, element }
import ./support/documents { document_of, role_of, text_in }
import ./support/round_trips { check_deep, check_round_trip }

fn check_long(paragraph_count: Size) {
  paragraph = element<Role>(:block, [
    :text("Read "),
    text_in(:inline, "the manual"),
    text_in(:embedded, "It's short."),
    text_in(:protected_inline, "man ls"),
  ])
  check_round_trip(document_of(List.filled(paragraph_count, paragraph)), 2 * paragraph_count)
}

// A hostile rewrite can nest all the pairs of a flat passage inside each other.
fn check_nested_rewrite(pair_count: Size) {
  document = document_of(List.filled(pair_count, text_in(:inline, "word")))
  extraction = passages.extract(document, role_of)
  opens = List.filled_by(pair_count, index => "\{{index + 1}}")
  closes = List.filled_by(pair_count, index => "\{/{pair_count - index}}")
  text = opens.join("") + "word" + closes.join("")
  rebuilt = extraction.rebuild([extraction.segments[0].rewritten(text)])
  if not rebuilt.kept.is_empty() { panic("the nested rewrite was rejected") }
  if rebuilt.document.children.size != 1 { panic("the pairs weren't nested") }

  // Only the innermost pair is left empty.
  hollow = opens[..pair_count - 1].join("") + "word" + opens[pair_count - 1] + closes.join("")
  if extraction.segments[0].problem_with(hollow) != :emptied(pair_count) {
    panic("the emptied pair wasn't found")
  }
}

// The text of each of these nested notes begins with the same long stretch of whitespace.
// Reading that again for each level would take far longer than the limit here.
fn check_deep_hints(depth: Size) {
  var nodes = List.filled(100_000, text_in(:block, " ".repeat(100)))
  for _ in 0..depth {
    note = element<Role>(:embedded, replace(edit nodes, []))
    nodes.push(note)
    nodes.push(:text("word"))
  }

  document = document_of(nodes)
  start = Clock.monotonic()
  extraction = passages.extract(document, role_of)
  elapsed = Clock.monotonic() - start
  if elapsed > 10s { panic("extracting took {elapsed}") }

  segments = extraction.segments
  if segments[0].hints != ["word ".repeat(8) + "…"] { panic("the outermost hint is wrong") }
  if segments[depth - 1].hints != [""] { panic("the innermost hint isn't empty") }
}

fn main() {
  check_long(100_000)
  check_deep(:block, 10_000, segment_count: 10_000)
  check_deep(:embedded, 10_000, segment_count: 10_000)
  check_deep(:inline, 10_000, segment_count: 1)
  check_deep_hints(10_000)
  check_nested_rewrite(200_000)
}
