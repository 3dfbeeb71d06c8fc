// Carries between a version with one long passage and a version with many short ones that read the
// same, in both directions and whatever came back. Any work on the long one that was repeated for
// each short one would take far longer than the limit here.

import passages { Extraction, Rewrite, Role, Segment, element }
import ./support/carries { check_sizes, timed_carry }
import ./support/documents { document_of, extracted, role_of, text_in }

const short_count = 50_000
const padding_size = 4_000_000

// What came back for each earlier segment.
type Answer = unchanged | twice | reworded | rejected | conflicting | stale | missing

fn marked_up(count: Size, before: Str, after: Str) -> Extraction<Role> {
  link = text_in(:inline, "on")
  emphasis = text_in(:optional_inline, "now")
  paragraph = element<Role>(:block, [:text("{before}Go "), link, emphasis, :text(after)])
  passages.extract(document_of(List.filled(count, paragraph)), role_of)
}

fn rewrites_of(segment: Segment, answer: Answer) -> List<Rewrite> {
  same = segment.rewritten(segment.text)
  match answer {
    :unchanged => [same]
    :twice => [same, same]
    :reworded => [segment.rewritten(`Va {1}donc{/1}`)]
    :rejected => [segment.rewritten(segment.text.replace(`{2}now{/2}`, `{{2}}now{{/2}}`))]
    :conflicting => [same, segment.rewritten("{segment.text}!")]
    :stale => [Rewrite { ..same, source: "{segment.text}!" }]
    :missing => []
  }
}

fn check_answer(earlier: Extraction<Role>, answer: Answer, edited: Extraction<Role>) {
  Console.print("{answer}")
  returned = earlier.segments.flat_map(segment => rewrites_of(segment, answer))
  pending = timed_carry(earlier, returned, edited, limit: 3s).to_translate

  is_accepted = answer is :unchanged | :twice | :reworded
  if pending.size != (if is_accepted { 0 } else { edited.segments.size }) {
    panic("{pending.size} segments weren't translated")
  }
}

// A long passage that was returned unchanged gives each short one its own text.
fn check_padding_is_dropped() {
  long = extracted(["a" + " ".repeat(padding_size)])
  returned = rewrites_of(long.segments[0], :unchanged)
  result = timed_carry(long, returned, extracted(List<Text>.filled(80_000, "a")), limit: 2s)
  check_sizes(result, [80_000, 0, 80_000, 0])
  if result.carried.any(rewrite => rewrite.text != "a") { panic("a carried rewrite has spaces") }
}

fn main() {
  short = marked_up(short_count, "", "")
  padding = " ".repeat(padding_size)
  for long in [marked_up(1, padding, ""), marked_up(1, "", padding)] {
    for answer in Answer.all {
      check_answer(long, answer, short)
      check_answer(short, answer, long)
    }
  }

  check_padding_is_dropped()
}
