// Carries between a version with one long passage and a version with many short ones that read the
// same, in both directions and whatever came back. Any work on the long one that was repeated for
// each short one would take far longer than the limit here.

import passages { Element, Extraction, Rewrite, Role, Segment, element }

const short_count = 50_000
const padding_size = 4_000_000

// What came back for each earlier segment.
type Answer = unchanged | twice | reworded | rejected | conflicting | stale | missing

fn role_of(role: Role) -> Role { role }

fn extracted(count: Size, before: Str, after: Str) -> Extraction<Role> {
  link = element<Role>(:inline, [:text("on")])
  emphasis = element<Role>(:optional_inline, [:text("now")])
  paragraph = element<Role>(:block, [:text("{before}Go "), link, emphasis, :text(after)])
  passages.extract(Element { tag: Role.block, children: List.filled(count, paragraph) }, role_of)
}

fn rewrites_of(segment: Segment, answer: Answer) -> List<Rewrite> {
  same = segment.rewritten(segment.text)
  match answer {
    :unchanged => [same]
    :twice => [same, same]
    :reworded => [segment.rewritten(`Va {1}donc{/1}`)]
    :rejected => [segment.rewritten(segment.text.replace(`{2}now{/2}`, `{{2}}now{{/2}}`))]
    :conflicting => [same, segment.rewritten("{segment.text}!")]
    :stale => [Rewrite { ..same, source: "{segment.text}!" }]
    :missing => []
  }
}

fn check(earlier: Extraction<Role>, answer: Answer, edited: Extraction<Role>) {
  returned = earlier.segments.flat_map(segment => rewrites_of(segment, answer))

  start = Clock.monotonic()
  result = earlier.carry_over(returned, edited)
  elapsed = Clock.monotonic() - start
  Console.print("{earlier.segments.size} {answer} to {edited.segments.size}: {elapsed}")
  if elapsed > 3s { panic("carrying took {elapsed}") }

  is_accepted = answer is :unchanged | :twice | :reworded
  kept = edited.rebuild(result.carried).kept
  if kept.size != (if is_accepted { 0 } else { edited.segments.size }) {
    panic("{kept.size} segments weren't translated")
  }
}

fn main() {
  short = extracted(short_count, "", "")
  padding = " ".repeat(padding_size)
  for long in [extracted(1, padding, ""), extracted(1, "", padding)] {
    for answer in Answer.all {
      check(long, answer, short)
      check(short, answer, long)
    }
  }
}
