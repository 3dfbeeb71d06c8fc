// `problem_with`, even on a segment that was built by hand and that `extract` wouldn't give.

import passages { Problem, Segment }
import ./markup { extracted }

test "a rewrite can be checked before it's sent back" {
  segment = extracted("a[Hi]").segments[0]
  expect segment.problem_with(`{1}Salut{/1}`) is none
  expect segment.problem_with(`{1}Salut`) == :lost(:close(1))
}

test "a text that `extract` wouldn't give is checked, even as a segment's own" {
  (text, problem) = each(
    ("", Problem.blank),
    (`{1} {/1}`, Problem.blank),
    ("\u{200e}", Problem.blank),
    ("Hi", Problem.lost(:open(1))),
    (`{1}Hi{/1}{`, Problem.stray_brace(9)),
  )
  expect Segment { id: 0, text, placeholders: [:pair] }.problem_with(text) == problem
}

test "a segment whose own text is damaged excuses no brace" {
  segment = Segment { id: 0, text: `{1}Hi{/1} {{ {`, placeholders: [:optional_pair] }
  expect segment.problem_with("Salut") is none
  expect segment.problem_with(`Salut {{`) == :lost(:open(1))
}

test "a segment whose own text is damaged still checks a rewrite's placeholders" {
  text = each(`{1}Hi{/1} {`, `{/1}Hi{1}`, `{1}Hi`, `{0}{9}Hi{/9}{/0}`)
  segment = Segment { id: 0, text, placeholders: [:pair] }
  expect segment.problem_with(`Salut{1}{/1}`) is none
  expect segment.problem_with("Salut") == :lost(:open(1))
}
