// Helpers that return some texts for a document in the tests' markup.

import passages { Kept, Problem, Rebuilt, Rewrite }
import ./markup { extracted, parse }

// Rewrites of the first segments, with these texts.
pub fn translated(markup: Str, texts: [Str]) -> List<Rewrite> {
  segments = extracted(markup).segments
  List.filled_by(texts.size, id => segments[id].rewritten(texts[id]))
}

pub fn rebuilt(markup: Str, texts: [Str]) -> Rebuilt<Text> {
  extracted(markup).rebuild(translated(markup, texts))
}

// The first segment is rejected for this problem, both ahead of time and when it's returned.
pub fn expect_rejected(markup: Str, text: Str, problem: Problem) {
  expect extracted(markup).segments[0].problem_with(text) == problem
  result = rebuilt(markup, [text])
  expect result.document == parse(markup)
  expect result.kept == [Kept { id: 0, reason: :rejected(problem) }]
}

pub fn expect_accepted(markup: Str, text: Str, expected: Str) {
  expect extracted(markup).segments[0].problem_with(text) is none
  result = rebuilt(markup, [text])
  expect result.document == parse(expected) and result.kept == []
}
