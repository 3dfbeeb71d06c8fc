// A plain model of which rewrites are accepted, and what's wrong with the others.

import passages { Element, Problem }
import ./extracting_model { Token, marks_of, number_of, placeholders_of, written }
import ./random_documents { Tag, brace_count, is_invisible }

fn holds_something(tokens: [Token]) -> Bool {
  tokens.any(token => token is :whole(_) or (token is :words(words) and not is_invisible(words)))
}

fn is_filled(pair: Element<Tag>, tokens: [Token]) -> Bool {
  tokens.find(:start(pair)) is some(start)
    and tokens.find(:end(pair)) is some(end)
    and start < end
    and holds_something(tokens[start..end])
}

// The required pairs that held something, and are still there but hold nothing.
fn emptied_in(tokens: [Token], original: [Token]) -> List<Element<Tag>> {
  tokens
    .filter_map(token => if token is :start(pair) { copy pair } else { none })
    .filter(pair => pair.tag.role == :inline and tokens.has(:end(pair)))
    .filter(pair => is_filled(pair, original) and not is_filled(pair, tokens))
}

fn gains_braces(tokens: [Token], original: [Token]) -> Bool {
  braces_in(tokens) > braces_in(original)
}

fn braces_in(tokens: [Token]) -> Int {
  tokens.sum(token => if token is :words(words) { brace_count(words) } else { 0 })
}

pub fn breaks_no_rule(tokens: [Token], original: [Token]) -> Bool {
  if not holds_something(tokens) or not emptied_in(tokens, original).is_empty() { return false }

  var marks = tokens.filter(token => token is not :words(_))
  for mark in marks {
    if not original.has(mark) or marks.count(other => other == mark) > 1 { return false }
  }

  for token in original {
    is_required = match token {
      :whole(_) => true
      :start(element) => element.tag.role == :inline or gains_braces(tokens, original)
      else => false
    }

    if is_required and not marks.has(token) { return false }
  }

  // Pairs nest if they can all be removed, from the inside out.
  marks.retain(mark => mark is not :whole(_))
  while marks.find_last_where(mark => mark is :start(_)) is some(at) {
    if not (marks[at] is :start(element) and marks.get(at + 1) == Token.end(element)) {
      return false
    }

    marks.remove_range(at, at + 2)
  }

  marks.is_empty()
}

pub fn problems_of(tokens: [Token], original: [Token]) -> List<Problem> {
  if is_invisible(written(tokens, original)) { return [:blank] }
  if tokens.find(:damaged) is some(at) {
    return [:stray_brace(written(tokens[..at], original).size)]
  }

  marks = marks_of(tokens, original)
  offered = marks_of(original, original)
  var problems = List<Problem>()
  if not holds_something(tokens) { problems.push(:blank) }
  for pair in emptied_in(tokens, original) { problems.push(:emptied(number_of(pair, original))) }
  for at, mark in marks {
    if not offered.has(mark) { problems.push(:invented(mark)) }
    if marks[..at].has(mark) { problems.push(:repeated(mark)) }
    :close(outer) = mark else continue
    start = marks.find(:open(outer)) else continue
    if start > at {
      problems.push(:backwards(outer))
      continue
    }

    for between in marks[start..at] {
      if between is :open(inner) and marks[at + 1..].has(:close(inner)) {
        problems.push(:crossed(outer, inner))
      }
    }
  }

  for mark in offered {
    is_left_out = mark is :open(n) | :close(n)
      and placeholders_of(original)[n - 1] == :optional_pair
      and not (marks.has(:open(n)) or marks.has(:close(n)))
    is_allowed = is_left_out and not gains_braces(tokens, original)
    if not marks.has(mark) and not is_allowed { problems.push(:lost(mark)) }
  }

  problems
}
