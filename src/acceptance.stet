// The rules that a rewrite has to keep, and when a problem is true of it. This is only for claims,
// and checking.stet is the code that's held to it.
//
// A rewrite has no stray brace, and its marks fit the markup. If its words have gained braces, it
// leaves out no pair. And it doesn't leave the passage or a required pair with nothing in it.

import ./braces { braces_among }
import ./grammar { Symbol, bytes_among, has_stray, marks_among, meaning }
import ./holding { holds_something, inside }
import ./notation { Mark, Placeholder }
import ./problems { Problem }
import ./segments { Segment }

// Rebuilding accepts this text for the segment, unless a different one comes back too.
pub spec fn suits(text: Str, segment: Segment) -> Bool {
  text == segment.text or breaks_no_rule(text, segment.text, segment.placeholders)
}

// Here and below, `source` is the text that was sent out, and placeholder n is at index n - 1.
pub spec fn breaks_no_rule(text: Str, source: Str, placeholders: [Placeholder]) -> Bool {
  symbols = meaning(text.bytes)
  sent = sent_symbols(source)
  not has_stray(symbols)
    and marks_fit(marks_among(symbols), placeholders)
    and (every number in 1..=placeholders.size { not garbles(number, symbols, sent, placeholders) })
    and holds_something(symbols)
    and every number in 1..=placeholders.size { not empties(number, symbols, sent, placeholders) }
}

// `extract` could have given this text. It has words, though they may all be invisible.
pub spec fn could_be_sent(text: Str, placeholders: [Placeholder]) -> Bool {
  symbols = meaning(text.bytes)
  not has_stray(symbols)
    and marks_fit(marks_among(symbols), placeholders)
    and utf8_chars(bytes_among(symbols)).any(char => not is_blank_char(char))
}

// What a rewrite is compared with. Only a segment that `extract` didn't make can have a stray
// brace, and its text counts as empty, so it excuses no brace and has no pair to empty.
pub spec fn sent_symbols(source: Str) -> [Symbol] {
  symbols = meaning(source.bytes)
  if has_stray(symbols) { [] } else { symbols }
}

// An optional pair is left out, and the words have gained braces, so its marks may be among them.
pub spec fn garbles(
  number: Int,
  symbols: [Symbol],
  sent: [Symbol],
  placeholders: [Placeholder],
) -> Bool {
  1 <= number <= placeholders.size
    and placeholders[number - 1] == :optional_pair
    and not marks_among(symbols).has(:open(number))
    and braces_among(symbols) > braces_among(sent)
}

// A required pair held something when it was sent out, and now holds nothing.
pub spec fn empties(
  number: Int,
  symbols: [Symbol],
  sent: [Symbol],
  placeholders: [Placeholder],
) -> Bool {
  placeholders.get(number - 1) is some(:pair)
    and holds_something(inside(number, sent))
    and not holds_something(inside(number, symbols))
}

// The rules that go by the marks alone, whatever the words are.
pub spec fn marks_fit(marks: [Mark], placeholders: [Placeholder]) -> Bool {
  invents_nothing(marks, placeholders)
    and repeats_nothing(marks)
    and loses_nothing(marks, placeholders)
    and opens_first(marks)
    and crosses_nothing(marks)
}

pub spec fn invents_nothing(marks: [Mark], placeholders: [Placeholder]) -> Bool {
  every mark in marks {
    match mark {
      :open(n) | :close(n) => 1 <= n <= placeholders.size and placeholders[n - 1] != :single
      :single(n) => 1 <= n <= placeholders.size and placeholders[n - 1] == :single
    }
  }
}

pub spec fn repeats_nothing(marks: [Mark]) -> Bool {
  every j in 0..marks.size {
    every i in 0..j { marks[i] != marks[j] }
  }
}

pub spec fn loses_nothing(marks: [Mark], placeholders: [Placeholder]) -> Bool {
  every i, placeholder in placeholders {
    match placeholder {
      :single => marks.has(:single(i + 1))
      :pair => marks.has(:open(i + 1)) and marks.has(:close(i + 1))
      :optional_pair => marks.has(:open(i + 1)) == marks.has(:close(i + 1))
    }
  }
}

pub spec fn opens_first(marks: [Mark]) -> Bool {
  every at, mark in marks {
    if mark is :close(n) { marks[..at].has(:open(n)) }
  }
}

// A pair that opens inside another has closed by the time the other does.
pub spec fn crosses_nothing(marks: [Mark]) -> Bool {
  every k in 0..marks.size {
    every j in 0..k {
      every i in 0..j {
        if marks[i] is :open(outer) and marks[j] is :open(inner) and marks[k] == :close(outer) {
          marks[..k].has(:close(inner))
        }
      }
    }
  }
}

// This problem would be a true reason to reject the text.
pub spec fn text_has_problem(
  text: Str,
  source: Str,
  placeholders: [Placeholder],
  problem: Problem,
) -> Bool {
  symbols = meaning(text.bytes)
  sent = sent_symbols(source)
  match problem {
    :stray_brace(offset) => symbols.last() == Symbol.stray(text.size - offset)
    :blank => not has_stray(symbols) and not holds_something(symbols)
    :emptied(number) => comes_before(marks_among(symbols), :open(number), :close(number))
      and empties(number, symbols, sent, placeholders)
    :lost(:open(number)) if garbles(number, symbols, sent, placeholders) => true
    else => marks_have_problem(marks_among(symbols), placeholders, problem)
  }
}

// The same, for the problems that show in the marks alone.
pub spec fn marks_have_problem(
  marks: [Mark],
  placeholders: [Placeholder],
  problem: Problem,
) -> Bool {
  match problem {
    :stray_brace(_) | :blank | :emptied(_) => false
    :invented(mark) => marks.has(mark) and not invents_nothing([mark], placeholders)
    :repeated(mark) => marks.count_of(mark) > 1
    :lost(mark) => not marks.has(mark) and invents_nothing([mark], placeholders) and match mark {
      :single(_) => true
      :open(n) => placeholders[n - 1] == :pair or marks.has(:close(n))
      :close(n) => placeholders[n - 1] == :pair or marks.has(:open(n))
    }
    :backwards(n) => comes_before(marks, :close(n), :open(n))
    :crossed(outer, inner) => comes_before(marks, :open(outer), :open(inner))
      and comes_before(marks, :open(inner), :close(outer))
      and comes_before(marks, :close(outer), :close(inner))
  }
}

pub spec fn comes_before(marks: [Mark], first: Mark, second: Mark) -> Bool {
  marks.find(first) is some(i) and marks.find(second) is some(j) and i < j
}
