// Decides whether a rewrite can stand for its segment: its marks have to fit the markup, and it
// can't leave the passage or a required pair with nothing in it.

import json { Json }
import ./braces { braces_among }
import ./grammar { Symbol, has_stray, marks_among, meaning, symbols_in }
import ./holding { holds_something, inside, shows_nothing }
import ./notation { Mark, Piece }

// What a number in a segment stands for. Only an optional pair may be left out of a rewrite, and
// only if the rewrite has no more braces among its words than the segment does.
pub type Placeholder = pair | optional_pair | single

pub Placeholder is Json

pub type Problem =
  | stray_brace(Int)  // At this byte offset, there's a brace that isn't doubled or part of a mark.
  | invented(Mark)
  | repeated(Mark)
  | lost(Mark)
  | backwards(Int)  // This pair closes before it opens.
  | crossed(Int, Int)  // The second pair opens inside the first, and closes outside it.
  | blank  // There's no single placeholder, and no visible character.
  | emptied(Int)  // This required pair held something when it was sent out, and now holds nothing.

pub Problem is Shown {
  fn text(self) -> Text {
    match self {
      :stray_brace(offset) => "the brace at byte {offset} isn't doubled or part of a placeholder"
      :invented(mark) => "{mark} isn't in the original"
      :repeated(mark) => "{mark} is used more than once"
      :lost(mark) => "{mark} is missing"
      :backwards(number) => "{Mark.close(number)} comes before {Mark.open(number)}"
      :crossed(outer, inner) => "the pairs {Mark.open(outer)} and {Mark.open(inner)} cross"
      :blank => "the rewrite is blank"
      :emptied(number) => "the pair {Mark.open(number)} has nothing left in it"
    }
  }
}

// Here and below, `source` is the text that was sent out, and placeholder n is at index n - 1.
pub spec fn is_sound(text: Str, source: Str, placeholders: [Placeholder]) -> Bool {
  symbols = meaning(text.bytes)
  not has_stray(symbols)
    and is_acceptable(marks_among(symbols), placeholders)
    and (every number in 1..=placeholders.size {
      not garbles(number, symbols, source, placeholders)
    })
    and holds_something(symbols)
    and every number in 1..=placeholders.size { not empties(number, symbols, source, placeholders) }
}

pub spec fn could_be_sent(text: Str, placeholders: [Placeholder]) -> Bool {
  symbols = meaning(text.bytes)
  not has_stray(symbols)
    and is_acceptable(marks_among(symbols), placeholders)
    and utf8_chars(holding.bytes_among(symbols)).any(char => not is_blank_char(char))
}

// An optional pair is left out, and the words have gained braces, so its marks may be among them.
pub spec fn garbles(
  number: Int,
  symbols: [Symbol],
  source: Str,
  placeholders: [Placeholder],
) -> Bool {
  1 <= number <= placeholders.size
    and placeholders[number - 1] == :optional_pair
    and not marks_among(symbols).has(:open(number))
    and has_more_braces(symbols, source)
}

spec fn has_more_braces(symbols: [Symbol], source: Str) -> Bool {
  opaque

  sent = meaning(source.bytes)
  braces_among(symbols) > if has_stray(sent) { 0 } else { braces_among(sent) }
}

pub spec fn empties(
  number: Int,
  symbols: [Symbol],
  source: Str,
  placeholders: [Placeholder],
) -> Bool {
  sent = meaning(source.bytes)
  placeholders.get(number - 1) is some(:pair)
    and not has_stray(sent)
    and holds_something(inside(number, sent))
    and not holds_something(inside(number, symbols))
}

pub spec fn is_acceptable(marks: [Mark], placeholders: [Placeholder]) -> Bool {
  invents_nothing(marks, placeholders)
    and repeats_nothing(marks)
    and loses_nothing(marks, placeholders)
    and opens_first(marks)
    and crosses_nothing(marks)
}

pub spec fn invents_nothing(marks: [Mark], placeholders: [Placeholder]) -> Bool {
  every mark in marks {
    match mark {
      :open(n) | :close(n) => 1 <= n <= placeholders.size and placeholders[n - 1] != :single
      :single(n) => 1 <= n <= placeholders.size and placeholders[n - 1] == :single
    }
  }
}

pub spec fn repeats_nothing(marks: [Mark]) -> Bool {
  every j in 0..marks.size {
    every i in 0..j { marks[i] != marks[j] }
  }
}

pub spec fn loses_nothing(marks: [Mark], placeholders: [Placeholder]) -> Bool {
  every i, placeholder in placeholders {
    match placeholder {
      :single => marks.has(:single(i + 1))
      :pair => marks.has(:open(i + 1)) and marks.has(:close(i + 1))
      :optional_pair => marks.has(:open(i + 1)) == marks.has(:close(i + 1))
    }
  }
}

pub spec fn opens_first(marks: [Mark]) -> Bool {
  every at, mark in marks {
    if mark is :close(n) { marks[..at].has(:open(n)) }
  }
}

// A pair that opens inside another has closed by the time the other does.
pub spec fn crosses_nothing(marks: [Mark]) -> Bool {
  every k in 0..marks.size {
    every j in 0..k {
      every i in 0..j {
        if marks[i] is :open(outer) and marks[j] is :open(inner) and marks[k] == :close(outer) {
          marks[..k].has(:close(inner))
        }
      }
    }
  }
}

// Read from left to right, each close is for the innermost open pair, and none is left open.
// Rebuilding relies on this, which follows from being acceptable.
pub spec fn is_nested(marks: [Mark]) -> Bool {
  still_open(marks).is_empty() and closes_innermost(marks)
}

pub spec fn closes_innermost(marks: [Mark]) -> Bool {
  every at, mark in marks {
    if mark is :close(number) { still_open(marks[..at]).last() == number }
  }
}

pub spec fn still_open(marks: [Mark]) -> [Int] {
  last = marks.last() else return []
  before = still_open(marks[..marks.size - 1])
  match last {
    :open(number) => before + [number]
    :close(_) => before[..max(before.size - 1, 0)]
    :single(_) => before
  }
}

pub spec fn is_safe(pieces: [Piece], placeholders: [Placeholder]) -> Bool {
  marks = marks_among(symbols_in(pieces))
  placeholders.size <= Size.max_items() and is_acceptable(marks, placeholders) and is_nested(marks)
}

pub spec fn has_problem(
  text: Str,
  source: Str,
  placeholders: [Placeholder],
  problem: Problem,
) -> Bool {
  symbols = meaning(text.bytes)
  match problem {
    :stray_brace(offset) => symbols.last() == Symbol.stray(text.size - offset)
    :blank => not has_stray(symbols) and not holds_something(symbols)
    :emptied(number) => comes_before(marks_among(symbols), :open(number), :close(number))
      and empties(number, symbols, source, placeholders)
    :lost(:open(number)) if garbles(number, symbols, source, placeholders) => true
    else => is_true_of(problem, marks_among(symbols), placeholders)
  }
}

pub spec fn is_true_of(problem: Problem, marks: [Mark], placeholders: [Placeholder]) -> Bool {
  match problem {
    :stray_brace(_) | :blank | :emptied(_) => false
    :invented(mark) => marks.has(mark) and not invents_nothing([mark], placeholders)
    :repeated(mark) => marks.count_of(mark) > 1
    :lost(mark) => not marks.has(mark) and invents_nothing([mark], placeholders) and match mark {
      :single(_) => true
      :open(n) => placeholders[n - 1] == :pair or marks.has(:close(n))
      :close(n) => placeholders[n - 1] == :pair or marks.has(:open(n))
    }
    :backwards(n) => comes_before(marks, :close(n), :open(n))
    :crossed(outer, inner) => comes_before(marks, :open(outer), :open(inner))
      and comes_before(marks, :open(inner), :close(outer))
      and comes_before(marks, :close(outer), :close(inner))
  }
}

pub spec fn comes_before(marks: [Mark], first: Mark, second: Mark) -> Bool {
  marks.find(first) is some(i) and marks.find(second) is some(j) and i < j
}

// Reads a rewrite, and fails unless it's safe to put in the document.
pub fn checked_pieces(text: Str, source: Str, placeholders: [Placeholder]) -> List<Piece>
    fails Problem {
  claim succeeds == is_sound(text, source, placeholders)
  claim if succeeds {
    symbols_in(result) == meaning(text.bytes) and is_safe(result, placeholders)
  }

  claim if fails problem { has_problem(text, source, placeholders, problem) }
  claim if shows_nothing(text) { fails :blank }

  // This comes first, so that "not translated yet" is never reported as a lost placeholder.
  if not holding.has_visible_char(text) {
    proof holding.invisible_text_holds_nothing(text)
    fail :blank
  }

  pieces = notation.read(text) catch stray { fail :stray_brace(stray.offset) }
  used = checked_marks(marks_in(pieces), placeholders)
  if left_out_pair(used, placeholders) is some(number) and gains_braces(pieces, source) {
    prove garbles(number, meaning(text.bytes), source, placeholders)
    fail :lost(:open(number))
  }

  if not holding.has_something(pieces) { fail :blank }
  if emptied_pair(pieces, source, placeholders) is some(number) {
    // The pair is still there, since it's required and the marks are acceptable.
    prove comes_before(marks_among(meaning(text.bytes)), :open(number), :close(number))
    fail :emptied(number)
  }

  pieces
}

// Says whether `extract` could have given this text: its marks fit, and it has words, though they
// may all be invisible.
pub fn is_passage(text: Str, placeholders: [Placeholder]) -> Bool {
  claim result == could_be_sent(text, placeholders)
  claim if text.is_blank() { not result } by { holding.invisible_text_holds_nothing(text) }

  pieces = notation.read(text) catch _ { return false }
  _ = checked_marks(marks_in(pieces), placeholders) catch _ { return false }
  not holding.joined_words(pieces).is_blank()
}

fn left_out_pair(used: Set<Mark>, placeholders: [Placeholder]) -> Int? {
  for i, placeholder in placeholders {
    if placeholder == :optional_pair and not used.has(:open(i + 1)) { return i + 1 }
  }

  none
}

fn gains_braces(pieces: [Piece], source: Str) -> Bool {
  claim result == has_more_braces(symbols_in(pieces), source)

  count = braces.count(pieces)
  if count == 0 { return false }

  // Only a segment that `extract` didn't make can be unreadable, and then it excuses no brace.
  sent = notation.read(source) catch _ { return true }
  count > braces.count(sent)
}

fn emptied_pair(pieces: [Piece], source: Str, placeholders: [Placeholder]) -> Int? {
  spec symbols = symbols_in(pieces)

  claim match result {
    some(number) => empties(number, symbols, source, placeholders)
    none => every number in 1..=placeholders.size {
      not empties(number, symbols, source, placeholders)
    }
  }

  if not placeholders.has(:pair) { return none }
  is_filled = holding.filled_pairs(pieces, placeholders.size)

  // Only a segment that `extract` didn't make can be unreadable, and then it has no pair to empty.
  sent = notation.read(source) catch _ { return none }
  was_filled = holding.filled_pairs(sent, placeholders.size)
  for i, placeholder in placeholders {
    if placeholder == :pair and was_filled[i] and not is_filled[i] { return i + 1 }
  }

  none
}

fn marks_in(pieces: [Piece]) -> List<Mark> {
  claim result == marks_among(symbols_in(pieces))

  pieces.filter_map(piece => if piece is :mark(mark) { mark } else { none })
}

fn checked_marks(marks: [Mark], placeholders: [Placeholder]) -> Set<Mark> fails Problem {
  claim succeeds == is_acceptable(marks, placeholders)
  claim if succeeds { is_nested(marks) }
  claim if fails problem { is_true_of(problem, marks, placeholders) }
  claim if succeeds {
    every mark: Mark { result.has(mark) == marks.has(mark) }
  }

  // Nesting comes last, so that a pair with a missing end isn't reported as crossing another.
  used = used_marks(marks, placeholders)
  check_losses(used, placeholders)
  check_nesting(marks)
  used
}

fn is_offered(mark: Mark, placeholders: [Placeholder]) -> Bool {
  match mark {
    :open(n) | :close(n) => n >= 1 and placeholders.get(n - 1) is some(:pair | :optional_pair)
    :single(n) => n >= 1 and placeholders.get(n - 1) is some(:single)
  }
}

fn used_marks(marks: [Mark], placeholders: [Placeholder]) -> Set<Mark> fails Problem {
  claim succeeds == (invents_nothing(marks, placeholders) and repeats_nothing(marks))
  claim if fails problem { is_true_of(problem, marks, placeholders) }
  claim if succeeds {
    every mark: Mark { result.has(mark) == marks.has(mark) }
  }

  var used = Set<Mark>()
  for mark in marks {
    if not is_offered(mark, placeholders) { fail :invented(mark) }
    if used.has(mark) { fail :repeated(mark) }
    used.add(mark)
  }

  used
}

fn check_losses(used: Set<Mark>, placeholders: [Placeholder]) fails Problem {
  for index, placeholder in placeholders {
    number = index + 1
    if placeholder == :single {
      if not used.has(:single(number)) { fail :lost(:single(number)) }
    } else if placeholder == :pair or used.has(:open(number)) or used.has(:close(number)) {
      if not used.has(:open(number)) { fail :lost(:open(number)) }
      if not used.has(:close(number)) { fail :lost(:close(number)) }
    }
  }
}

spec fn has_both_ends(marks: [Mark]) -> Bool {
  every mark in marks {
    if mark is :open(n) | :close(n) { marks.has(:open(n)) and marks.has(:close(n)) }
  }
}

fn check_nesting(marks: [Mark]) fails Problem {
  proved require repeats_nothing(marks)
  proved require has_both_ends(marks)
  claim succeeds == (opens_first(marks) and crosses_nothing(marks))
  claim if succeeds { is_nested(marks) }
  claim if fails problem {
    problem is :backwards(_) | :crossed(_, _) and is_true_of(problem, marks, [])
  }

  var unclosed = List<Int>()
  spec var starts = List<Int>()  // Where each of the unclosed pairs opened.
  for at, mark in marks {
    // No fault has been passed over, and `unclosed` has exactly the pairs that are still open.
    invariant opens_first(marks[..at]) and crosses_nothing(marks[..at])
    invariant unclosed == still_open(marks[..at]) and closes_innermost(marks[..at])
    invariant starts.size == unclosed.size
    invariant every j in 0..starts.size {
      every i in 0..j { starts[i] < starts[j] }
    }

    invariant every i, start in starts { 0 <= start < at and marks[start] == :open(unclosed[i]) }
    invariant every number in unclosed { not marks[..at].has(:close(number)) }
    invariant every i in 0..at {
      if marks[i] is :open(number) { starts.has(i) or marks[..at].has(:close(number)) }
    }

    match mark {
      :open(number) => {
        unclosed.push(number)
        spec starts = starts + [at]
      }
      :close(number) => {
        innermost = unclosed.pop() else fail :backwards(number)
        if innermost != number {
          fail if unclosed.has(number) { :crossed(number, innermost) } else { :backwards(number) }
        }

        spec starts = starts[..starts.size - 1]
      }
      :single(_) => {}
    }
  }
}
