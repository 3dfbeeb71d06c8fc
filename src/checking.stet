// Checks a rewrite against the rules in acceptance.stet, and says which one it breaks.

part proofs/checking

import ./acceptance {
  breaks_no_rule, comes_before, could_be_sent, crosses_nothing, empties, garbles, invents_nothing,
  marks_fit, marks_have_problem, opens_first, repeats_nothing, sent_symbols, text_has_problem,
}
import ./braces
import ./grammar { marks_among, meaning, symbols_in }
import ./holding { shows_nothing }
import ./notation { Mark, Piece, Placeholder }
import ./problems { Problem }

// Reads a rewrite, and fails if it breaks a rule.
pub fn checked_pieces(text: Str, source: Str, placeholders: [Placeholder]) -> List<Piece>
    fails Problem {
  claim succeeds == breaks_no_rule(text, source, placeholders)
  claim if succeeds {
    symbols_in(result) == meaning(text.bytes) and can_be_assembled(result, placeholders)
  }

  claim if fails problem { text_has_problem(text, source, placeholders, problem) }
  claim if shows_nothing(text) { fails :blank }

  // This comes first, so that "not translated yet" is never reported as a lost placeholder.
  if not holding.has_visible_char(text) {
    proof holding.invisible_text_holds_nothing(text)
    fail :blank
  }

  pieces = notation.read(text) catch stray { fail :stray_brace(stray.offset) }
  used = checked_marks(marks_in(pieces), placeholders)
  if not holding.pieces_hold_something(pieces) { fail :blank }

  // The last two rules need the source, which is only worth reading if one of them could apply.
  suspect = suspect_pair(pieces, used, placeholders)
  if suspect is none and not placeholders.has(:pair) { return pieces }

  sent = sent_pieces(source)
  if suspect is some(pair) and pair.brace_count > braces.count(sent) {
    prove garbles(pair.number, meaning(text.bytes), sent_symbols(source), placeholders)
    fail :lost(:open(pair.number))
  }

  if emptied_pair(pieces, sent, placeholders) is some(number) {
    // The pair is still there, since it's required and the marks fit.
    prove comes_before(marks_among(meaning(text.bytes)), :open(number), :close(number))
    fail :emptied(number)
  }

  pieces
}

// Says whether `extract` could have given this text: its marks fit, and it has words, though they
// may all be invisible.
pub fn is_passage(text: Str, placeholders: [Placeholder]) -> Bool {
  claim result == could_be_sent(text, placeholders)
  claim if text.is_blank() { not result } by { holding.invisible_text_holds_nothing(text) }

  pieces = notation.read(text) catch _ { return false }
  _ = checked_marks(marks_in(pieces), placeholders) catch _ { return false }
  not holding.joined_words(pieces).is_blank()
}

fn sent_pieces(source: Str) -> List<Piece> {
  claim symbols_in(result) == sent_symbols(source)

  notation.read(source) catch _ { [] }
}

// An optional pair that's left out of a rewrite whose words have braces, which may be its marks.
type Suspect { number: Int, brace_count: Int }

fn suspect_pair(pieces: [Piece], used: Set<Mark>, placeholders: [Placeholder]) -> Suspect? {
  number = try left_out_pair(used, placeholders)
  brace_count = braces.count(pieces)
  if brace_count > 0 { Suspect { number, brace_count } } else { none }
}

fn left_out_pair(used: Set<Mark>, placeholders: [Placeholder]) -> Int? {
  for i, placeholder in placeholders {
    if placeholder == :optional_pair and not used.has(:open(i + 1)) { return i + 1 }
  }

  none
}

fn emptied_pair(pieces: [Piece], sent: [Piece], placeholders: [Placeholder]) -> Int? {
  claim match result {
    some(number) => empties(number, symbols_in(pieces), symbols_in(sent), placeholders)
    none => every number in 1..=placeholders.size {
      not empties(number, symbols_in(pieces), symbols_in(sent), placeholders)
    }
  }

  if not placeholders.has(:pair) { return none }
  is_filled = holding.filled_pairs(pieces, placeholders.size)
  was_filled = holding.filled_pairs(sent, placeholders.size)
  for i, placeholder in placeholders {
    if placeholder == :pair and was_filled[i] and not is_filled[i] { return i + 1 }
  }

  none
}

fn marks_in(pieces: [Piece]) -> List<Mark> {
  claim result == marks_among(symbols_in(pieces))

  pieces.filter_map(piece => if piece is :mark(mark) { mark } else { none })
}

fn checked_marks(marks: [Mark], placeholders: [Placeholder]) -> Set<Mark> fails Problem {
  claim succeeds == marks_fit(marks, placeholders)
  claim if succeeds { is_nested(marks) }
  claim if fails problem { marks_have_problem(marks, placeholders, problem) }
  claim if succeeds {
    every mark: Mark { result.has(mark) == marks.has(mark) }
  }

  // Nesting comes last, so that a pair with a missing end isn't reported as crossing another.
  used = used_marks(marks, placeholders)
  check_losses(used, placeholders)
  check_nesting(marks)
  used
}

fn is_offered(mark: Mark, placeholders: [Placeholder]) -> Bool {
  match mark {
    :open(n) | :close(n) => n >= 1 and placeholders.get(n - 1) is some(:pair | :optional_pair)
    :single(n) => n >= 1 and placeholders.get(n - 1) is some(:single)
  }
}

fn used_marks(marks: [Mark], placeholders: [Placeholder]) -> Set<Mark> fails Problem {
  claim succeeds == (invents_nothing(marks, placeholders) and repeats_nothing(marks))
  claim if fails problem { marks_have_problem(marks, placeholders, problem) }
  claim if succeeds {
    every mark: Mark { result.has(mark) == marks.has(mark) }
  }

  var used = Set<Mark>()
  for mark in marks {
    if not is_offered(mark, placeholders) { fail :invented(mark) }
    if used.has(mark) { fail :repeated(mark) }
    used.add(mark)
  }

  used
}

fn check_losses(used: Set<Mark>, placeholders: [Placeholder]) fails Problem {
  for index, placeholder in placeholders {
    number = index + 1
    if placeholder == :single {
      if not used.has(:single(number)) { fail :lost(:single(number)) }
    } else if placeholder == :pair or used.has(:open(number)) or used.has(:close(number)) {
      if not used.has(:open(number)) { fail :lost(:open(number)) }
      if not used.has(:close(number)) { fail :lost(:close(number)) }
    }
  }
}

fn check_nesting(marks: [Mark]) fails Problem {
  proved require repeats_nothing(marks)
  proved require has_both_ends(marks)
  claim succeeds == (opens_first(marks) and crosses_nothing(marks))
  claim if succeeds { is_nested(marks) }
  claim if fails problem {
    problem is :backwards(_) | :crossed(_, _) and marks_have_problem(marks, [], problem)
  }

  var unclosed = List<Int>()
  spec var starts = List<Int>()  // Where each of the unclosed pairs opened.
  for at, mark in marks {
    // No fault has been passed over, and `unclosed` has exactly the pairs that are still open.
    invariant opens_first(marks[..at]) and crosses_nothing(marks[..at])
    invariant unclosed == still_open(marks[..at]) and closes_innermost(marks[..at])
    invariant starts.size == unclosed.size
    invariant every j in 0..starts.size {
      every i in 0..j { starts[i] < starts[j] }
    }

    invariant every i, start in starts { 0 <= start < at and marks[start] == :open(unclosed[i]) }
    invariant every number in unclosed { not marks[..at].has(:close(number)) }
    invariant every i in 0..at {
      if marks[i] is :open(number) { starts.has(i) or marks[..at].has(:close(number)) }
    }

    match mark {
      :open(number) => {
        unclosed.push(number)
        spec starts = starts + [at]
      }
      :close(number) => {
        innermost = unclosed.pop() else fail :backwards(number)
        if innermost != number {
          fail if unclosed.has(number) { :crossed(number, innermost) } else { :backwards(number) }
        }

        spec starts = starts[..starts.size - 1]
      }
      :single(_) => {}
    }
  }
}
