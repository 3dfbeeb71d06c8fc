// Terms for the proofs of checking, and for what rebuilding relies on.

part of checking

// All that rebuilding needs to know of a rewrite, to turn its pieces into nodes.
pub spec fn can_be_assembled(pieces: [Piece], placeholders: [Placeholder]) -> Bool {
  marks = marks_among(symbols_in(pieces))
  placeholders.size <= Size.max_items() and marks_fit(marks, placeholders) and is_nested(marks)
}

// Read from left to right, each close is for the innermost open pair, and none is left open.
// This is true of any marks that fit.
pub spec fn is_nested(marks: [Mark]) -> Bool {
  still_open(marks).is_empty() and closes_innermost(marks)
}

pub spec fn closes_innermost(marks: [Mark]) -> Bool {
  every at, mark in marks {
    if mark is :close(number) { still_open(marks[..at]).last() == number }
  }
}

pub spec fn still_open(marks: [Mark]) -> [Int] {
  last = marks.last() else return []
  before = still_open(marks[..marks.size - 1])
  match last {
    :open(number) => before + [number]
    :close(_) => before[..max(before.size - 1, 0)]
    :single(_) => before
  }
}

spec fn has_both_ends(marks: [Mark]) -> Bool {
  every mark in marks {
    if mark is :open(n) | :close(n) { marks.has(:open(n)) and marks.has(:close(n)) }
  }
}
