// Whether a stretch of a segment's text holds something for a reader to see.

part proofs/holding

import ./grammar { Symbol, as_words, bytes_among, marks_among, symbols_in }
import ./notation { Mark, Piece }

// Any other character counts as visible, even one that shows nothing.
pub spec fn is_invisible(char: Int) -> Bool {
  is_control = 0 <= char <= 0x1f or 0x7f <= char <= 0x9f
  is_soft_hyphen = char == 0xad
  is_direction_mark = char is 0x61c | 0x200e | 0x200f | 0x202a..=0x202e | 0x2066..=0x2069
  is_blank_char(char) or is_control or is_soft_hyphen or is_direction_mark
}

pub spec fn shows_nothing(text: [u8]) -> Bool {
  every char in utf8_chars(text) { is_invisible(char) }
}

// There's a single placeholder, or a visible character. A pair's marks don't count.
pub spec fn holds_something(symbols: [Symbol]) -> Bool {
  marks_among(symbols).any(mark => mark is :single(_)) or not shows_nothing(bytes_among(symbols))
}

// What's between the two ends of a pair, at any depth. It's empty if there's no such pair.
pub spec fn inside(number: Int, symbols: [Symbol]) -> [Symbol] {
  if not (1 <= number <= Int.max_value()) { return [] }
  start = symbols.find(:mark(:open(number))) else return []
  end = symbols.find(:mark(:close(number))) else return []
  if start < end { symbols[start + 1..end] } else { [] }
}

pub fn joined_words(pieces: [Piece]) -> Text {
  claim result.bytes == bytes_among(symbols_in(pieces))

  var joined = ""
  for piece in pieces {
    if piece is :words(words) {
      proof words_are_their_bytes(words.bytes)
      joined.add(words)
    }
  }

  joined
}

pub fn pieces_hold_something(pieces: [Piece]) -> Bool {
  claim result == holds_something(symbols_in(pieces))

  proof holding_goes_by_pieces(pieces)
  pieces.any(piece => is_single_or_visible(piece))
}

// Says of each of the numbers from 1 to `count` whether it's a pair that holds something. This
// takes one pass, however deeply the pairs nest.
pub fn filled_pairs(pieces: [Piece], count: Size) -> List<Bool> {
  claim result.size == count
  claim every i, is_filled in result {
    is_filled == holds_something(inside(i + 1, symbols_in(pieces)))
  }

  // A pair holds something if more has been seen at its end than at its start.
  var seen = 0, seen_at = Map<Mark, Int>()
  for at, piece in pieces {
    invariant seen == pieces[..at].count(done => is_single_or_visible(done))
    invariant every mark: Mark {
      if mark is not :single(_) { seen_at.get(mark) == seen_before(mark, pieces[..at]) }
    }

    if is_single_or_visible(piece) {
      seen += 1
    } else if piece is :mark(mark) {
      _ = seen_at.get_or_insert(mark, seen)
    }
  }

  prove every number in 1..=count {
    holds_something(inside(number, symbols_in(pieces)))
      == (seen_at.get(:open(number)) is some(start)
        and seen_at.get(:close(number)) is some(end)
        and start < end)
  } by {
    holding_goes_by_counts(number, pieces)
  }

  List.filled_by(count, i => {
    seen_at.get(:open(i + 1)) is some(start)
      and seen_at.get(:close(i + 1)) is some(end)
      and start < end
  })
}

fn is_single_or_visible(piece: Piece) -> Bool {
  match piece {
    :words(words) => has_visible_char(words)
    :mark(mark) => mark is :single(_)
  }
}

pub fn has_visible_char(text: Str) -> Bool {
  claim result == not shows_nothing(text)

  for char in text.chars {
    // All that's been passed over is invisible.
    invariant shows_nothing(_rest) == shows_nothing(text)

    if is_visible(char) { return true }
  }

  false
}

fn is_visible(char: Char) -> Bool {
  claim result == not is_invisible(Int(char))

  match Int(char) {
    0..=0x1f | 0x7f..=0x9f | 0xad => false  // The controls and the soft hyphen.
    0x61c | 0x200e | 0x200f | 0x202a..=0x202e | 0x2066..=0x2069 => false  // The direction marks.
    0x200b..=0x200d | 0x2060 | 0xfeff => false  // The whitespace that has no width.
    else => not char.is_space()
  }
}
