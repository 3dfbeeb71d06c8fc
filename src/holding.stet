// Whether a stretch of a segment's text holds something for a reader to see.

import ./grammar { Symbol, marks_among, symbols_in }
import ./notation { Piece }

// There's a single placeholder, or a character that isn't whitespace. A pair's marks don't count.
pub spec fn holds_something(symbols: [Symbol]) -> Bool {
  marks_among(symbols).any(mark => mark is :single(_))
    or utf8_chars(bytes_among(symbols)).any(char => not is_blank_char(char))
}

pub spec fn bytes_among(symbols: [Symbol]) -> [u8] {
  symbols.filter_map(symbol => if symbol is :byte(byte) { byte } else { none })
}

pub fn has_something(pieces: [Piece]) -> Bool {
  claim result == holds_something(symbols_in(pieces))

  pieces.any(piece => is_something(piece))
}

fn is_something(piece: Piece) -> Bool {
  match piece {
    :words(words) => not words.is_blank()
    :mark(mark) => mark is :single(_)
  }
}
