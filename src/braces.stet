// Counts the braces among a text's words. New ones may be what's left of a pair's damaged marks.

import ./grammar { Symbol, bytes_among, symbols_in }
import ./holding
import ./notation { Piece }

// The last two are the full-width braces.
pub spec fn is_brace(char: Int) -> Bool { char is 0x7b | 0x7d | 0xff5b | 0xff5d }

pub spec fn braces_in(words: [u8]) -> Int { utf8_chars(words).count(char => is_brace(char)) }

pub spec fn braces_among(symbols: [Symbol]) -> Int { braces_in(bytes_among(symbols)) }

pub fn count(pieces: [Piece]) -> Int {
  claim result == braces_among(symbols_in(pieces))

  holding.joined_words(pieces)
    .char_list()
    .count(char => char is '{' | '}' | '\u{ff5b}' | '\u{ff5d}')
}
