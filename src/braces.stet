// Counts the braces among a text's words. New ones may be what's left of a pair's damaged marks.

import ./grammar { Symbol }
import ./holding { bytes_among }

// The last two are the full-width braces.
pub spec fn is_brace(char: Int) -> Bool { char is 0x7b | 0x7d | 0xff5b | 0xff5d }

pub spec fn braces_among(symbols: [Symbol]) -> Int {
  utf8_chars(bytes_among(symbols)).count(char => is_brace(char))
}
