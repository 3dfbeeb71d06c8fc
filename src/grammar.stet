// What a segment's text means, a byte at a time. This is only for claims, and shares no code with
// the reader and the writer in notation.stet.

part proofs/grammar

import ./notation { Mark, Piece }

// A stray brace ends the text's meaning, and says how many bytes were left.
pub spec type Symbol = byte(u8) | mark(Mark) | stray(Int)

pub spec fn meaning(text: [u8]) -> [Symbol] {
  decreases text.size

  first = text.first() else return []
  if first != '{' and first != '}' { return [Symbol.byte(first)] + meaning(text[1..]) }
  if text.get(1) == first { return [Symbol.byte(first)] + meaning(text[2..]) }
  found = leading_mark(text) else return [:stray(text.size)]
  [Symbol.mark(found.mark)] + meaning(text[found.size..])
}

pub spec data Found { mark: Mark, size: Int }

// The `{1}`, `{/1}` or `{1/}` that a text starts with.
pub spec fn leading_mark(text: [u8]) -> Found? {
  claim if result is some(found) { 0 < found.size <= text.size }

  if text.first() != '{' { return none }
  is_close = text.get(1) == '/'
  start = if is_close { 2 } else { 1 }
  end = text.skip(start, ascii_set("0123456789"))
  number = try text[start..end].parse_digits(10)
  if text.get(end) == '}' {
    Found { mark: if is_close { :close(number) } else { :open(number) }, size: end + 1 }
  } else if not is_close and text.get(end) == '/' and text.get(end + 1) == '}' {
    Found { mark: :single(number), size: end + 2 }
  } else {
    none
  }
}

pub spec fn as_words(bytes: [u8]) -> [Symbol] { bytes.map(byte => Symbol.byte(byte)) }

pub spec fn symbols_in(pieces: [Piece]) -> [Symbol] {
  pieces.flat_map(piece => match piece {
    :words(words) => as_words(words.bytes)
    :mark(mark) => [Symbol.mark(mark)]
  })
}

pub spec fn marks_among(symbols: [Symbol]) -> [Mark] {
  symbols.filter_map(symbol => if symbol is :mark(mark) { mark } else { none })
}

pub spec fn bytes_among(symbols: [Symbol]) -> [u8] {
  symbols.filter_map(symbol => if symbol is :byte(byte) { byte } else { none })
}

pub spec fn has_stray(symbols: [Symbol]) -> Bool { symbols.any(symbol => symbol is :stray(_)) }

pub spec fn spelled(symbols: [Symbol]) -> [u8] { symbols.flat_map(symbol => spelling(symbol)) }

pub spec fn spelling(symbol: Symbol) -> [u8] {
  match symbol {
    :byte(byte) => if byte is '{' | '}' { [byte, byte] } else { [byte] }
    :mark(:open(number)) => ['{'] + signed_decimal(number) + ['}']
    :mark(:close(number)) => ['{', '/'] + signed_decimal(number) + ['}']
    :mark(:single(number)) => ['{'] + signed_decimal(number) + ['/', '}']
    :stray(_) => []
  }
}
