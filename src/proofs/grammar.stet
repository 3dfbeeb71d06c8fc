// Lemmas for the claims about reading and writing the notation.

part of grammar

pub spec fn number_of(mark: Mark) -> Int {
  match mark {
    :open(number) | :close(number) | :single(number) => number
  }
}

pub spec fn is_writable(symbol: Symbol) -> Bool {
  match symbol {
    :byte(_) => true
    :mark(mark) => number_of(mark) >= 0
    :stray(_) => false
  }
}

// Whatever the words are, and whichever marks are beside them, they read back as the same words.
pub proof fn words_stay_words(symbols: [Symbol]) {
  require every symbol in symbols { is_writable(symbol) }
  decreases symbols.size
  claim meaning(spelled(symbols)) == symbols

  if symbols.size > 0 {
    words_stay_words(symbols[1..])
    prove spelled(symbols) == spelling(symbols[0]) + spelled(symbols[1..])
    symbol_reads_back(symbols[0], spelled(symbols[1..]))
  }
}

proof fn symbol_reads_back(symbol: Symbol, rest: [u8]) {
  require is_writable(symbol)
  claim meaning(spelling(symbol) + rest) == [symbol] + meaning(rest)

  text = spelling(symbol) + rest
  if symbol is :mark(mark) {
    number = number_of(mark)
    number_reads_back(number, 0)
    number_reads_back_at(text, if mark is :close(_) { 2 } else { 1 }, number)
    prove leading_mark(text) is some(found)
      and found.mark == mark
      and found.size == spelling(symbol).size
  }
}

spec fn doubled(bytes: [u8], brace: u8) -> [u8] {
  bytes.flat_map(byte => if byte == brace { [byte, byte] } else { [byte] })
}

proof fn replacing_doubles(bytes: [u8], brace: u8) {
  decreases bytes.size
  claim bytes.replace([brace], [brace, brace]) == doubled(bytes, brace)

  if bytes.find_bytes([brace]) is some(at) {
    replacing_doubles(bytes[at + 1..], brace)
    prove doubled(bytes[..at], brace) == bytes[..at]
  }
}

pub proof fn replacing_doubles_braces(bytes: [u8]) {
  claim bytes.replace(['{'], ['{', '{']).replace(['}'], ['}', '}']) == spelled(as_words(bytes))

  // Each `replace` doubles one kind of brace.
  replacing_doubles(bytes, '{')
  replacing_doubles(doubled(bytes, '{'), '}')
  doubling_spells(bytes)
}

proof fn doubling_spells(bytes: [u8]) {
  decreases bytes.size
  claim doubled(doubled(bytes, '{'), '}') == spelled(as_words(bytes))

  if bytes.last() is some(last) {
    before = bytes[..bytes.size - 1]
    doubling_spells(before)
    prove as_words(bytes) == as_words(before) + [Symbol.byte(last)]
  }
}

pub proof fn plain_bytes_are_words(text: [u8], end: Int) {
  require 0 <= end <= text.size
  require every i in 0..end { text[i] != '{' and text[i] != '}' }
  decreases end
  claim meaning(text) == as_words(text[..end]) + meaning(text[end..])

  if end > 0 { plain_bytes_are_words(text[1..], end - 1) }
}
