// Terms and lemmas for the claims about what a text holds.

part of holding

proof fn words_are_their_bytes(bytes: [u8]) {
  decreases bytes.size
  claim bytes_among(as_words(bytes)) == bytes
  claim marks_among(as_words(bytes)) == []

  if bytes.last() is some(last) {
    earlier = bytes[..bytes.size - 1]
    words_are_their_bytes(earlier)
  }
}

proof fn invisible_text_has_no_braces(text: [u8]) {
  require is_utf8(text), shows_nothing(text)
  decreases text.size
  claim every i in 0..text.size { text[i] != '{' and text[i] != '}' }

  if text.size > 0 {
    rest = text[utf8_width(text[0])..]
    invisible_text_has_no_braces(rest)
  }
}

pub proof fn invisible_text_holds_nothing(text: Str) {
  spec symbols = grammar.meaning(text.bytes)

  require shows_nothing(text)

  claim not grammar.has_stray(symbols) and not holds_something(symbols)
  claim bytes_among(symbols) == text.bytes

  invisible_text_has_no_braces(text.bytes)
  grammar.plain_bytes_are_words(text.bytes, text.size)
  words_are_their_bytes(text.bytes)
}

// No character is split between two pieces, so each can be judged by itself.
proof fn holding_goes_by_pieces(pieces: [Piece]) {
  decreases pieces.size
  claim is_utf8(bytes_among(symbols_in(pieces)))
  claim holds_something(symbols_in(pieces)) == pieces.any(piece => is_single_or_visible(piece))

  if pieces.last() is some(last) {
    earlier = pieces[..pieces.size - 1]
    before = symbols_in(earlier)
    own = symbols_in([last])
    holding_goes_by_pieces(earlier)
    piece_holds(last)
    holding_joins(before, own)
  }
}

proof fn piece_holds(piece: Piece) {
  claim is_utf8(bytes_among(symbols_in([piece])))
  claim holds_something(symbols_in([piece])) == is_single_or_visible(piece)

  if piece is :words(words) { words_are_their_bytes(words.bytes) }
}

proof fn holding_joins(first: [Symbol], second: [Symbol]) {
  require is_utf8(bytes_among(first)), is_utf8(bytes_among(second))
  claim is_utf8(bytes_among(first + second))
  claim holds_something(first + second) == (holds_something(first) or holds_something(second))

  utf8_join(bytes_among(first), bytes_among(second))
}

// How many pieces that are single or visible come before a mark, where it's first used.
spec fn seen_before(mark: Mark, pieces: [Piece]) -> Int? {
  at = try pieces.find(:mark(mark))
  pieces[..at].count(piece => is_single_or_visible(piece))
}

proof fn mark_is_found(mark: Mark, pieces: [Piece]) {
  claim match pieces.find(:mark(mark)) {
    some(at) => symbols_in(pieces).find(Symbol.mark(mark)) == symbols_in(pieces[..at]).size
    none => not symbols_in(pieces).has(Symbol.mark(mark))
  }

  if pieces.find(:mark(mark)) is some(at) {
    prove symbols_in(pieces)
      == symbols_in(pieces[..at]) + [Symbol.mark(mark)] + symbols_in(pieces[at + 1..])
  }
}

proof fn holding_goes_by_counts(number: Int, pieces: [Piece]) {
  require 1 <= number <= Int.max_value()
  claim holds_something(inside(number, symbols_in(pieces)))
    == (seen_before(:open(number), pieces) is some(start)
      and seen_before(:close(number), pieces) is some(end)
      and start < end)

  symbols = symbols_in(pieces)
  mark_is_found(:open(number), pieces)
  mark_is_found(:close(number), pieces)
  if pieces.find(:mark(:open(number))) is some(start)
      and pieces.find(:mark(:close(number))) is some(end) {
    if start < end {
      between = pieces[start + 1..end]
      prove inside(number, symbols) == symbols_in(between)
      holding_goes_by_pieces(between)
      prove pieces[..end].count(piece => is_single_or_visible(piece))
        == pieces[..start].count(piece => is_single_or_visible(piece))
          + between.count(piece => is_single_or_visible(piece))
    }
  }
}
