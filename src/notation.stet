// How a segment is written as text. `{1}` and `{/1}` are the two ends of a pair, `{2/}` is a single
// placeholder, and a brace that belongs to the words is doubled.

import json { Json }
import scan
import ./grammar { Symbol, as_words, has_stray, leading_mark, meaning, symbols_in }

// What a number in a segment stands for. Only an optional pair may be left out of a rewrite, and
// only if the rewrite has no more braces among its words than the segment does.
pub type Placeholder = pair | optional_pair | single

pub Placeholder is Json

// One occurrence of a placeholder's number in a segment.
pub type Mark = open(Int) | close(Int) | single(Int)

pub type Piece = words(Text) | mark(Mark)

// A brace that's neither doubled nor part of a mark. The offset counts bytes.
pub data StrayBrace { offset: Int }

const braces = ascii_set(`{}`)
const digits = ascii_set("0123456789")

pub Mark is Shown {
  fn text(self) -> Text {
    match self {
      :open(number) => "\{{number}}"
      :close(number) => "\{/{number}}"
      :single(number) => "\{{number}/}"
    }
  }
}

pub fn write(pieces: [Piece]) -> Text {
  claim result.bytes == grammar.spelled(symbols_in(pieces))

  var text = ""
  for at, piece in pieces {
    invariant text.bytes == grammar.spelled(symbols_in(pieces[..at]))

    match piece {
      :words(words) => text.add(escaped(words))
      :mark(mark) => text.add("{mark}")
    }
  }

  text
}

fn escaped(words: Str) -> Text {
  claim result.bytes == grammar.spelled(as_words(words.bytes))

  proof grammar.replacing_doubles_braces(words.bytes)
  words.replace(`{`, `{{`).replace(`}`, `}}`)
}

// Splits a text into marks and the words between them, which are never empty.
//
// A stray brace is refused, and not taken as a word, because it's most likely what's left of a
// damaged mark such as `{ 1}`, which would otherwise be printed in the document.
pub fn read(text: Str) -> List<Piece> fails StrayBrace {
  claim if succeeds { symbols_in(result) == meaning(text.bytes) }
  claim fails == has_stray(meaning(text.bytes))
  claim if fails stray {
    meaning(text.bytes).last() == Symbol.stray(text.size - stray.offset)
  }

  var input = scan.new(text), pieces = List<Piece>()
  loop {
    invariant symbols_in(pieces) + meaning(input.rest.bytes) == meaning(text.bytes)
    invariant not has_stray(symbols_in(pieces))
    decreases input.remaining()

    words = read_words(edit input)
    if not words.is_empty() { pieces.push(:words(words)) }
    if input.is_at_end() { return pieces }

    offset = input.offset()
    mark = read_mark(edit input) else fail StrayBrace { offset }
    pieces.push(:mark(mark))
  }
}

// Reads up to the next brace that isn't doubled.
fn read_words(edit input: scan.Scanner) -> Text {
  claim input.remaining() <= (old input).remaining()
  claim input.text == old input.text
  claim as_words(result.bytes) + meaning(input.rest.bytes) == meaning((old input).rest.bytes)
  claim if input.rest.bytes.first() is some(first) {
    first is '{' | '}' and input.rest.bytes.get(1) != first
  }

  var words = ""
  loop {
    invariant input.text == old input.text
    invariant as_words(words.bytes) + meaning(input.rest.bytes) == meaning((old input).rest.bytes)
    decreases input.remaining()

    proof grammar.plain_bytes_are_words(input.rest.bytes, input.rest.bytes.find_in_or_end(braces))
    words.add(input.eat_until_one_of(braces))
    if input.eat(`{{`) {
      words.push('{')
    } else if input.eat(`}}`) {
      words.push('}')
    } else {
      return words
    }
  }
}

fn read_mark(edit input: scan.Scanner) -> Mark? {
  claim if result is not none { input.remaining() < (old input).remaining() }
  claim input.text == old input.text
  claim match leading_mark((old input).rest.bytes) {
    some(found) => result == found.mark and input.rest.bytes == (old input).rest.bytes[found.size..]
    none => result is none
  }

  if not input.eat(`{`) { return none }
  is_close = input.eat("/")
  number = try input.eat_while(digits).bytes.parse_digits(10)
  if input.eat(`}`) {
    return if is_close { :close(number) } else { :open(number) }
  }

  if not is_close and input.eat(`/}`) { :single(number) } else { none }
}
