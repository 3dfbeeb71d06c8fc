// Lemmas on why a rewrite that breaks no rule for one segment breaks none for any that reads the
// same.
//
// The texts of two such segments are equal once all their spacing is taken out. That leaves the
// marks and the braces as they were, and a pair holds something afterward exactly if it did before.

import ../acceptance
import ../braces { braces_among, braces_in }
import ../carrying { Carryover }
import ../entitlement
import ../grammar { Symbol, bytes_among, is_writable, marks_among, meaning, spelled, spelling }
import ../holding { holds_something, inside, shows_nothing }
import ../likeness
import ../numbering
import ../segments { Rewrite, Segment }
import ../spacing { is_spacing, squeezed }
import ../views { View }

// It's what the package would write for its meaning, as the text of any extracted segment is.
pub spec fn is_written(text: [u8]) -> Bool {
  text == spelled(meaning(text)) and every symbol in meaning(text) { is_writable(symbol) }
}

pub proof fn all_suit(
  lists: Carryover,
  earlier: [Segment],
  returned: [Rewrite],
  edited: [Segment],
) {
  require entitlement.is_right(lists, earlier, returned, edited)
  require every content in numbering.contents(earlier) { is_written(content.text) }
  require every content in numbering.contents(edited) { is_written(content.text) }
  claim every rewrite in lists.carried {
    edited.get(rewrite.id) is some(segment)
      and rewrite.source == segment.text
      and acceptance.suits(rewrite.text, segment)
  } by {
    j = rewrite.id
    prove every i in 0..earlier.size {
      if entitlement.is_carried_from(i, rewrite.text, earlier, returned, edited, j)
          and rewrite.text != edited[j].text {
        acceptance.breaks_no_rule(rewrite.text, edited[j].text, edited[j].placeholders)
      }
    } by {
      rules_ignore_rewrapping(rewrite.text, earlier[i], edited[j])
    }
  }
}

proof fn rules_ignore_rewrapping(text: Str, made_for: Segment, other: Segment) {
  require is_written(made_for.text.bytes), is_written(other.text.bytes)
  require likeness.read_same(made_for, other)
  require acceptance.breaks_no_rule(text, made_for.text, made_for.placeholders)
  claim acceptance.breaks_no_rule(text, other.text, other.placeholders)

  first = meaning(made_for.text.bytes)
  second = meaning(other.text.bytes)
  squeezing_only_changes_spacing(made_for.text.bytes)
  squeezing_only_changes_spacing(other.text.bytes)
  unspaced_reads_back(first)

  // Without their spacing, the two texts are equal, so they mean the same.
  prove unspaced_symbols(first) == unspaced_symbols(second) by { unspaced_reads_back(second) }
  prove every number in 1..=other.placeholders.size {
    holds_something(inside(number, first)) == holds_something(inside(number, second))
  } by {
    pair_holds_as_much(number, first)
    pair_holds_as_much(number, second)
  }

  has_as_many_braces(first)
  has_as_many_braces(second)
}

pub proof fn all_are_written(view: View) {
  claim every content in numbering.contents_in(view) { is_written(content.text) }

  match view {
    :words(_) => {}
    :pair(pair) => all_are_written_within(pair.views)
    :single(stretches) => {
      prove every stretch in stretches {
        every content in numbering.contents_of(stretch) { is_written(content.text) }
      } by {
        passage_is_written(stretch.views)
      }
    }
  }
}

proof fn all_are_written_within(siblings: [View]) {
  claim every content in numbering.contents_within(siblings) { is_written(content.text) }

  prove every view in siblings {
    every content in numbering.contents_in(view) { is_written(content.text) }
  } by {
    all_are_written(view)
  }
}

proof fn passage_is_written(passage: [View]) {
  claim is_written(numbering.content(passage).text)

  numbering.reads_as_its_passage(passage)
  numbering.all_are_writable(passage, 0)
}

spec fn unspaced(text: [u8]) -> [u8] { text.filter(byte => not is_spacing(byte)) }

spec fn unspaced_symbols(symbols: [Symbol]) -> [Symbol] {
  symbols.filter(symbol => not (symbol is :byte(byte) and is_spacing(byte)))
}

proof fn squeezing_only_changes_spacing(text: [u8]) {
  decreases text.size
  claim squeezed(text).filter(byte => not is_spacing(byte)) == unspaced(text)

  if text.last() is some(last) { squeezing_only_changes_spacing(text[..text.size - 1]) }
}

proof fn unspaced_reads_back(symbols: [Symbol]) {
  require every symbol in symbols { is_writable(symbol) }
  claim meaning(unspaced(spelled(symbols))) == unspaced_symbols(symbols)

  unspacing_goes_by_symbols(symbols)
  grammar.words_stay_words(unspaced_symbols(symbols))
}

proof fn unspacing_goes_by_symbols(symbols: [Symbol]) {
  require every symbol in symbols { is_writable(symbol) }
  decreases symbols.size
  claim unspaced(spelled(symbols)) == spelled(unspaced_symbols(symbols))

  if symbols.last() is some(last) {
    earlier = symbols[..symbols.size - 1]
    unspacing_goes_by_symbols(earlier)
    prove symbols == earlier + [last]
    if last is :mark(_) { mark_is_ascii(last) }
    prove unspaced(spelling(last)) == spelled(unspaced_symbols([last]))
  }
}

proof fn mark_is_ascii(symbol: Symbol) {
  require symbol is :mark(_)
  claim spelling(symbol).size > 0
  claim every byte in spelling(symbol) { ' ' < byte < 128 }
}

proof fn pair_holds_as_much(number: Int, symbols: [Symbol]) {
  require is_utf8(spelled(symbols)), 1 <= number <= Int.max_value()
  require every symbol in symbols { is_writable(symbol) }
  claim holds_something(inside(number, symbols))
    == holds_something(inside(number, unspaced_symbols(symbols)))

  within = inside(number, symbols)
  inside_is_unspaced(number, symbols)
  inside_is_utf8(number, symbols)
  words_are_utf8([], within)
  spacing_is_invisible_and_no_brace(bytes_among(within))
  unspacing_keeps_the_rest(within)
}

proof fn has_as_many_braces(symbols: [Symbol]) {
  require is_utf8(spelled(symbols))
  claim braces_among(symbols) == braces_among(unspaced_symbols(symbols))

  words_are_utf8([], symbols)
  spacing_is_invisible_and_no_brace(bytes_among(symbols))
  unspacing_keeps_the_rest(symbols)
}

proof fn unspacing_keeps_the_rest(symbols: [Symbol]) {
  claim marks_among(unspaced_symbols(symbols)) == marks_among(symbols)
  claim bytes_among(unspaced_symbols(symbols)) == unspaced(bytes_among(symbols))
}

proof fn mark_is_found(wanted: Symbol, symbols: [Symbol]) {
  require wanted is :mark(_)
  claim match symbols.find(wanted) {
    some(at) => unspaced_symbols(symbols).find(wanted) == unspaced_symbols(symbols[..at]).size
    none => not unspaced_symbols(symbols).has(wanted)
  }

  if symbols.find(wanted) is some(at) {
    prove unspaced_symbols(symbols)
      == unspaced_symbols(symbols[..at]) + [wanted] + unspaced_symbols(symbols[at + 1..])
  }
}

proof fn inside_is_unspaced(number: Int, symbols: [Symbol]) {
  require 1 <= number <= Int.max_value()
  claim inside(number, unspaced_symbols(symbols)) == unspaced_symbols(inside(number, symbols))

  open = Symbol.mark(:open(number))
  close = Symbol.mark(:close(number))
  mark_is_found(open, symbols)
  mark_is_found(close, symbols)
}

// No character is split by a mark, or by anything else that's ASCII.
proof fn cut_at_ascii(before: [u8], ascii: [u8], after: [u8]) {
  require is_utf8(before + ascii + after), ascii.size > 0, every byte in ascii { byte < 128 }
  claim is_utf8(before) and is_utf8(after)

  all = before + ascii + after
  utf8_chars_around(all, before.size, _ => false)
  utf8_chars_around(all, before.size + ascii.size - 1, _ => false)
}

proof fn cut_at_mark(symbols: [Symbol], at: Int) {
  require is_utf8(spelled(symbols)), 0 <= at < symbols.size, symbols[at] is :mark(_)
  claim is_utf8(spelled(symbols[..at])) and is_utf8(spelled(symbols[at + 1..]))

  prove spelled(symbols)
    == spelled(symbols[..at]) + spelling(symbols[at]) + spelled(symbols[at + 1..])

  cut_at_ascii(spelled(symbols[..at]), spelling(symbols[at]), spelled(symbols[at + 1..]))
}

proof fn inside_is_utf8(number: Int, symbols: [Symbol]) {
  require is_utf8(spelled(symbols)), 1 <= number <= Int.max_value()
  claim is_utf8(spelled(inside(number, symbols)))

  if symbols.find(:mark(:open(number))) is some(start)
      and symbols.find(:mark(:close(number))) is some(end)
      and start < end {
    // Cut at the pair's end, and then at its start.
    cut_at_mark(symbols, end)
    cut_at_mark(symbols[..end], start)
  }
}

proof fn words_are_utf8(done: [u8], symbols: [Symbol]) {
  require is_utf8(done + spelled(symbols))
  decreases symbols.size
  claim is_utf8(done + bytes_among(symbols))

  first = symbols.first() else return
  rest = symbols[1..]
  own = bytes_among([first])
  prove spelled(symbols) == spelling(first) + spelled(rest)
  prove bytes_among(symbols) == own + bytes_among(rest)
  if spelling(first) == own {
    words_are_utf8(done + own, rest)
  } else {
    cut_at_ascii(done, spelling(first), spelled(rest))
    words_are_utf8([], rest)
    utf8_join(own, bytes_among(rest))
  }
}

proof fn spacing_is_invisible_and_no_brace(text: [u8]) {
  require is_utf8(text)
  decreases text.size
  claim shows_nothing(unspaced(text)) == shows_nothing(text)
  claim braces_in(unspaced(text)) == braces_in(text)

  at = text.find_where(byte => is_spacing(byte)) else {
    prove unspaced(text) == text
    return
  }

  before = text[..at]
  after = text[at + 1..]
  prove text == before + [text[at]] + after
  spacing_is_invisible_and_no_brace(after)
  prove unspaced(before) == before
  prove unspaced(text) == before + unspaced(after)
  prove utf8_chars([text[at]] + after) == [Int(text[at])] + utf8_chars(after)
}
