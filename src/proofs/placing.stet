// Three laws about what a rebuilt document should be, each followed by its lemmas: `numbers_agree`,
// `only_changes_matter` and `tokens_fix_the_tree`.

part of placing

// Each number is put back as the markup that it was sent out for: filling in a segment's own text
// gives its passage again.
pub proof fn numbers_agree<Tag: Owned + Copy>(
  passage: [Part<Tag>],
  pieces: [Piece],
  outcomes: [Outcome],
  id: Int,
) {
  spec sent = numbering.content(of_parts(passage))

  require sent.placeholders.size <= Size.max_items()
  require grammar.symbols_in(pieces) == grammar.meaning(sent.text)

  claim identical(
    bytewise(filled(pieces, markup_of(passage, outcomes, id))),
    bytewise(expected_parts(passage, outcomes, id)),
  )

  markup = markup_of(passage, outcomes, id)
  numbering.reads_as_its_passage(of_parts(passage))
  filling_goes_by_symbols(pieces, markup)
  markup_is_counted(passage, outcomes, id)
  parts_are_put_back(passage, outcomes, id, markup, 0)
}

// The same tokens, whichever way their text was split among nodes.
pub spec fn bytewise<Tag: Owned + Copy>(all: [Token<Tag>]) -> [Token<Tag>] {
  all.flat_map(token => {
    if token is :text(bytes) { bytes.map(byte => Token<Tag>.text([byte])) } else { [token] }
  })
}

spec fn filled_symbols<Tag: Owned + Copy>(
  symbols: [Symbol],
  markup: [List<Token<Tag>>],
) -> [Token<Tag>] {
  symbols.flat_map(symbol => match symbol {
    :byte(byte) => [Token<Tag>.text([byte])]
    :mark(:open(number) | :single(number)) => bytewise(markup.get(number - 1) else [])
    :mark(:close(_)) => [Token<Tag>.end]
    :stray(_) => []
  })
}

proof fn words_are_put_back<Tag: Owned + Copy>(words: [u8], markup: [List<Token<Tag>>]) {
  decreases words.size
  claim identical(
    filled_symbols(grammar.as_words(words), markup),
    words.map(byte => Token<Tag>.text([byte])),
  )

  if words.last() is some(last) {
    earlier = words[..words.size - 1]
    words_are_put_back(earlier, markup)
  }
}

proof fn filling_goes_by_symbols<Tag: Owned + Copy>(pieces: [Piece], markup: [List<Token<Tag>>]) {
  decreases pieces.size
  claim identical(
    bytewise(filled(pieces, markup)),
    filled_symbols(grammar.symbols_in(pieces), markup),
  )

  if pieces.last() is some(last) {
    earlier = pieces[..pieces.size - 1]
    filling_goes_by_symbols(earlier, markup)
    if last is :words(words) { words_are_put_back(words.bytes, markup) }
  }
}

proof fn markup_is_counted<Tag: Owned + Copy>(parts: [Part<Tag>], outcomes: [Outcome], id: Int) {
  claim markup_of(parts, outcomes, id).size == placeholders_of(of_parts(parts)).size

  if parts.last() is some(last) {
    earlier = parts[..parts.size - 1]
    markup_is_counted(earlier, outcomes, id)
    if last is :span(span) {
      markup_is_counted(span.parts, outcomes, id + contents_within(of_parts(earlier)).size)
    }
  }
}

// The parts' own markup is in `markup`, after the first `before` items.
proof fn parts_are_put_back<Tag: Owned + Copy>(
  parts: [Part<Tag>],
  outcomes: [Outcome],
  id: Int,
  markup: [List<Token<Tag>>],
  before: Int,
) {
  spec own = markup_of(parts, outcomes, id)

  require 0 <= before, before + own.size <= markup.size <= Size.max_items()
  require identical(markup[before..before + own.size], own)

  claim identical(
    filled_symbols(symbols_of(of_parts(parts), before), markup),
    bytewise(expected_parts(parts, outcomes, id)),
  )

  if parts.last() is some(last) {
    earlier = parts[..parts.size - 1]
    last_id = id + contents_within(of_parts(earlier)).size
    ahead = before + markup_of(earlier, outcomes, id).size
    markup_is_counted(earlier, outcomes, id)
    parts_are_put_back(earlier, outcomes, id, markup, before)
    prove of_parts(parts) == of_parts(earlier) + [of_part(last)]
    symbols = numbering.symbols_for(of_part(last), ahead)
    prove symbols_of(of_parts(parts), before) == symbols_of(of_parts(earlier), before) + symbols
    if last is :text(text) { words_are_put_back(text.bytes, markup) }
    if last is not :text(_) { prove identical(markup[ahead], own[ahead - before]) }
    if last is :span(span) {
      parts_are_put_back(span.parts, outcomes, last_id, markup, ahead + 1)
    }

    prove identical(
      filled_symbols(symbols, markup),
      bytewise(expected(last, outcomes, last_id)),
    ) by {
      cases last
    }
  }
}

// Why a passage stays as it was makes no difference to the tree.
pub proof fn only_changes_matter<Tag: Owned + Copy>(
  part: Part<Tag>,
  a: [Outcome],
  b: [Outcome],
  id: Int,
) {
  require change_alike(a, b)
  claim identical(expected(part, a, id), expected(part, b, id))

  match part {
    :text(_) | :sealed(_) => {}
    :span(span) => parts_change_alike(span.parts, a, b, id)
    :container(container) => runs_change_alike(container.runs, a, b, id)
  }
}

pub spec fn change_alike(a: [Outcome], b: [Outcome]) -> Bool {
  a.size == b.size and every id in 0..a.size {
    if a[id] is :changed(_) or b[id] is :changed(_) { a[id] == b[id] }
  }
}

proof fn parts_change_alike<Tag: Owned + Copy>(
  parts: [Part<Tag>],
  a: [Outcome],
  b: [Outcome],
  id: Int,
) {
  require change_alike(a, b)
  claim identical(expected_parts(parts, a, id), expected_parts(parts, b, id))
  claim identical(markup_of(parts, a, id), markup_of(parts, b, id))

  if parts.last() is some(last) {
    earlier = parts[..parts.size - 1]
    last_id = id + contents_within(of_parts(earlier)).size
    parts_change_alike(earlier, a, b, id)
    only_changes_matter(last, a, b, last_id)
    if last is :span(span) { parts_change_alike(span.parts, a, b, last_id) }
  }
}

proof fn runs_change_alike<Tag: Owned + Copy>(
  runs: [Run<Tag>],
  a: [Outcome],
  b: [Outcome],
  id: Int,
) {
  require change_alike(a, b)
  claim identical(expected_runs(runs, a, id), expected_runs(runs, b, id))

  if runs.last() is some(last) {
    earlier = runs[..runs.size - 1]
    last_id = id + contents_of_runs(earlier).size
    runs_change_alike(earlier, a, b, id)
    parts_change_alike(last.parts, a, b, last_id + Int(last.is_passage))
  }
}

// No two trees have the same tokens, whatever comes after them.
pub proof fn tokens_fix_the_tree<Tag: Owned + Copy>(
  a: Node<Tag>,
  b: Node<Tag>,
  after_a: [Token<Tag>],
  after_b: [Token<Tag>],
) {
  require identical(tokens(a) + after_a, tokens(b) + after_b)
  claim identical(a, b) and identical(after_a, after_b)

  prove identical((tokens(a) + after_a)[0], tokens(a)[0])

  if a is :element(first) and b is :element(second) {
    tokens_fix_the_children(first.children, second.children, after_a, after_b)
  }
}

proof fn tokens_fix_the_children<Tag: Owned + Copy>(
  a: [Node<Tag>],
  b: [Node<Tag>],
  after_a: [Token<Tag>],
  after_b: [Token<Tag>],
) {
  spec all_a = tokens_of(a) + [Token<Tag>.end] + after_a
  spec all_b = tokens_of(b) + [Token<Tag>.end] + after_b

  require identical(all_a, all_b)

  claim identical(a, b) and identical(after_a, after_b)

  if a.size > 0 {
    prove identical(tokens_of(a), tokens(a[0]) + tokens_of(a[1..]))
  }

  if b.size > 0 {
    prove identical(tokens_of(b), tokens(b[0]) + tokens_of(b[1..]))
  }

  if a.size > 0 and b.size > 0 {
    rest_a = tokens_of(a[1..]) + [Token<Tag>.end] + after_a
    rest_b = tokens_of(b[1..]) + [Token<Tag>.end] + after_b
    tokens_fix_the_tree(a[0], b[0], rest_a, rest_b)
    tokens_fix_the_children(a[1..], b[1..], after_a, after_b)
  }
}
