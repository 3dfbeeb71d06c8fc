// Tries the package's rules on random documents, and compares it with a plain model.

import passages { Anchor, Element, Mark, Node, Placeholder, Problem, Rewrite, Role, Segment }
import random { Rng }

// Each element has its own serial number, so a mix-up between two of a kind is noticed.
data Tag { role: Role, serial: Int }

fn role_of(tag: Tag) -> Role { tag.role }

fn is_protected(tag: Tag) -> Bool { tag.role is :protected_inline | :protected_block }

const wordings: List<Text> = [
  "",
  " ",
  "\n",
  "\u{a0}\u{200b}",
  "\u{200f}",
  "\u{0} \u{ad}",
  "a",
  "b c",
  "é",
  "long enough\r\n\tto be cut ",
  `{`,
  `}`,
  "\u{ff5b}",
  "\u{ff5d}",
  "1",
  "/",
  `{1/}`,
  `{/2}`,
]

fn is_whitespace(text: Str) -> Bool {
  text.char_list().all(c => c is ' ' | '\t' | '\r' | '\n' | '\u{a0}' | '\u{200b}')
}

fn is_invisible(text: Str) -> Bool {
  text.char_list().all(c => is_whitespace("{c}") or c is '\u{0}' | '\u{ad}' | '\u{200f}')
}

fn brace_count(text: Str) -> Int {
  text.char_list().count(c => c is '{' | '}' | '\u{ff5b}' | '\u{ff5d}')
}

fn random_words(edit rng: Rng) -> Text { wordings[rng.below(wordings.size)] }

fn random_document(edit rng: Rng) -> Element<Tag> {
  var serial = 0
  Element { tag: Tag { role: :block, serial }, children: random_nodes(edit rng, edit serial, 4) }
}

fn random_nodes(edit rng: Rng, edit serial: Int, depth: Int) -> List<Node<Tag>> {
  var nodes = List<Node<Tag>>()
  for _ in 0..rng.below(depth + 3) {
    if depth == 0 or rng.below(2) == 0 {
      nodes.push(:text(random_words(edit rng)))
    } else {
      serial += 1
      tag = Tag { role: Role.all[rng.below(Role.all.size)], serial }
      nodes.push(passages.element(tag, random_nodes(edit rng, edit serial, depth - 1)))
    }
  }

  nodes
}

// The model works out the segments, makes up rewrites for them, and says what should come of it.
type Model {
  rng: Rng,
  segments: List<Segment> = [],
  rewrites: List<Rewrite> = [],
  kept: Map<Int, Verdict> = Map(),
}

// Why a segment is kept. A rejection has all of the rewrite's problems, and any may be reported.
type Verdict = not_returned | conflicting | rejected(List<Problem>)

// The elements are those of the original document.
type Token = words(Text) | start(Element<Tag>) | end(Element<Tag>) | whole(Element<Tag>) | damaged

fn is_pair(element: Element<Tag>) -> Bool {
  element.tag.role is :inline | :optional_inline and element.children.size > 0
}

fn tokens_of(nodes: [Node<Tag>]) -> List<Token> {
  var tokens = List<Token>()
  for node in nodes {
    match node {
      :text(text) => tokens.push(:words(text))
      :element(element) if is_pair(element) => {
        tokens.push(:start(element))
        tokens.append(tokens_of(element.children))
        tokens.push(:end(element))
      }
      :element(element) => tokens.push(:whole(element))
    }
  }

  tokens
}

fn placeholders_of(original: [Token]) -> List<Placeholder> {
  original.filter_map(token => match token {
    :start(element) => if element.tag.role == :inline { Placeholder.pair } else { :optional_pair }
    :whole(_) => Placeholder.single
    else => none
  })
}

fn text_inside(element: Element<Tag>) -> Text {
  if is_protected(element.tag) { return "" }
  texts = element.children.map(child => match child {
    :text(text) => copy text
    :element(inner) => if is_pair(inner) { text_inside(inner) } else { " {text_inside(inner)} " }
  })

  texts.join("")
}

fn hint_for(element: Element<Tag>) -> Text {
  text = text_inside(element)
  whole = text.split_in(ascii_set(" \t\r\n")).filter(word => word != "").join(" ")
  if whole.char_count() <= 40 { return whole }
  whole.char_list()[..40].map(c => "{c}").join("") + "…"
}

fn hints_of(original: [Token]) -> List<Text> {
  original.filter_map(token => match token {
    :start(_) => Text("")
    :whole(element) => hint_for(element)
    else => none
  })
}

// An element that isn't in `original` gets a number that isn't either.
fn number_of(element: Element<Tag>, original: [Token]) -> Int {
  var serials = List<Int>()
  for token in original {
    if token is :start(other) | :whole(other) { serials.push(other.tag.serial) }
  }

  (serials.find(element.tag.serial) else serials.size) + 1
}

fn marks_of(tokens: [Token], original: [Token]) -> List<Mark> {
  tokens.filter_map(token => match token {
    :start(element) => Mark.open(number_of(element, original))
    :end(element) => Mark.close(number_of(element, original))
    :whole(element) => Mark.single(number_of(element, original))
    :words(_) | :damaged => none
  })
}

fn written(tokens: [Token], original: [Token]) -> Text {
  var text = ""
  for token in tokens {
    match token {
      :words(words) => for c in words.chars {
        text.add("{c}".repeat(if c is '{' | '}' { 2 } else { 1 }))
      }
      :start(element) => text.add("\{{number_of(element, original)}}")
      :end(element) => text.add("\{/{number_of(element, original)}}")
      :whole(element) => text.add("\{{number_of(element, original)}/}")
      :damaged => text.add(`{ 1}`)
    }
  }

  text
}

fn Model.edited(edit self, original: [Token]) -> List<Token> {
  var tokens = copy original
  for _ in 0..@rng.below(4) {
    if tokens.is_empty() { break }
    at = @rng.below(tokens.size)
    token = copy tokens[at]
    match @rng.below(19) {
      0 => _ = tokens.remove(at)
      1 => tokens.push(token)
      2 => if token is :start(element) { tokens[at] = :whole(element) }
      3 => tokens.push(:whole(Element { tag: Tag { role: :embedded, serial: -1 }, children: [] }))
      4 | 5 => if token is :start(element) {
        tokens.retain(other => other != token and other != :end(element))
      }
      6 | 7 => tokens.insert(at, :words(random_words(edit @rng)))
      8 => tokens.insert(at, :damaged)
      9 => tokens.retain(other => other is not :words(words) or is_invisible(words))
      10 => tokens = [:words(random_words(edit @rng))]
      11 | 12 => if token is :start(element) and tokens.find(:end(element)) is some(end) {
        tokens.swap(min(at + 1, end), end)
      }
      13 | 14 => if token is :start(element) and tokens.find(:end(element)) is some(end) {
        // The pair's marks turn into words, which may or may not have braces.
        tokens[at] = :words(random_words(edit @rng))
        tokens[end] = :words(random_words(edit @rng))
      }
      else => tokens.swap(at, @rng.below(tokens.size))
    }
  }

  tokens
}

fn holds_something(tokens: [Token]) -> Bool {
  tokens.any(token => token is :whole(_) or (token is :words(words) and not is_invisible(words)))
}

fn is_filled(pair: Element<Tag>, tokens: [Token]) -> Bool {
  tokens.find(:start(pair)) is some(start)
    and tokens.find(:end(pair)) is some(end)
    and start < end
    and holds_something(tokens[start..end])
}

// The required pairs that held something, and are still there but hold nothing.
fn emptied_in(tokens: [Token], original: [Token]) -> List<Element<Tag>> {
  tokens
    .filter_map(token => if token is :start(pair) { copy pair } else { none })
    .filter(pair => pair.tag.role == :inline and tokens.has(:end(pair)))
    .filter(pair => is_filled(pair, original) and not is_filled(pair, tokens))
}

fn gains_braces(tokens: [Token], original: [Token]) -> Bool {
  braces_in(tokens) > braces_in(original)
}

fn braces_in(tokens: [Token]) -> Int {
  tokens.sum(token => if token is :words(words) { brace_count(words) } else { 0 })
}

fn is_sound(tokens: [Token], original: [Token]) -> Bool {
  if not holds_something(tokens) or not emptied_in(tokens, original).is_empty() { return false }

  var marks = tokens.filter(token => token is not :words(_))
  for mark in marks {
    if not original.has(mark) or marks.count(other => other == mark) > 1 { return false }
  }

  for token in original {
    is_required = match token {
      :whole(_) => true
      :start(element) => element.tag.role == :inline or gains_braces(tokens, original)
      else => false
    }

    if is_required and not marks.has(token) { return false }
  }

  // Pairs nest if they can all be removed, from the inside out.
  marks.retain(mark => mark is not :whole(_))
  while marks.find_last_where(mark => mark is :start(_)) is some(at) {
    if not (marks[at] is :start(element) and marks.get(at + 1) == Token.end(element)) {
      return false
    }

    marks.remove_range(at, at + 2)
  }

  marks.is_empty()
}

fn problems_of(tokens: [Token], original: [Token]) -> List<Problem> {
  if is_invisible(written(tokens, original)) { return [:blank] }
  if tokens.find(:damaged) is some(at) {
    return [:stray_brace(written(tokens[..at], original).size)]
  }

  marks = marks_of(tokens, original)
  offered = marks_of(original, original)
  var problems = List<Problem>()
  if not holds_something(tokens) { problems.push(:blank) }
  for pair in emptied_in(tokens, original) { problems.push(:emptied(number_of(pair, original))) }
  for at, mark in marks {
    if not offered.has(mark) { problems.push(:invented(mark)) }
    if marks[..at].has(mark) { problems.push(:repeated(mark)) }
    :close(outer) = mark else continue
    start = marks.find(:open(outer)) else continue
    if start > at {
      problems.push(:backwards(outer))
      continue
    }

    for between in marks[start..at] {
      if between is :open(inner) and marks[at + 1..].has(:close(inner)) {
        problems.push(:crossed(outer, inner))
      }
    }
  }

  for mark in offered {
    is_left_out = mark is :open(n) | :close(n)
      and placeholders_of(original)[n - 1] == :optional_pair
      and not (marks.has(:open(n)) or marks.has(:close(n)))
    is_allowed = is_left_out and not gains_braces(tokens, original)
    if not marks.has(mark) and not is_allowed { problems.push(:lost(mark)) }
  }

  problems
}

// `inner` has the new version of each element that's a single placeholder, by its serial number.
fn nodes_from(tokens: [Token], inner: Map<Int, Element<Tag>>) -> List<Node<Tag>> {
  var nodes = List<Node<Tag>>(), at = 0
  while at < tokens.size {
    match tokens[at] {
      :words(words) => nodes.push(:text(words))
      :whole(element) => nodes.push(:element(inner.get(element.tag.serial) else panic("unknown")))
      :start(element) => {
        end = tokens.find(:end(element)) else panic("unclosed")
        nodes.push(passages.element(element.tag, nodes_from(tokens[at + 1..end], inner)))
        at = end
      }
      :end(_) => panic("unopened")
      :damaged => panic("damaged")
    }

    at += 1
  }

  nodes
}

fn joined(tokens: [Token]) -> List<Token> {
  var result = List<Token>()
  for token in tokens {
    if token is :words(more) and result.last() is some(:words(words)) {
      result[result.size - 1] = :words(words + more)
    } else if token != :words("") {
      result.push(token)
    }
  }

  result
}

// Returns no rewrite of a segment, or one, or two, and gives the tokens that it should end up with.
fn Model.rewrite(edit self, segment: Segment, original: [Token]) -> List<Token> {
  if @rng.below(8) == 0 {
    @kept[segment.id] = :not_returned
    return original
  }

  edited = @edited(original)
  rewrite = Rewrite { id: segment.id, source: segment.text, text: written(edited, original) }
  @rewrites.push(rewrite)
  if @rng.below(4) == 0 {
    text = if @rng.below(2) == 0 { rewrite.text } else { written(@edited(original), original) }
    @rewrites.push(Rewrite { ..rewrite, text })
    if text != rewrite.text {
      @kept[segment.id] = :conflicting
      return original
    }
  }

  if rewrite.text == segment.text { return original }
  if not is_sound(edited, original) {
    @kept[segment.id] = :rejected(problems_of(edited, original))
    return original
  }

  joined(edited)
}

fn Model.run(edit self, nodes: [Node<Tag>], anchor: Anchor?) -> List<Node<Tag>> {
  original = tokens_of(nodes)
  is_passage = original.any(token => token is :words(words) and not is_whitespace(words))
  id = @segments.size
  var tokens = copy original
  if is_passage {
    text = written(original, original)
    hints = hints_of(original)
    segment = Segment { id, text, placeholders: placeholders_of(original), anchor, hints }
    @segments.push(segment)
    tokens = @rewrite(segment, original)
  }

  var inner = Map<Int, Element<Tag>>()
  for token in original {
    :whole(element) = token else continue
    here = Anchor { segment_id: id, placeholder: number_of(element, original) }
    inner[element.tag.serial] = @element(element, if is_passage { here } else { anchor })
  }

  nodes_from(tokens, inner)
}

fn Model.element(edit self, element: Element<Tag>, anchor: Anchor?) -> Element<Tag> {
  if is_protected(element.tag) { return element }
  var children = List<Node<Tag>>(), start = 0
  for at, child in element.children {
    if child is :element(block) and block.tag.role is :block | :protected_block {
      children.append(@run(element.children[start..at], anchor))
      children.push(:element(@element(block, anchor)))
      start = at + 1
    }
  }

  children.append(@run(element.children[start..], anchor))
  Element { tag: element.tag, children }
}

// Rewrites that would be accepted, but were made before an edit reworded or moved their passages.
fn Model.stale_rewrites(edit self) -> List<Rewrite> {
  var stale = List<Rewrite>()
  for segment in copy @segments {
    rewrite = Rewrite { id: segment.id, source: segment.text, text: "{segment.text} stale" }
    other_id = @rng.below(@segments.size + 2) - 1
    match @rng.below(4) {
      0 => stale.push(Rewrite { ..rewrite, source: "{segment.text} " })
      1 if @segments.get(other_id)?.text != segment.text => {
        stale.push(Rewrite { ..rewrite, id: other_id })
      }
      else => {}
    }
  }

  stale
}

// Some faults, such as a lost pair, are in few documents, so each run tries many.
test "segments, reports and the rebuilt tree agree with the model" (seed: Int) {
  for offset in 0..50 { compare_with_model(seed +% offset) }
}

fn compare_with_model(seed: Int) {
  var model = Model { rng: random.new(seed) }
  document = random_document(edit model.rng)
  expected = model.element(document, none)

  extraction = passages.extract(document, role_of)
  expect extraction.segments == model.segments

  stale = model.stale_rewrites()
  var returned = model.rewrites + stale
  model.rng.shuffle(edit returned)
  result = extraction.rebuild(returned)
  expect result.document == expected
  expect result.unmatched == returned.filter(rewrite => stale.has(rewrite))
  expect result.kept.map(kept => kept.id) == model.kept.keys()
  for kept in result.kept {
    match model.kept[kept.id] {
      :not_returned => expect kept.reason == :not_returned
      :conflicting => expect kept.reason == :conflicting
      :rejected(problems) => expect kept.reason is :rejected(problem) and problems.has(problem)
    }
  }
}

test "returning every segment unchanged rebuilds an equal tree" (seed: Int) {
  var rng = random.new(seed)
  document = random_document(edit rng)
  extraction = passages.extract(document, role_of)
  result = extraction.rebuild(extraction.segments.map(segment => segment.rewritten(segment.text)))
  expect result.document == document and result.kept == []
  expect extraction.segments.all(segment => segment.problem_with(segment.text) is none)
}

fn with_other_secrets(element: Element<Tag>) -> Element<Tag> {
  if is_protected(element.tag) {
    return Element { tag: Tag { ..element.tag, serial: -1 }, children: [:text("secret")] }
  }

  var children = copy element.children
  for edit child in children {
    if child is :element(inner) { child = :element(with_other_secrets(inner)) }
  }

  Element { tag: element.tag, children }
}

test "the segments don't depend on protected content" (seed: Int) {
  var rng = random.new(seed)
  document = random_document(edit rng)
  expect passages.extract(with_other_secrets(document), role_of).segments
    == passages.extract(document, role_of).segments
}

fn protected_in(element: Element<Tag>) -> List<Element<Tag>> {
  if is_protected(element.tag) { return [element] }
  var found = List<Element<Tag>>()
  for child in element.children {
    if child is :element(inner) { found.append(protected_in(inner)) }
  }

  found.sorted_by(each_found => each_found.tag.serial)
}

// Cuts the text before each opening brace, and shuffles, drops and repeats the bits.
fn mangled(segment: Segment, edit rng: Rng) -> Rewrite {
  var bits = segment.text.replace(`{`, `|{`).split('|').map(bit => Text(bit))
  rng.shuffle(edit bits)
  match rng.below(4) {
    0 => _ = bits.pop()
    1 => bits.push(copy bits[0])
    else => {}
  }

  segment.rewritten(bits.join(""))
}

test "protected content survives whatever comes back" (seed: Int) {
  var rng = random.new(seed)
  document = random_document(edit rng)
  extraction = passages.extract(document, role_of)
  result = extraction.rebuild(extraction.segments.map(segment => mangled(segment, edit rng)))
  expect protected_in(result.document) == protected_in(document)
}

fn elements_in(element: Element<Tag>) -> List<Element<Tag>> {
  var found: List<Element<Tag>> = [element]
  for child in element.children {
    if child is :element(inner) { found.append(elements_in(inner)) }
  }

  found
}

// `pairs` has the serial numbers of the original's pairs, since an emptied one looks like an image.
fn shows_something(element: Element<Tag>, pairs: [Int]) -> Bool {
  element.children.any(child => match child {
    :text(text) => not is_invisible(text)
    :element(inner) => not pairs.has(inner.tag.serial) or shows_something(inner, pairs)
  })
}

// This judges the two trees alone, and takes only the rewrites from the model.
test "no element but an optional one is left with nothing in it" (seed: Int) {
  for offset in 0..10 {
    var model = Model { rng: random.new(seed +% offset) }
    document = random_document(edit model.rng)
    _ = model.element(document, none)

    before = elements_in(document)
    after = elements_in(passages.extract(document, role_of).rebuild(model.rewrites).document)
    pairs = before.filter(is_pair).map(pair => pair.tag.serial)
    for element in before {
      if element.tag.role != :optional_inline and shows_something(element, pairs) {
        expect after.any(other => other.tag == element.tag and shows_something(other, pairs))
      }
    }
  }
}

fn braces_shown(element: Element<Tag>) -> Int {
  element.children.sum(child => match child {
    :text(text) => brace_count(text)
    :element(inner) => braces_shown(inner)
  })
}

// Writes the two marks of a pair with other brackets, as a tool or a keyboard might.
fn with_damaged_pair(segment: Segment, number: Int, edit rng: Rng) -> Rewrite {
  lefts: List<Str> = [`{{`, `{{ `, "\u{ff5b}", ""]
  rights: List<Str> = [`}}`, ` }}`, "\u{ff5d}", ""]
  left = lefts[rng.below(lefts.size)]
  right = rights[rng.below(rights.size)]
  text = segment.text.replace("\{{number}}", "{left}{number}{right}")
  segment.rewritten(text.replace("\{/{number}}", "{left}/{number}{right}"))
}

test "no rewrite turns an element into braces that readers see" (seed: Int) {
  var rng = random.new(seed)
  document = random_document(edit rng)
  extraction = passages.extract(document, role_of)
  for segment in extraction.segments {
    for number in 1..=segment.placeholders.size {
      after = extraction.rebuild([with_damaged_pair(segment, number, edit rng)]).document
      expect braces_shown(after) <= braces_shown(document)
        or elements_in(after).size == elements_in(document).size
    }
  }
}
