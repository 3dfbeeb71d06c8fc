// Tries the package's rules on random documents, and compares it with a plain model.

import passages { Element, Node, Rewrite, Role, Segment }
import random { Rng }

// Each element has its own serial number, so a mix-up between two of a kind is noticed.
data Tag { role: Role, serial: Int }

fn role_of(tag: Tag) -> Role { tag.role }

fn is_protected(tag: Tag) -> Bool { tag.role is :protected_inline | :protected_block }

const wordings: List<Text> = ["", " ", "\n", "a", "b c", "é", `{`, `}`, "1", "/", `{1/}`, `{/2}`]

fn random_words(edit rng: Rng) -> Text { wordings[rng.below(wordings.size)] }

fn random_document(edit rng: Rng) -> Element<Tag> {
  var serial = 0
  Element { tag: Tag { role: :block, serial }, children: random_nodes(edit rng, edit serial, 4) }
}

fn random_nodes(edit rng: Rng, edit serial: Int, depth: Int) -> List<Node<Tag>> {
  var nodes = List<Node<Tag>>()
  for _ in 0..rng.below(depth + 3) {
    if depth == 0 or rng.below(2) == 0 {
      nodes.push(:text(random_words(edit rng)))
    } else {
      serial += 1
      tag = Tag { role: Role.all[rng.below(Role.all.size)], serial }
      nodes.push(passages.element(tag, random_nodes(edit rng, edit serial, depth - 1)))
    }
  }

  nodes
}

// The model works out the segments, makes up a rewrite for each, and says what should come of it.
type Model { rng: Rng, rewrites: List<Rewrite> = [], rejected: List<Int> = [] }

// The nodes are those of the original document.
type Token = words(Text) | start(Element<Tag>) | end(Element<Tag>) | whole(Element<Tag>)

fn is_pair(element: Element<Tag>) -> Bool {
  element.tag.role is :inline | :optional_inline and element.children.size > 0
}

fn tokens_of(nodes: [Node<Tag>]) -> List<Token> {
  var tokens = List<Token>()
  for node in nodes {
    match node {
      :text(text) => tokens.push(:words(text))
      :element(element) if is_pair(element) => {
        tokens.push(:start(element))
        tokens.append(tokens_of(element.children))
        tokens.push(:end(element))
      }
      :element(element) => tokens.push(:whole(element))
    }
  }

  tokens
}

// An element that isn't in `original` gets a number that isn't either.
fn written(tokens: [Token], original: [Token]) -> Text {
  var numbers = Map<Int, Int>(), text = ""
  for token in original {
    if token is :start(element) | :whole(element) { numbers[element.tag.serial] = numbers.size + 1 }
  }

  for token in tokens {
    match token {
      :words(words) => for c in words.chars {
        text.add("{c}".repeat(if c is '{' | '}' { 2 } else { 1 }))
      }
      :start(element) => text.add("\{{numbers.get(element.tag.serial) else numbers.size + 1}}")
      :end(element) => text.add("\{/{numbers.get(element.tag.serial) else numbers.size + 1}}")
      :whole(element) => text.add("\{{numbers.get(element.tag.serial) else numbers.size + 1}/}")
    }
  }

  text
}

fn Model.edited(edit self, original: [Token]) -> List<Token> {
  var tokens = copy original
  for _ in 0..@rng.below(4) {
    if tokens.is_empty() { break }
    at = @rng.below(tokens.size)
    token = copy tokens[at]
    match @rng.below(12) {
      0 => _ = tokens.remove(at)
      1 => tokens.push(token)
      2 => if token is :start(element) { tokens[at] = :whole(element) }
      3 => tokens.push(:whole(Element { tag: Tag { role: :embedded, serial: -1 }, children: [] }))
      4 | 5 => if token is :start(element) {
        tokens.retain(other => other != token and other != :end(element))
      }
      6 | 7 => tokens.insert(at, :words(random_words(edit @rng)))
      else => tokens.swap(at, @rng.below(tokens.size))
    }
  }

  tokens
}

fn is_sound(tokens: [Token], original: [Token]) -> Bool {
  var marks = tokens.filter(token => token is not :words(_))
  for mark in marks {
    if not original.has(mark) or marks.count(other => other == mark) > 1 { return false }
  }

  for token in original {
    is_required = token is :whole(_) or (token is :start(element) and element.tag.role == :inline)
    if is_required and not marks.has(token) { return false }
  }

  // Pairs nest if they can all be removed, from the inside out.
  marks.retain(mark => mark is not :whole(_))
  while marks.find_last_where(mark => mark is :start(_)) is some(at) {
    if not (marks[at] is :start(element) and marks.get(at + 1) == Token.end(element)) {
      return false
    }

    marks.remove_range(at, at + 2)
  }

  marks.is_empty()
}

// `inner` has the new version of each element that's a single placeholder, by its serial number.
fn nodes_from(tokens: [Token], inner: Map<Int, Element<Tag>>) -> List<Node<Tag>> {
  var nodes = List<Node<Tag>>(), at = 0
  while at < tokens.size {
    match tokens[at] {
      :words(words) => nodes.push(:text(words))
      :whole(element) => nodes.push(:element(inner.get(element.tag.serial) else panic("unknown")))
      :start(element) => {
        end = tokens.find(:end(element)) else panic("unclosed")
        nodes.push(passages.element(element.tag, nodes_from(tokens[at + 1..end], inner)))
        at = end
      }
      :end(_) => panic("unopened")
    }

    at += 1
  }

  nodes
}

fn joined(tokens: [Token]) -> List<Token> {
  var result = List<Token>()
  for token in tokens {
    if token is :words(more) and result.last() is some(:words(words)) {
      result[result.size - 1] = :words(words + more)
    } else if token != :words("") {
      result.push(token)
    }
  }

  result
}

fn Model.run(edit self, nodes: [Node<Tag>]) -> List<Node<Tag>> {
  original = tokens_of(nodes)
  var tokens = copy original
  if original.any(token => token is :words(words) and words.trim() != "") {
    id = @rewrites.size
    edited = @edited(original)
    rewrite = Rewrite { id, source: written(original, original), text: written(edited, original) }
    if not is_sound(edited, original) {
      @rejected.push(id)
    } else if rewrite.text != rewrite.source {
      tokens = joined(edited)
    }

    @rewrites.push(rewrite)
  }

  var inner = Map<Int, Element<Tag>>()
  for token in original {
    if token is :whole(element) { inner[element.tag.serial] = @element(element) }
  }

  nodes_from(tokens, inner)
}

fn Model.element(edit self, element: Element<Tag>) -> Element<Tag> {
  if is_protected(element.tag) { return element }
  var children = List<Node<Tag>>(), start = 0
  for at, child in element.children {
    if child is :element(block) and block.tag.role is :block | :protected_block {
      children.append(@run(element.children[start..at]))
      children.push(:element(@element(block)))
      start = at + 1
    }
  }

  children.append(@run(element.children[start..]))
  Element { tag: element.tag, children }
}

// Some faults, such as a lost pair, are in few documents, so each run tries many.
test "segments, rejections and the rebuilt tree agree with the model" (seed: Int) {
  for offset in 0..50 { compare_with_model(seed +% offset) }
}

fn compare_with_model(seed: Int) {
  var model = Model { rng: random.new(seed) }
  document = random_document(edit model.rng)
  expected = model.element(document)

  extraction = passages.extract(document, role_of)
  expect extraction.segments.map(segment => segment.text) == model.rewrites.map(sent => sent.source)

  model.rng.shuffle(edit model.rewrites)
  result = extraction.rebuild(model.rewrites)
  expect result.document == expected
  expect result.kept.map(kept => kept.id) == model.rejected
  expect result.unmatched == []
}

test "returning every segment unchanged rebuilds an equal tree" (seed: Int) {
  var rng = random.new(seed)
  document = random_document(edit rng)
  extraction = passages.extract(document, role_of)
  result = extraction.rebuild(extraction.segments.map(segment => segment.rewritten(segment.text)))
  expect result.document == document and result.kept == []
  expect extraction.segments.all(segment => segment.problem_with(segment.text) is none)
}

fn with_other_secrets(element: Element<Tag>) -> Element<Tag> {
  if is_protected(element.tag) {
    return Element { tag: Tag { ..element.tag, serial: -1 }, children: [:text("secret")] }
  }

  var children = copy element.children
  for edit child in children {
    if child is :element(inner) { child = :element(with_other_secrets(inner)) }
  }

  Element { tag: element.tag, children }
}

test "the segments don't depend on protected content" (seed: Int) {
  var rng = random.new(seed)
  document = random_document(edit rng)
  expect passages.extract(with_other_secrets(document), role_of).segments
    == passages.extract(document, role_of).segments
}

fn protected_in(element: Element<Tag>) -> List<Element<Tag>> {
  if is_protected(element.tag) { return [element] }
  var found = List<Element<Tag>>()
  for child in element.children {
    if child is :element(inner) { found.append(protected_in(inner)) }
  }

  found.sorted_by(each_found => each_found.tag.serial)
}

// Cuts the text before each opening brace, and shuffles, drops and repeats the bits.
fn mangled(segment: Segment, edit rng: Rng) -> Rewrite {
  var bits = segment.text.replace(`{`, `|{`).split('|').map(bit => Text(bit))
  rng.shuffle(edit bits)
  match rng.below(4) {
    0 => _ = bits.pop()
    1 => bits.push(copy bits[0])
    else => {}
  }

  segment.rewritten(bits.join(""))
}

test "protected content survives whatever comes back" (seed: Int) {
  var rng = random.new(seed)
  document = random_document(edit rng)
  extraction = passages.extract(document, role_of)
  result = extraction.rebuild(extraction.segments.map(segment => mangled(segment, edit rng)))
  expect protected_in(result.document) == protected_in(document)
}
