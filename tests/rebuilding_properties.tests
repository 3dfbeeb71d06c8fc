// What has to be true of extracting and rebuilding any document, whatever a model expects.

import passages { Element, Rewrite, Segment }
import random { Rng }
import ./extracting_model { is_pair }
import ./random_documents { Tag, brace_count, is_invisible, is_protected, random_document, role_of }
import ./rebuilding_model { Trial, random_trial }

test "returning every segment unchanged rebuilds an equal tree" (seed: Int) {
  var rng = random.new(seed)
  document = random_document(edit rng)
  extraction = passages.extract(document, role_of)
  result = extraction.rebuild(extraction.segments.map(segment => segment.rewritten(segment.text)))
  expect result.document == document and result.kept == []
  expect extraction.segments.all(segment => segment.problem_with(segment.text) is none)
}

fn with_other_secrets(element: Element<Tag>) -> Element<Tag> {
  if is_protected(element.tag) {
    return Element { tag: Tag { ..element.tag, serial: -1 }, children: [:text("secret")] }
  }

  var children = copy element.children
  for edit child in children {
    if child is :element(inner) { child = :element(with_other_secrets(inner)) }
  }

  Element { tag: element.tag, children }
}

test "the segments don't depend on protected content" (seed: Int) {
  var rng = random.new(seed)
  document = random_document(edit rng)
  expect passages.extract(with_other_secrets(document), role_of).segments
    == passages.extract(document, role_of).segments
}

fn protected_in(element: Element<Tag>) -> List<Element<Tag>> {
  if is_protected(element.tag) { return [element] }
  var found = List<Element<Tag>>()
  for child in element.children {
    if child is :element(inner) { found.append(protected_in(inner)) }
  }

  found.sorted_by(each_found => each_found.tag.serial)
}

// Cuts the text before each opening brace, and shuffles, drops and repeats the bits.
fn mangled(segment: Segment, edit rng: Rng) -> Rewrite {
  var bits = segment.text.replace(`{`, `|{`).split('|').map(bit => Text(bit))
  rng.shuffle(edit bits)
  match rng.below(4) {
    0 => _ = bits.pop()
    1 => bits.push(copy bits[0])
    else => {}
  }

  segment.rewritten(bits.join(""))
}

test "protected content survives whatever comes back" (seed: Int) {
  var rng = random.new(seed)
  document = random_document(edit rng)
  extraction = passages.extract(document, role_of)
  result = extraction.rebuild(extraction.segments.map(segment => mangled(segment, edit rng)))
  expect protected_in(result.document) == protected_in(document)
}

fn elements_in(element: Element<Tag>) -> List<Element<Tag>> {
  var found: List<Element<Tag>> = [element]
  for child in element.children {
    if child is :element(inner) { found.append(elements_in(inner)) }
  }

  found
}

// `pairs` has the serial numbers of the original's pairs, since an emptied one looks like an image.
fn shows_something(element: Element<Tag>, pairs: [Int]) -> Bool {
  element.children.any(child => match child {
    :text(text) => not is_invisible(text)
    :element(inner) => not pairs.has(inner.tag.serial) or shows_something(inner, pairs)
  })
}

// This judges the two trees alone, and takes only the rewrites from the model.
test "no element but an optional one is left with nothing in it" (seed: Int) {
  for offset in 0..10 {
    Trial { document, rewrites } = random_trial(seed +% offset)
    before = elements_in(document)
    after = elements_in(passages.extract(document, role_of).rebuild(rewrites).document)
    pairs = before.filter(is_pair).map(pair => pair.tag.serial)
    for element in before {
      if element.tag.role != :optional_inline and shows_something(element, pairs) {
        expect after.any(other => other.tag == element.tag and shows_something(other, pairs))
      }
    }
  }
}

fn braces_shown(element: Element<Tag>) -> Int {
  element.children.sum(child => match child {
    :text(text) => brace_count(text)
    :element(inner) => braces_shown(inner)
  })
}

// Writes the two marks of a pair with other brackets, as a tool or a keyboard might.
fn with_damaged_pair(segment: Segment, number: Int, edit rng: Rng) -> Rewrite {
  lefts: List<Str> = [`{{`, `{{ `, "\u{ff5b}", ""]
  rights: List<Str> = [`}}`, ` }}`, "\u{ff5d}", ""]
  left = lefts[rng.below(lefts.size)]
  right = rights[rng.below(rights.size)]
  text = segment.text.replace("\{{number}}", "{left}{number}{right}")
  segment.rewritten(text.replace("\{/{number}}", "{left}/{number}{right}"))
}

test "no rewrite turns an element into braces that readers see" (seed: Int) {
  var rng = random.new(seed)
  document = random_document(edit rng)
  extraction = passages.extract(document, role_of)
  for segment in extraction.segments {
    for number in 1..=segment.placeholders.size {
      after = extraction.rebuild([with_damaged_pair(segment, number, edit rng)]).document
      expect braces_shown(after) <= braces_shown(document)
        or elements_in(after).size == elements_in(document).size
    }
  }
}
