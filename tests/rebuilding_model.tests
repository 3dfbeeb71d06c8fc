// Extracts and rebuilds random documents, and compares the results with a plain model.

import passages { Anchor, Element, Node, Problem, Rewrite, Segment }
import random { Rng }
import ./checking_model { breaks_no_rule, problems_of }
import ./extracting_model { Token, hints_of, number_of, placeholders_of, tokens_of, written }
import ./random_documents { Tag, is_protected, is_whitespace, random_document, role_of }
import ./random_rewrites { random_rewrite }

// The model works out the segments, makes up rewrites for them, and says what should come of it.
type Model {
  rng: Rng,
  segments: List<Segment> = [],
  rewrites: List<Rewrite> = [],
  kept: Map<Int, Verdict> = Map(),
}

// Why a segment is kept. A rejection has all of the rewrite's problems, and any may be reported.
type Verdict = not_returned | conflicting | rejected(List<Problem>)

// `inner` has the new version of each element that's a single placeholder, by its serial number.
fn nodes_from(tokens: [Token], inner: Map<Int, Element<Tag>>) -> List<Node<Tag>> {
  var nodes = List<Node<Tag>>(), at = 0
  while at < tokens.size {
    match tokens[at] {
      :words(words) => nodes.push(:text(words))
      :whole(element) => nodes.push(:element(inner.get(element.tag.serial) else panic("unknown")))
      :start(element) => {
        end = tokens.find(:end(element)) else panic("unclosed")
        nodes.push(passages.element(element.tag, nodes_from(tokens[at + 1..end], inner)))
        at = end
      }
      :end(_) => panic("unopened")
      :damaged => panic("damaged")
    }

    at += 1
  }

  nodes
}

fn joined(tokens: [Token]) -> List<Token> {
  var result = List<Token>()
  for token in tokens {
    if token is :words(more) and result.last() is some(:words(words)) {
      result[result.size - 1] = :words(words + more)
    } else if token != :words("") {
      result.push(token)
    }
  }

  result
}

// Returns no rewrite of a segment, or one, or two, and gives the tokens that it should end up with.
fn Model.rewrite(edit self, segment: Segment, original: [Token]) -> List<Token> {
  if @rng.below(8) == 0 {
    @kept[segment.id] = :not_returned
    return original
  }

  edited = random_rewrite(original, edit @rng)
  rewrite = Rewrite { id: segment.id, source: segment.text, text: written(edited, original) }
  @rewrites.push(rewrite)
  if @rng.below(4) == 0 {
    text = if @rng.below(2) == 0 {
      rewrite.text
    } else {
      written(random_rewrite(original, edit @rng), original)
    }

    @rewrites.push(Rewrite { ..rewrite, text })
    if text != rewrite.text {
      @kept[segment.id] = :conflicting
      return original
    }
  }

  if rewrite.text == segment.text { return original }
  if not breaks_no_rule(edited, original) {
    @kept[segment.id] = :rejected(problems_of(edited, original))
    return original
  }

  joined(edited)
}

fn Model.run(edit self, nodes: [Node<Tag>], anchor: Anchor?) -> List<Node<Tag>> {
  original = tokens_of(nodes)
  is_passage = original.any(token => token is :words(words) and not is_whitespace(words))
  id = @segments.size
  var tokens = copy original
  if is_passage {
    text = written(original, original)
    hints = hints_of(original)
    segment = Segment { id, text, placeholders: placeholders_of(original), anchor, hints }
    @segments.push(segment)
    tokens = @rewrite(segment, original)
  }

  var inner = Map<Int, Element<Tag>>()
  for token in original {
    :whole(element) = token else continue
    here = Anchor { segment_id: id, placeholder: number_of(element, original) }
    inner[element.tag.serial] = @element(element, if is_passage { here } else { anchor })
  }

  nodes_from(tokens, inner)
}

fn Model.element(edit self, element: Element<Tag>, anchor: Anchor?) -> Element<Tag> {
  if is_protected(element.tag) { return element }
  var children = List<Node<Tag>>(), start = 0
  for at, child in element.children {
    if child is :element(block) and block.tag.role is :block | :protected_block {
      children.append(@run(element.children[start..at], anchor))
      children.push(:element(@element(block, anchor)))
      start = at + 1
    }
  }

  children.append(@run(element.children[start..], anchor))
  Element { tag: element.tag, children }
}

// Rewrites that would be accepted, but were made before an edit reworded or moved their passages.
fn Model.stale_rewrites(edit self) -> List<Rewrite> {
  var stale = List<Rewrite>()
  for segment in copy @segments {
    rewrite = Rewrite { id: segment.id, source: segment.text, text: "{segment.text} stale" }
    other_id = @rng.below(@segments.size + 2) - 1
    match @rng.below(4) {
      0 => stale.push(Rewrite { ..rewrite, source: "{segment.text} " })
      1 if @segments.get(other_id)?.text != segment.text => {
        stale.push(Rewrite { ..rewrite, id: other_id })
      }
      else => {}
    }
  }

  stale
}

pub data Trial { document: Element<Tag>, rewrites: List<Rewrite> }

// A random document, with the rewrites that the model makes up for it.
pub fn random_trial(seed: Int) -> Trial {
  var model = Model { rng: random.new(seed) }
  document = random_document(edit model.rng)
  _ = model.element(document, none)
  Trial { document, rewrites: model.rewrites }
}

// Some faults, such as a lost pair, are in few documents, so each run tries many.
test "segments, reports and the rebuilt tree agree with the model" (seed: Int) {
  for offset in 0..50 { compare_with_model(seed +% offset) }
}

fn compare_with_model(seed: Int) {
  var model = Model { rng: random.new(seed) }
  document = random_document(edit model.rng)
  expected = model.element(document, none)

  extraction = passages.extract(document, role_of)
  expect extraction.segments == model.segments

  stale = model.stale_rewrites()
  var returned = model.rewrites + stale
  model.rng.shuffle(edit returned)
  result = extraction.rebuild(returned)
  expect result.document == expected
  expect result.unmatched == returned.filter(rewrite => stale.has(rewrite))
  expect result.kept.map(kept => kept.id) == model.kept.keys()
  for kept in result.kept {
    match model.kept[kept.id] {
      :not_returned => expect kept.reason == :not_returned
      :conflicting => expect kept.reason == :conflicting
      :rejected(problems) => expect kept.reason is :rejected(problem) and problems.has(problem)
    }
  }
}
