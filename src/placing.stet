// What a rebuilt document should be. This is only for claims.

part proofs/placing

import ./grammar { Symbol }
import ./notation { Piece }
import ./numbering { Content, contents_of, contents_within, placeholders_of, symbols_of }
import ./outline { Part, Run }
import ./rewrites { Outcome }
import ./tree { Node }
import ./views { of_part, of_parts, of_run }

// A tree is written out as these, much as HTML is. No two trees have the same tokens.
pub spec type Token<Tag: Owned> = text(List<u8>) | start(Tag) | end

pub spec fn tokens<Tag: Owned + Copy>(node: Node<Tag>) -> [Token<Tag>] {
  match node {
    :text(text) => [:text(text.bytes)]
    :element(element) => enclosed(element.tag, tokens_of(element.children))
  }
}

pub spec fn tokens_of<Tag: Owned + Copy>(nodes: [Node<Tag>]) -> [Token<Tag>] {
  nodes.flat_map(node => tokens(node))
}

pub spec fn enclosed<Tag: Owned + Copy>(tag: Tag, inner: [Token<Tag>]) -> [Token<Tag>] {
  [Token<Tag>.start(tag)] + inner + [Token<Tag>.end]
}

// What a part becomes, if the first passage in it has this id.
pub spec fn expected<Tag: Owned + Copy>(
  part: Part<Tag>,
  outcomes: [Outcome],
  id: Int,
) -> [Token<Tag>] {
  match part {
    :text(text) => [:text(text.bytes)]
    :sealed(element) => tokens(:element(element))
    :span(span) => enclosed(span.tag, expected_parts(span.parts, outcomes, id))
    :container(container) => enclosed(container.tag, expected_runs(container.runs, outcomes, id))
  }
}

pub spec fn expected_parts<Tag: Owned + Copy>(
  parts: [Part<Tag>],
  outcomes: [Outcome],
  id: Int,
) -> [Token<Tag>] {
  last = parts.last() else return []
  earlier = parts[..parts.size - 1]
  expected_parts(earlier, outcomes, id)
    + expected(last, outcomes, id + contents_within(of_parts(earlier)).size)
}

pub spec fn expected_runs<Tag: Owned + Copy>(
  runs: [Run<Tag>],
  outcomes: [Outcome],
  id: Int,
) -> [Token<Tag>] {
  last = runs.last() else return []
  earlier = runs[..runs.size - 1]
  expected_runs(earlier, outcomes, id)
    + expected_run(last, outcomes, id + contents_of_runs(earlier).size)
}

// A passage takes its new wording if it has any. Either way, its footnotes get their own.
pub spec fn expected_run<Tag: Owned + Copy>(
  run: Run<Tag>,
  outcomes: [Outcome],
  id: Int,
) -> [Token<Tag>] {
  if not run.is_passage { return expected_parts(run.parts, outcomes, id) }
  if outcomes.get(id) is some(:changed(pieces)) {
    filled(pieces, markup_of(run.parts, outcomes, id + 1))
  } else {
    expected_parts(run.parts, outcomes, id + 1)
  }
}

// What each of a passage's placeholders stands for: the start of a pair, or all of a single.
pub spec fn markup_of<Tag: Owned + Copy>(
  parts: [Part<Tag>],
  outcomes: [Outcome],
  id: Int,
) -> [List<Token<Tag>>] {
  last = parts.last() else return []
  earlier = parts[..parts.size - 1]
  last_id = id + contents_within(of_parts(earlier)).size
  markup_of(earlier, outcomes, id) + match last {
    :text(_) => []
    :span(span) => [[Token<Tag>.start(span.tag)]] + markup_of(span.parts, outcomes, last_id)
    :container(_) | :sealed(_) => [expected(last, outcomes, last_id)]
  }
}

// A rewrite, with each of its placeholders replaced by the markup that it stands for.
pub spec fn filled<Tag: Owned + Copy>(pieces: [Piece], markup: [List<Token<Tag>>]) -> [Token<Tag>] {
  pieces.flat_map(piece => match piece {
    :words(words) => [Token<Tag>.text(words.bytes)]
    :mark(:open(number) | :single(number)) => markup.get(number - 1) else []
    :mark(:close(_)) => [Token<Tag>.end]
  })
}

pub spec fn contents_of_runs<Tag: Owned>(runs: [Run<Tag>]) -> [Content] {
  runs.map(run => of_run(run)).flat_map(stretch => contents_of(stretch))
}
