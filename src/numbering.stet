// The segments that a view should give, and how they and their placeholders are numbered. This is
// only for claims.

part proofs/numbering

import ./grammar { Symbol }
import ./hinting { max_hint_length }
import ./notation { Placeholder }
import ./segments { Segment }
import ./views { Stretch, View }

// What a segment says. Its id is its position in a list of these.
pub spec data Content { text: List<u8>, placeholders: List<Placeholder>, hints: List<List<Int>> }

pub spec fn is_numbered(segments: [Segment]) -> Bool {
  every id, segment in segments { segment.id == id }
}

pub spec fn contents(segments: [Segment]) -> [Content] {
  segments.map(segment => Content {
    text: segment.text.bytes,
    placeholders: segment.placeholders,
    hints: code_points(segment.hints),
  })
}

pub spec fn code_points(hints: [Text]) -> [List<Int>] { hints.map(hint => utf8_chars(hint)) }

// The passages inside a view, in document order, so that a sentence comes before its footnotes.
pub spec fn contents_in(view: View) -> [Content] {
  match view {
    :words(_) => []
    :pair(pair) => contents_within(pair.views)
    :single(stretches) => stretches.flat_map(stretch => contents_of(stretch))
  }
}

pub spec fn contents_within(views: [View]) -> [Content] {
  views.flat_map(view => contents_in(view))
}

pub spec fn contents_of(stretch: Stretch) -> [Content] {
  own = if stretch.is_passage { [content(stretch.views)] } else { [] }
  own + contents_within(stretch.views)
}

pub spec fn content(passage: [View]) -> Content {
  Content {
    text: grammar.spelled(symbols_of(passage, 0)),
    placeholders: placeholders_of(passage),
    hints: hinting.hints_of(passage),
  }
}

pub spec fn placeholders_of(views: [View]) -> [Placeholder] {
  views.flat_map(view => match view {
    :words(_) => []
    :pair(pair) => {
      [if pair.is_optional { Placeholder.optional_pair } else { :pair }]
        + placeholders_of(pair.views)
    }
    :single(_) => [Placeholder.single]
  })
}

// The words and marks of some views in a passage, which has `before` placeholders ahead of them.
pub spec fn symbols_of(views: [View], before: Int) -> [Symbol] {
  last = views.last() else return []
  earlier = views[..views.size - 1]
  symbols_of(earlier, before) + symbols_for(last, before + placeholders_of(earlier).size)
}

pub spec fn symbols_for(view: View, before: Int) -> [Symbol] {
  // No passage has that many placeholders, but a spec has to cover any view.
  number = min(max(before + 1, 0), Int.max_value())
  match view {
    :words(words) => grammar.as_words(words)
    :pair(pair) => [Symbol.mark(:open(number))]
      + symbols_of(pair.views, before + 1)
      + [Symbol.mark(:close(number))]
    :single(_) => [Symbol.mark(:single(number))]
  }
}
