// The segments that a view should give, and how they and their placeholders are numbered. This is
// only for claims.

import ./grammar { Symbol }
import ./hinting
import ./notation { Placeholder }
import ./views { Stretch, View }

// What a segment says. Its id is its position in a list of these.
pub spec data Content { text: List<u8>, placeholders: List<Placeholder>, hints: List<List<Int>> }

// The passages inside a view, in document order, so that a sentence comes before its footnotes.
pub spec fn contents_in(view: View) -> [Content] {
  match view {
    :words(_) => []
    :pair(pair) => contents_within(pair.views)
    :single(stretches) => stretches.flat_map(stretch => contents_of(stretch))
  }
}

pub spec fn contents_within(views: [View]) -> [Content] {
  views.flat_map(view => contents_in(view))
}

pub spec fn contents_of(stretch: Stretch) -> [Content] {
  own = if stretch.is_passage { [content(stretch.views)] } else { [] }
  own + contents_within(stretch.views)
}

pub spec fn content(passage: [View]) -> Content {
  Content {
    text: grammar.spelled(symbols_of(passage, 0)),
    placeholders: placeholders_of(passage),
    hints: hinting.hints_of(passage),
  }
}

pub spec fn placeholders_of(views: [View]) -> [Placeholder] {
  views.flat_map(view => match view {
    :words(_) => []
    :pair(pair) => {
      [if pair.is_optional { Placeholder.optional_pair } else { :pair }]
        + placeholders_of(pair.views)
    }
    :single(_) => [Placeholder.single]
  })
}

// The words and marks of some views in a passage, which has `before` placeholders ahead of them.
pub spec fn symbols_of(views: [View], before: Int) -> [Symbol] {
  last = views.last() else return []
  earlier = views[..views.size - 1]
  symbols_of(earlier, before) + symbols_for(last, before + placeholders_of(earlier).size)
}

pub spec fn symbols_for(view: View, before: Int) -> [Symbol] {
  // No passage has that many placeholders, but a spec has to cover any view.
  number = min(max(before + 1, 0), Int.max_value())
  match view {
    :words(words) => grammar.as_words(words)
    :pair(pair) => [Symbol.mark(:open(number))]
      + symbols_of(pair.views, before + 1)
      + [Symbol.mark(:close(number))]
    :single(_) => [Symbol.mark(:single(number))]
  }
}

// A segment's text reads as its passage's words and markup, whatever the words look like.
pub proof fn reads_as_its_passage(passage: [View]) {
  claim grammar.meaning(content(passage).text) == symbols_of(passage, 0)

  all_are_writable(passage, 0)
  grammar.words_stay_words(symbols_of(passage, 0))
}

pub proof fn all_are_writable(views: [View], before: Int) {
  claim every symbol in symbols_of(views, before) { grammar.is_writable(symbol) }

  if views.last() is some(last) {
    earlier = views[..views.size - 1]
    all_are_writable(earlier, before)
    if last is :pair(pair) {
      all_are_writable(pair.views, before + placeholders_of(earlier).size + 1)
    }
  }
}

pub spec fn hints_fit(content: Content) -> Bool {
  content.hints.size == content.placeholders.size
    and every hint in content.hints { hint.size <= 41 }
}

pub proof fn all_hints_fit(view: View) {
  claim every content in contents_in(view) { hints_fit(content) }

  match view {
    :words(_) => {}
    :pair(pair) => all_hints_fit_within(pair.views)
    :single(stretches) => {
      prove every stretch in stretches {
        every content in contents_of(stretch) { hints_fit(content) }
      } by {
        passage_hints_fit(stretch.views)
      }
    }
  }
}

proof fn all_hints_fit_within(views: [View]) {
  claim every content in contents_within(views) { hints_fit(content) }

  prove every view in views {
    every content in contents_in(view) { hints_fit(content) }
  } by {
    all_hints_fit(view)
  }
}

proof fn passage_hints_fit(views: [View]) {
  claim hinting.hints_of(views).size == placeholders_of(views).size
  claim every hint in hinting.hints_of(views) { hint.size <= 41 }

  if views.last() is some(last) {
    earlier = views[..views.size - 1]
    passage_hints_fit(earlier)
    if last is :pair(pair) { passage_hints_fit(pair.views) }
  }
}
