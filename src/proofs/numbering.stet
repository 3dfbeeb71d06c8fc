// Lemmas about the segments that a view gives: their texts read back, and their hints fit.

part of numbering

// A segment's text reads as its passage's words and markup, whatever the words look like.
pub proof fn reads_as_its_passage(passage: [View]) {
  claim grammar.meaning(content(passage).text) == symbols_of(passage, 0)

  all_are_writable(passage, 0)
  grammar.words_stay_words(symbols_of(passage, 0))
}

pub proof fn all_are_writable(views: [View], before: Int) {
  claim every symbol in symbols_of(views, before) { grammar.is_writable(symbol) }

  if views.last() is some(last) {
    earlier = views[..views.size - 1]
    all_are_writable(earlier, before)
    if last is :pair(pair) {
      all_are_writable(pair.views, before + placeholders_of(earlier).size + 1)
    }
  }
}

pub proof fn segment_hints_fit(segments: [Segment], view: View) {
  require contents(segments) == contents_in(view)
  claim every id, segment in segments {
    segment.hints.size == segment.placeholders.size
      and every hint in segment.hints { hint.char_count() <= max_hint_length }
  } by {
    all_hints_fit(view)
    prove hints_fit(contents(segments)[id])
  }
}

spec fn hints_fit(content: Content) -> Bool {
  content.hints.size == content.placeholders.size
    and every hint in content.hints { hint.size <= max_hint_length }
}

proof fn all_hints_fit(view: View) {
  claim every content in contents_in(view) { hints_fit(content) }

  match view {
    :words(_) => {}
    :pair(pair) => all_hints_fit_within(pair.views)
    :single(stretches) => {
      prove every stretch in stretches {
        every content in contents_of(stretch) { hints_fit(content) }
      } by {
        passage_hints_fit(stretch.views)
      }
    }
  }
}

proof fn all_hints_fit_within(views: [View]) {
  claim every content in contents_within(views) { hints_fit(content) }

  prove every view in views {
    every content in contents_in(view) { hints_fit(content) }
  } by {
    all_hints_fit(view)
  }
}

proof fn passage_hints_fit(views: [View]) {
  claim hinting.hints_of(views).size == placeholders_of(views).size
  claim every hint in hinting.hints_of(views) { hint.size <= max_hint_length }

  if views.last() is some(last) {
    earlier = views[..views.size - 1]
    passage_hints_fit(earlier)
    if last is :pair(pair) { passage_hints_fit(pair.views) }
  }
}
