// Walks an outline, and makes a segment of each passage.

import ./excerpts { Excerpt }
import ./grammar
import ./hinting { hints_of, text_inside, text_of }
import ./notation { Piece, Placeholder }
import ./numbering {
  code_points, contents, contents_in, contents_of, contents_within, is_numbered, placeholders_of,
  symbols_of,
}
import ./outline { Part, Run }
import ./segments { Anchor, Segment }
import ./views { of_part, of_parts, of_run }

// Lists the segments in document order, so a sentence comes before its footnotes. Placeholders are
// numbered in document order too. Rebuilding relies on both.
pub fn segments_of<Tag: Owned>(root: Part<Tag>) -> List<Segment> {
  claim is_numbered(result)
  claim contents(result) == contents_in(of_part(root))

  var segments = List<Segment>(), excerpt = Excerpt()
  collect(root, none, edit segments, edit excerpt)
  segments
}

// This and the functions below also add the text inside their parts to `excerpt`. That makes the
// hint for the nearest placeholder around them, and is unused if there's none.
fn collect<Tag: Owned>(
  part: Part<Tag>,
  anchor: Anchor?,
  edit segments: List<Segment>,
  edit excerpt: Excerpt,
) {
  claim if is_numbered(old segments) { is_numbered(segments) }
  claim contents(segments) == contents(old segments) + contents_in(of_part(part))
  claim excerpt.added.text == old excerpt.added.text + text_inside(of_part(part))

  match part {
    :text(text) => excerpt.add(text)
    :sealed(_) => {}  // Protected text is kept out of hints too.
    :span(span) => collect_within(span.parts, anchor, edit segments, edit excerpt)
    :container(container) => for at, run in container.runs {
      spec done = container.runs[..at].map(earlier => of_run(earlier))

      invariant contents(segments)
        == contents(old segments) + done.flat_map(stretch => contents_of(stretch))
      invariant excerpt.added.text
        == old excerpt.added.text + done.flat_map(stretch => text_of(stretch.views))

      if run.is_passage {
        collect_passage(run, anchor, edit segments, edit excerpt)
      } else {
        collect_within(run.parts, anchor, edit segments, edit excerpt)
      }
    }
  }
}

fn collect_within<Tag: Owned>(
  parts: [Part<Tag>],
  anchor: Anchor?,
  edit segments: List<Segment>,
  edit excerpt: Excerpt,
) {
  claim if is_numbered(old segments) { is_numbered(segments) }
  claim contents(segments) == contents(old segments) + contents_within(of_parts(parts))
  claim excerpt.added.text == old excerpt.added.text + text_of(of_parts(parts))

  for at, part in parts {
    spec done = of_parts(parts[..at])

    invariant contents(segments) == contents(old segments) + contents_within(done)
    invariant excerpt.added.text == old excerpt.added.text + text_of(done)

    prove of_parts(parts[..at + 1]) == done + [of_part(part)]

    // An element here isn't a placeholder, so it needs no hint of its own. Its text goes straight
    // into `excerpt`, which skips it once full. `Draft.add` gets the same result by `add_element`.
    is_set_off = part is :container(_) | :sealed(_)
    if is_set_off { excerpt.add(" ") }
    collect(part, anchor, edit segments, edit excerpt)
    if is_set_off { excerpt.add(" ") }
  }
}

fn collect_passage<Tag: Owned>(
  run: Run<Tag>,
  anchor: Anchor?,
  edit segments: List<Segment>,
  edit excerpt: Excerpt,
) {
  claim if is_numbered(old segments) { is_numbered(segments) }
  claim if run.is_passage {
    contents(segments) == contents(old segments) + contents_of(of_run(run))
  }

  claim excerpt.added.text == old excerpt.added.text + text_of(of_parts(run.parts))

  // The segment takes its place now, since drafting it adds those of its footnotes.
  id = segments.size
  segments.push(Segment { id, text: "", placeholders: [], anchor })

  var draft = Draft { id }
  draft.add(run.parts, edit segments, edit excerpt)
  segments[id].text = notation.write(draft.pieces)
  segments[id].placeholders = draft.placeholders
  segments[id].hints = draft.hints
}

type Draft {
  id: Int,
  pieces: List<Piece> = [],
  placeholders: List<Placeholder> = [],
  hints: List<Text> = [],
}

fn Draft.add<Tag: Owned>(
  edit self,
  parts: [Part<Tag>],
  edit segments: List<Segment>,
  edit excerpt: Excerpt,
) {
  claim if is_numbered(old segments) { is_numbered(segments) }
  claim contents(segments) == contents(old segments) + contents_within(of_parts(parts))
  claim @placeholders == old @placeholders + placeholders_of(of_parts(parts))
  claim code_points(@hints) == code_points(old @hints) + hints_of(of_parts(parts))
  claim excerpt.added.text == old excerpt.added.text + text_of(of_parts(parts))
  claim grammar.symbols_in(@pieces)
    == grammar.symbols_in(old @pieces) + symbols_of(of_parts(parts), old @placeholders.size)

  for at, part in parts {
    spec done = of_parts(parts[..at])

    invariant contents(segments) == contents(old segments) + contents_within(done)
    invariant @placeholders == old @placeholders + placeholders_of(done)
    invariant code_points(@hints) == code_points(old @hints) + hints_of(done)
    invariant excerpt.added.text == old excerpt.added.text + text_of(done)
    invariant grammar.symbols_in(@pieces)
      == grammar.symbols_in(old @pieces) + symbols_of(done, old @placeholders.size)

    prove of_parts(parts[..at + 1]) == done + [of_part(part)]
    number = @placeholders.size + 1
    match part {
      :text(text) => {
        @pieces.push(:words(text))
        excerpt.add(text)
      }
      :span(span) => {
        @placeholders.push(if span.is_optional { :optional_pair } else { :pair })
        @hints.push("")
        @pieces.push(:mark(:open(number)))
        @add(span.parts, edit segments, edit excerpt)
        @pieces.push(:mark(:close(number)))
      }
      :container(_) | :sealed(_) => {
        @placeholders.push(:single)
        @pieces.push(:mark(:single(number)))

        // Unlike in `collect_within`, this element needs its own hint. `add_element` then sets that
        // off with spaces, so its text isn't read again for each footnote around it.
        var inner = Excerpt()
        collect(part, Anchor { segment_id: @id, placeholder: number }, edit segments, edit inner)
        excerpt.add_element(inner)
        @hints.push(inner.hint)
      }
    }
  }
}
