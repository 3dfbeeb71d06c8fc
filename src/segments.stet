// The segments that are sent out, and the rewrites that come back.

import json { Json }
import ./acceptance
import ./checking
import ./holding
import ./notation { Placeholder }
import ./problems { Problem }
import ./rewrites

// A passage, as it's shown to a translator or an editor.
pub data Segment {
  id: Int,  // Its position in the list of segments.
  text: Text,
  placeholders: List<Placeholder>,  // Placeholder number n is at index n - 1.
  anchor: Anchor? = none,
  hints: List<Text> = [],  // What each placeholder stands for, as plain text. A pair's is empty.
}

// The sentence that a caption or a footnote is in, and the placeholder that stands for it there.
pub data Anchor { segment_id: Int, placeholder: Int }

// New wording for a segment. `source` is the text that was sent out. If the document has been
// edited since, and the ids have shifted, it keeps a rewrite off any passage with another
// text. It can't tell apart two passages with the same text, so after an edit, use `carry_over`.
pub data Rewrite { id: Int, source: Text, text: Text }

pub Segment is Json
pub Rewrite is Json

pub fn Segment.rewritten(self, take text: Text) -> Rewrite {
  // `rebuild` takes it as this segment's rewrite, with exactly this text.
  claim rewrites.texts_for(@id, self, [result]) == [old text]

  Rewrite { id: @id, source: @text, text }
}

// Says why this text would be rejected, so that an editor can warn before it's sent back.
pub fn Segment.problem_with(self, text: Str) -> Problem? {
  spec is_unchanged = text == @text and acceptance.could_be_sent(text, @placeholders)

  claim (result is none) == (is_unchanged or acceptance.breaks_no_rule(text, @text, @placeholders))
  claim if result is some(problem) {
    acceptance.text_has_problem(text, @text, @placeholders, problem)
  }

  claim if text.is_blank() { result == :blank }
  claim if holding.shows_nothing(text) and not is_unchanged { result == :blank }

  // A passage may have only invisible characters, and `rebuild` accepts its own text all the same.
  if text == @text and checking.is_passage(text, @placeholders) { return none }

  _ = checking.checked_pieces(text, @text, @placeholders) catch problem { return problem }
  none
}

pub fn Rewrite.is_for(self, segments: [Segment]) -> Bool {
  segments.get(@id) is some(segment) and segment.text == @source
}
