// Decides what becomes of each segment, given the rewrites that came back.

import ./acceptance
import ./checking
import ./grammar
import ./holding { shows_nothing }
import ./notation { Piece }
import ./problems { Problem }
import ./segments { Rewrite, Segment }

// Why a segment was left in its original wording.
pub type Reason = not_returned | conflicting | rejected(Problem)

pub Reason is Shown {
  fn text(self) -> Text {
    match self {
      :not_returned => "no rewrite of it was returned"
      :conflicting => "different rewrites of it were returned"
      :rejected(problem) => "{problem}"
    }
  }
}

pub type Outcome = unchanged | changed(List<Piece>) | kept(Reason)

pub spec fn texts_for(id: Int, segment: Segment, rewrites: [Rewrite]) -> [Text] {
  rewrites
    .filter(rewrite => rewrite.id == id and rewrite.source == segment.text)
    .map(rewrite => rewrite.text)
}

pub spec fn is_usable(id: Int, segment: Segment, rewrites: [Rewrite]) -> Bool {
  texts = texts_for(id, segment, rewrites)
  texts.size > 0
    and (every text in texts { text == texts[0] })
    and acceptance.suits(texts[0], segment)
}

// Says whether this is the right outcome for a segment for which these texts were returned.
pub spec fn is_right_outcome(outcome: Outcome, segment: Segment, texts: [Text]) -> Bool {
  is_agreed = texts.size > 0 and every text in texts { text == texts[0] }
  is_new = is_agreed and texts[0] != segment.text
  match outcome {
    :kept(:not_returned) => texts.size == 0
    :kept(:conflicting) => texts.size > 0 and not is_agreed
    :unchanged => is_agreed and not is_new
    :kept(:rejected(problem)) => is_new
      and not acceptance.breaks_no_rule(texts[0], segment.text, segment.placeholders)
      and acceptance.text_has_problem(texts[0], segment.text, segment.placeholders, problem)
      and (problem == :blank or not shows_nothing(texts[0]))
    :changed(pieces) => is_new
      and not shows_nothing(texts[0])
      and acceptance.breaks_no_rule(texts[0], segment.text, segment.placeholders)
      and grammar.symbols_in(pieces) == grammar.meaning(texts[0].bytes)
      and checking.can_be_assembled(pieces, segment.placeholders)
  }
}

// Returns an outcome for each segment.
pub fn outcomes(segments: [Segment], rewrites: [Rewrite]) -> List<Outcome> {
  claim result.size == segments.size
  claim every id, segment in segments {
    is_right_outcome(result[id], segment, texts_for(id, segment, rewrites))
  }

  // Repeating a rewrite changes nothing.
  claim every id, segment in segments {
    if result[id] is :changed(_) {
      result[id] == outcome(segment, [texts_for(id, segment, rewrites)[0]])
    }
  }

  var returned = List.filled(segments.size, List<Text>())
  for at, rewrite in rewrites {
    invariant every id, segment in segments {
      returned[id] == texts_for(id, segment, rewrites[..at])
    }

    if rewrite.is_for(segments) { returned[rewrite.id].push(rewrite.text) }
  }

  List.filled_by(segments.size, id => outcome(segments[id], returned[id]))
}

fn outcome(segment: Segment, texts: [Text]) -> Outcome {
  claim is_right_outcome(result, segment, texts)

  text = texts.first() else return :kept(:not_returned)

  // Picking one would make the document depend on the order in which they arrived.
  if texts.any(other => other != text) { return :kept(:conflicting) }
  if text == segment.text { return :unchanged }

  pieces = checking.checked_pieces(text, segment.text, segment.placeholders) catch problem {
    return :kept(:rejected(problem))
  }

  :changed(pieces)
}
