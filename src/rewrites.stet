// Decides what becomes of each segment, given the rewrites that came back.

import ./checking { Problem }
import ./notation { Piece }
import ./segments { Rewrite, Segment }

// Why a segment was left in its original wording.
pub type Reason = not_returned | conflicting | rejected(Problem)

pub Reason is Shown {
  fn text(self) -> Text {
    match self {
      :not_returned => "no rewrite of it was returned"
      :conflicting => "different rewrites of it were returned"
      :rejected(problem) => "{problem}"
    }
  }
}

pub type Outcome = unchanged | changed(List<Piece>) | kept(Reason)

// Returns an outcome for each segment.
pub fn outcomes(segments: [Segment], rewrites: [Rewrite]) -> List<Outcome> {
  var returned = List.filled(segments.size, List<Text>())
  for rewrite in rewrites {
    if rewrite.is_for(segments) { returned[rewrite.id].push(rewrite.text) }
  }

  List.filled_by(segments.size, id => outcome(segments[id], returned[id]))
}

fn outcome(segment: Segment, texts: [Text]) -> Outcome {
  text = texts.first() else return :kept(:not_returned)

  // Picking one would make the document depend on the order in which they arrived.
  if texts.any(other => other != text) { return :kept(:conflicting) }
  if text == segment.text { return :unchanged }

  pieces = checking.checked_pieces(text, segment.placeholders) catch problem {
    return :kept(:rejected(problem))
  }

  :changed(pieces)
}
