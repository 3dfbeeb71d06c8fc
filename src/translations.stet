// What each segment of an earlier version has for a translation.

part proofs/translations

import ./entitlement
import ./reading
import ./rewrites
import ./segments { Rewrite, Segment }
import ./spacing { squeezed }

// Two segments have the same `wording` if their translations read the same, or if neither has one.
pub data Translation { accepted: Accepted, wording: Int }

// What rebuilding would accept for a segment. A new text is borrowed from its rewrite.
pub type Accepted = nothing | own_text | new_text(Str)

// Has an item for each earlier segment. Texts are compared here, just once, since a long passage
// may be carried to many short ones.
pub fn translations_of(earlier: [Segment], returned: [Rewrite]) -> List<Translation> {
  claim are_translations(result, earlier, returned)

  all = accepted_for(earlier, returned)
  wordings = reading.numbered(List.filled_by(all.size, i => reading_of(all[i], earlier[i])))
  List.filled_by(all.size, i => Translation { accepted: all[i], wording: wordings[i] })
}

fn accepted_for(earlier: [Segment], returned: [Rewrite]) -> List<Accepted> {
  claim result.size == earlier.size
  claim every i, accepted in result {
    describes(accepted, earlier[i], entitlement.translation(earlier, returned, i))
  }

  outcomes = rewrites.outcomes(earlier, returned)

  var all = List<Accepted>.filled(earlier.size, :nothing)
  for at, rewrite in returned {
    invariant every i, segment in earlier {
      latest = rewrites.texts_for(i, segment, returned[..at]).last()
      describes(all[i], segment, if outcomes[i] is :kept(_) { none } else { latest })
    }

    if not rewrite.is_for(earlier) { continue }
    match outcomes[rewrite.id] {
      :unchanged => all[rewrite.id] = :own_text
      :changed(_) => all[rewrite.id] = :new_text(rewrite.text)
      :kept(_) => {}
    }
  }

  all
}

fn reading_of(accepted: Accepted, segment: Segment) -> List<u8>? {
  match accepted {
    :nothing => none
    :own_text => reading.collapsed(segment.text)
    :new_text(text) => reading.collapsed(text)
  }
}
