// Terms and lemmas for the claims about carrying.

part of carrying

spec fn are_wordings(wordings: [Int], translations: [Text?]) -> Bool {
  wordings.size == translations.size and every a in 0..wordings.size {
    every b in 0..wordings.size {
      (wordings[a] == wordings[b]) == match (translations[a], translations[b]) {
        (some(first), some(second)) =>
          spacing.squeezed(first.bytes) == spacing.squeezed(second.bytes)
        (none, none) => true
        else => false
      }
    }
  }
}

proof fn verdict_is_right(
  earlier: [Segment],
  returned: [Rewrite],
  edited: [Segment],
  j: Int,
  versions: Versions,
  translations: [Text?],
  are_unchanged: [Bool],
  wordings: [Int],
  found: Best?,
) {
  require 0 <= j < edited.size, versions.stands_for(earlier, edited)
  require translations.size == earlier.size, are_wordings(wordings, translations)
  require every i, text in translations { text == entitlement.translation(earlier, returned, i) }
  require are_unchanged.size == earlier.size
  require every i, segment in earlier { are_unchanged[i] == (translations[i] == segment.text) }
  require versions.is_best(found, j, wordings)

  claim match verdict(edited[j], found, translations, are_unchanged) {
    :pending(reason) => entitlement.is_true_reason(reason, earlier, returned, edited, j)
    :carried(carried) => found is some(best)
      and entitlement.is_carried_from(best.earliest, carried.text, earlier, returned, edited, j)
      and carried.score == best.score
      and (carried.score < 2) == entitlement.is_doubtful(earlier, edited, j)
  }
}
