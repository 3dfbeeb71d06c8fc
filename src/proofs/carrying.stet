// Terms and lemmas for the claims about carrying.

part of carrying

proof fn verdict_is_right(
  earlier: [Segment],
  returned: [Rewrite],
  edited: [Segment],
  j: Int,
  versions: Versions,
  translations: [Translation],
  found: Best?,
) {
  require 0 <= j < edited.size, versions.stands_for(earlier, edited)
  require are_translations(translations, earlier, returned)
  require versions.is_best(found, j, translations.map(translation => translation.wording))

  claim match verdict(edited[j], found, translations) {
    :pending(reason) => entitlement.is_true_reason(reason, earlier, returned, edited, j)
    :carried(carried) => found is some(best)
      and entitlement.is_carried_from(best.earliest, carried.text, earlier, returned, edited, j)
      and carried.score == best.score
      and (carried.score < 2) == entitlement.is_doubtful(earlier, edited, j)
  }
}
