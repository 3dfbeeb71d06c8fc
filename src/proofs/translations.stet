// Terms for the claims about translations.

part of translations

pub spec fn are_translations(
  translations: [Translation],
  earlier: [Segment],
  returned: [Rewrite],
) -> Bool {
  translations.size == earlier.size and every i, one in translations {
    text = entitlement.translation(earlier, returned, i)
    describes(one.accepted, earlier[i], text) and every k, other in translations {
      (one.wording == other.wording) == agree(text, entitlement.translation(earlier, returned, k))
    }
  }
}

spec fn describes(accepted: Accepted, segment: Segment, translation: Text?) -> Bool {
  match accepted {
    :nothing => translation is none
    :own_text => translation == segment.text
    :new_text(text) => translation == text and text != segment.text
  }
}

spec fn agree(a: Text?, b: Text?) -> Bool {
  match (a, b) {
    (some(first), some(second)) => squeezed(first.bytes) == squeezed(second.bytes)
    (none, none) => true
    else => false
  }
}
