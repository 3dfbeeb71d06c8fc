// What each edited segment is entitled to, and which rewrites are left over. This is only for
// claims. As in likeness.stet, `i` is an earlier segment's id, and `j` is an edited one's.

part proofs/entitlement

import ./carrying { Carryover, PendingReason }
import ./likeness { counts, is_candidate, score }
import ./rewrites
import ./segments { Rewrite, Segment }
import ./spacing { squeezed }

pub spec fn translation(earlier: [Segment], returned: [Rewrite], i: Int) -> Text? {
  segment = try earlier.get(i)
  if not rewrites.is_usable(i, segment, returned) { return none }
  rewrites.texts_for(i, segment, returned)[0]
}

// All the candidates that count have translations, which read the same as this text.
pub spec fn agree_on(
  text: Text,
  earlier: [Segment],
  returned: [Rewrite],
  edited: [Segment],
  j: Int,
) -> Bool {
  every i in 0..earlier.size {
    if counts(earlier, i, edited, j) {
      translation(earlier, returned, i) is some(other)
        and squeezed(other.bytes) == squeezed(text.bytes)
    }
  }
}

// This is the text to carry to segment j, and it comes from segment i.
pub spec fn is_carried_from(
  i: Int,
  text: Text,
  earlier: [Segment],
  returned: [Rewrite],
  edited: [Segment],
  j: Int,
) -> Bool {
  counts(earlier, i, edited, j)
    and (every other in 0..i { not counts(earlier, other, edited, j) })
    and translation(earlier, returned, i) is some(found)
    and agree_on(found, earlier, returned, edited, j)
    and text == if found == earlier[i].text { edited[j].text } else { found }
}

pub spec fn is_true_reason(
  reason: PendingReason,
  earlier: [Segment],
  returned: [Rewrite],
  edited: [Segment],
  j: Int,
) -> Bool {
  match reason {
    :new => every i in 0..earlier.size { not is_candidate(earlier, i, edited, j) }
    :untranslated => (any i in 0..earlier.size { is_candidate(earlier, i, edited, j) })
      and every i in 0..earlier.size {
        if counts(earlier, i, edited, j) { translation(earlier, returned, i) is none }
      }
    :ambiguous => any i in 0..earlier.size {
      counts(earlier, i, edited, j)
        and translation(earlier, returned, i) is some(found)
        and not agree_on(found, earlier, returned, edited, j)
    }
  }
}

// Each edited segment is in just one of the first two lists, and they're in order.
pub spec fn lists_each_once(lists: Carryover, edited: [Segment]) -> Bool {
  are_rising(lists.carried.map(rewrite => rewrite.id), edited.size)
    and are_rising(lists.to_translate.map(pending => pending.id), edited.size)
    and every j in 0..edited.size {
      lists.carried.any(rewrite => rewrite.id == j)
        != lists.to_translate.any(pending => pending.id == j)
    }
}

pub spec fn are_rising(ids: [Int], end: Int) -> Bool {
  (every id in ids { 0 <= id < end }) and every later in 0..ids.size {
    every at in 0..later { ids[at] < ids[later] }
  }
}

pub spec fn is_rightly_carried(
  rewrite: Rewrite,
  earlier: [Segment],
  returned: [Rewrite],
  edited: [Segment],
) -> Bool {
  edited.get(rewrite.id) is some(segment)
    and rewrite.source == segment.text
    and any i in 0..earlier.size {
      is_carried_from(i, rewrite.text, earlier, returned, edited, rewrite.id)
    }
}

pub spec fn is_doubtful(earlier: [Segment], edited: [Segment], j: Int) -> Bool {
  any i in 0..earlier.size {
    counts(earlier, i, edited, j) and score(earlier, i, edited, j) < 2
  }
}

// It's the translation of a candidate that counted for a carried segment.
pub spec fn has_served(
  given: Rewrite,
  earlier: [Segment],
  returned: [Rewrite],
  edited: [Segment],
  carried: [Rewrite],
) -> Bool {
  earlier.get(given.id) is some(segment)
    and given.source == segment.text
    and translation(earlier, returned, given.id) == given.text
    and carried.any(rewrite => counts(earlier, given.id, edited, rewrite.id))
}

pub spec fn is_right(
  lists: Carryover,
  earlier: [Segment],
  returned: [Rewrite],
  edited: [Segment],
) -> Bool {
  lists_each_once(lists, edited)
    and (every rewrite in lists.carried { is_rightly_carried(rewrite, earlier, returned, edited) })
    and (every pending in lists.to_translate {
      is_true_reason(pending.reason, earlier, returned, edited, pending.id)
    })
    and lists.to_proofread
      == lists.carried.map(rewrite => rewrite.id).filter(j => is_doubtful(earlier, edited, j))
    and lists.left_over
      == returned.filter(given => not has_served(given, earlier, returned, edited, lists.carried))
}
