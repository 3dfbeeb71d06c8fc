// Decides which translations of an earlier version are carried over to an edited one.

part proofs/carrying

import ./candidates { Best, Versions }
import ./entitlement
import ./likeness
import ./numbering
import ./segments { Rewrite, Segment }
import ./translations { Translation, translations_of }

// The first three lists are in the edited version's order, and have its ids.
pub data Carryover {
  carried: List<Rewrite>,
  to_translate: List<Pending>,  // The segments that got no rewrite.
  to_proofread: List<Int>,      // Those that got one, but don't have both of their old neighbors.
  left_over: List<Rewrite>,     // The given rewrites that served no segment, in the order given.
}

pub data Pending { id: Int, reason: PendingReason }

// Why nothing was carried to a segment.
pub type PendingReason = new | untranslated | ambiguous

pub Pending is Shown {
  fn text(self) -> Text { "segment {@id} needs translating: {@reason}" }
}

pub PendingReason is Shown {
  fn text(self) -> Text {
    match self {
      :new => "no earlier segment reads the same"
      :untranslated => "the earlier segments that fit it best have no translation"
      :ambiguous => "the earlier segments that fit it best don't share one translation"
    }
  }
}

// What an edited segment gets. The score is that of the candidates that count for it.
type Verdict = carried(Carried) | pending(PendingReason)

type Carried { text: Str, score: Int }

pub fn carry_over(earlier: [Segment], returned: [Rewrite], edited: [Segment]) -> Carryover {
  proved require numbering.is_numbered(edited)
  claim entitlement.is_right(result, earlier, returned, edited)

  versions = Versions(earlier, edited)
  verdicts = verdicts_on(earlier, returned, edited, versions)
  lists = listed(verdicts, edited)
  proof lists_are_right(lists, verdicts, earlier, returned, edited)

  // A segment that counted for a carried one has a translation, so each of its rewrites is that.
  served = versions.which_served(verdicts.map(score_of))
  prove every i in 0..earlier.size {
    served[i] == lists.carried.any(rewrite => likeness.counts(earlier, i, edited, rewrite.id))
  }

  proof serving_goes_by_segments(served, lists.carried, earlier, returned, edited)
  left_over = returned.filter(rewrite => not (rewrite.is_for(earlier) and served[rewrite.id]))
  Carryover { ..lists, left_over }
}

fn verdicts_on(
  earlier: [Segment],
  returned: [Rewrite],
  edited: [Segment],
  versions: Versions,
) -> List<Verdict> {
  proved require versions.stands_for(earlier, edited)
  claim result.size == edited.size
  claim every j, found in result { is_right_verdict(found, earlier, returned, edited, j) }

  translations = translations_of(earlier, returned)
  best = versions.best(translations.map(translation => translation.wording))
  List.filled_by(edited.size, id => verdict(edited[id], best[id], translations))
}

fn verdict(segment: Segment, found: Best?, translations: [Translation]) -> Verdict {
  best = found else return :pending(:new)
  if not best.is_agreed { return :pending(:ambiguous) }
  match translations[best.earliest].accepted {
    :nothing => :pending(:untranslated)
    // A passage that was left as it was keeps the edited version's own line breaks.
    :own_text => :carried(Carried { text: segment.text, score: best.score })
    :new_text(text) => :carried(Carried { text, score: best.score })
  }
}

fn score_of(found: Verdict) -> Int? {
  match found {
    :carried(carried) => carried.score
    :pending(_) => none
  }
}

// Fills in the three lists that go by the edited segments, and leaves nothing over.
fn listed(verdicts: [Verdict], edited: [Segment]) -> Carryover {
  proved require verdicts.size == edited.size, numbering.is_numbered(edited)
  claim lists_verdicts(result, verdicts, edited, edited.size)

  var lists = Carryover { carried: [], to_translate: [], to_proofread: [], left_over: [] }
  for id, found in verdicts {
    invariant lists_verdicts(lists, verdicts, edited, id)

    match found {
      :carried(Carried { text, score }) => {
        lists.carried.push(edited[id].rewritten(text))
        if score < 2 { lists.to_proofread.push(id) }
      }
      :pending(reason) => lists.to_translate.push(Pending { id, reason })
    }
  }

  lists
}
