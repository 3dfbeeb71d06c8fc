// Decides which translations of an earlier version are carried over to an edited one.

part proofs/carrying

import ./candidates { Best, Versions }
import ./entitlement
import ./likeness
import ./segments { Rewrite, Segment }
import ./translations { Translation, are_translations, translations_of }

// The first three lists are in the edited version's order, and have its ids.
pub data Carryover {
  carried: List<Rewrite>,
  to_translate: List<Pending>,  // The segments that got no rewrite.
  to_proofread: List<Int>,      // Those that got one, but don't have both of their old neighbors.
  left_over: List<Rewrite>,     // The given rewrites that served no segment, in the order given.
}

pub data Pending { id: Int, reason: PendingReason }

// Why nothing was carried to a segment.
pub type PendingReason = new | untranslated | ambiguous

pub Pending is Shown {
  fn text(self) -> Text { "segment {@id} needs translating: {@reason}" }
}

pub PendingReason is Shown {
  fn text(self) -> Text {
    match self {
      :new => "no earlier segment reads the same"
      :untranslated => "the earlier segments that fit it best have no translation"
      :ambiguous => "the earlier segments that fit it best don't share one translation"
    }
  }
}

type Verdict = carried(Carried) | pending(PendingReason)

type Carried { text: Text, score: Int }

pub fn carry_over(earlier: [Segment], returned: [Rewrite], edited: [Segment]) -> Carryover {
  proved require segments.is_numbered(edited)
  claim entitlement.is_right(result, earlier, returned, edited)

  translations = translations_of(earlier, returned)
  versions = Versions(earlier, edited)
  best = versions.best(translations.map(translation => translation.wording))

  var carried = List<Rewrite>(), to_translate = List<Pending>(), to_proofread = List<Int>()
  var scores = List<Int?>()
  for id, segment in edited {
    invariant scores.size == id
    invariant entitlement.are_rising(carried.map(rewrite => rewrite.id), id)
    invariant entitlement.are_rising(to_translate.map(pending => pending.id), id)
    invariant every j in 0..id {
      carried.any(rewrite => rewrite.id == j) == (scores[j] is not none)
        and to_translate.any(pending => pending.id == j) == (scores[j] is none)
    }

    invariant every j in 0..id { scores[j] is none or scores[j] == best[j]?.score }
    invariant every rewrite in carried {
      entitlement.is_rightly_carried(rewrite, earlier, returned, edited)
    }

    // Each segment that got no rewrite has a true reason.
    invariant every pending in to_translate {
      entitlement.is_true_reason(pending.reason, earlier, returned, edited, pending.id)
    }

    invariant to_proofread
      == carried.map(rewrite => rewrite.id).filter(j => entitlement.is_doubtful(earlier, edited, j))

    proof verdict_is_right(earlier, returned, edited, id, versions, translations, best[id])
    match verdict(segment, best[id], translations) {
      :carried(Carried { text, score }) => {
        carried.push(segment.rewritten(text))
        if score < 2 { to_proofread.push(id) }
        scores.push(score)
      }
      :pending(reason) => {
        to_translate.push(Pending { id, reason })
        scores.push(none)
      }
    }
  }

  // A segment that counted for a carried one has a translation, so each of its rewrites is that.
  counted = versions.counted(scores)
  prove every i in 0..earlier.size {
    counted[i] == carried.any(rewrite => likeness.counts(earlier, i, edited, rewrite.id))
  }

  prove every i in 0..earlier.size {
    if counted[i] { entitlement.translation(earlier, returned, i) is not none }
  }

  prove every given in returned {
    (given.is_for(earlier) and counted[given.id])
      == entitlement.has_served(given, earlier, returned, edited, carried)
  }

  left_over = returned.filter(rewrite => not (rewrite.is_for(earlier) and counted[rewrite.id]))
  Carryover { carried, to_translate, to_proofread, left_over }
}

fn verdict(segment: Segment, found: Best?, translations: [Translation]) -> Verdict {
  best = found else return :pending(:new)
  if not best.is_agreed { return :pending(:ambiguous) }
  match translations[best.earliest].accepted {
    :nothing => :pending(:untranslated)
    // A passage that was left as it was keeps the edited version's own line breaks.
    :own_text => :carried(Carried { text: segment.text, score: best.score })
    :new_text(text) => :carried(Carried { text, score: best.score })
  }
}
