// Decides which translations of an earlier version are carried over to an edited one.

import ./candidates { Best, Versions }
import ./reading
import ./rewrites
import ./segments { Rewrite, Segment }

// The first three lists are in the edited version's order, and have its ids.
pub data Carryover {
  carried: List<Rewrite>,
  to_translate: List<Pending>,  // The segments that got no rewrite.
  to_proofread: List<Int>,      // Those that got one, but don't have both of their old neighbors.
  left_over: List<Rewrite>,     // The given rewrites that served no segment, in the order given.
}

pub data Pending { id: Int, reason: PendingReason }

// Why nothing was carried to a segment.
pub type PendingReason = new | untranslated | ambiguous

pub Pending is Shown {
  fn text(self) -> Text { "segment {@id} needs translating: {@reason}" }
}

pub PendingReason is Shown {
  fn text(self) -> Text {
    match self {
      :new => "no earlier segment reads the same"
      :untranslated => "the earlier segments that fit it best have no translation"
      :ambiguous => "the earlier segments that fit it best don't share one translation"
    }
  }
}

type Verdict = carried(Carried) | pending(PendingReason)

type Carried { text: Text, score: Int }

pub fn carry_over(earlier: [Segment], returned: [Rewrite], edited: [Segment]) -> Carryover {
  translations = translations_of(earlier, returned)
  versions = Versions(earlier, edited)
  best = versions.best(wordings_of(translations))

  var carried = List<Rewrite>(), to_translate = List<Pending>(), to_proofread = List<Int>()
  var scores = List<Int?>()
  for id, segment in edited {
    match verdict(segment, best[id], earlier, translations) {
      :carried(Carried { text, score }) => {
        carried.push(segment.rewritten(text))
        if score < 2 { to_proofread.push(id) }
        scores.push(score)
      }
      :pending(reason) => {
        to_translate.push(Pending { id, reason })
        scores.push(none)
      }
    }
  }

  // A segment that counted for a carried one has a translation, so each of its rewrites is that.
  counted = versions.counted(scores)
  left_over = returned.filter(rewrite => not (rewrite.is_for(earlier) and counted[rewrite.id]))
  Carryover { carried, to_translate, to_proofread, left_over }
}

// The text that rebuilding would accept for each segment, if there is one.
fn translations_of(earlier: [Segment], returned: [Rewrite]) -> List<Text?> {
  outcomes = rewrites.outcomes(earlier, returned)
  var translations = List<Text?>.filled(earlier.size, none)
  for rewrite in returned {
    if rewrite.is_for(earlier) and outcomes[rewrite.id] is not :kept(_) {
      translations[rewrite.id] = rewrite.text
    }
  }

  translations
}

// Two segments get the same number if their translations read the same, or if neither has one.
fn wordings_of(translations: [Text?]) -> List<Int> {
  reading.numbered(translations.map(found => found.map(text => reading.collapsed(text))))
}

fn verdict(segment: Segment, found: Best?, earlier: [Segment], translations: [Text?]) -> Verdict {
  best = found else return :pending(:new)
  if not best.is_agreed { return :pending(:ambiguous) }
  translation = translations[best.earliest] else return :pending(:untranslated)

  // A passage that was left as it was keeps the edited version's own line breaks.
  is_unchanged = translation == earlier[best.earliest].text
  :carried(Carried {
    text: if is_unchanged { segment.text } else { translation },
    score: best.score,
  })
}
