// Terms and lemmas for the claims about carrying.

part of carrying

spec fn is_right_verdict(
  found: Verdict,
  earlier: [Segment],
  returned: [Rewrite],
  edited: [Segment],
  j: Int,
) -> Bool {
  match found {
    :pending(reason) => entitlement.is_true_reason(reason, earlier, returned, edited, j)
    :carried(carried) => any i in 0..earlier.size {
      entitlement.is_carried_from(i, carried.text, earlier, returned, edited, j)
        and carried.score == likeness.score(earlier, i, edited, j)
    }
  }
}

// The first three lists have just what the verdicts before `end` call for.
spec fn lists_verdicts(lists: Carryover, verdicts: [Verdict], edited: [Segment], end: Int) -> Bool {
  carried_ids = lists.carried.map(rewrite => rewrite.id)
  end <= verdicts.size == edited.size
    and entitlement.are_rising(carried_ids, end)
    and entitlement.are_rising(lists.to_translate.map(pending => pending.id), end)
    and (every j in 0..end {
      lists.carried.any(rewrite => rewrite.id == j) == (verdicts[j] is :carried(_))
        and lists.to_translate.any(pending => pending.id == j) == (verdicts[j] is :pending(_))
    })
    and (every rewrite in lists.carried {
      verdicts.get(rewrite.id) is some(:carried(carried))
        and rewrite.text == carried.text
        and rewrite.source == edited[rewrite.id].text
    })
    and (every pending in lists.to_translate {
      verdicts.get(pending.id) is some(:pending(reason)) and reason == pending.reason
    })
    and lists.to_proofread
      == carried_ids.filter(j => verdicts.get(j) is some(:carried(carried)) and carried.score < 2)
}

proof fn lists_are_right(
  lists: Carryover,
  verdicts: [Verdict],
  earlier: [Segment],
  returned: [Rewrite],
  edited: [Segment],
) {
  require lists_verdicts(lists, verdicts, edited, edited.size)
  require every j, found in verdicts { is_right_verdict(found, earlier, returned, edited, j) }

  claim every rewrite in lists.carried {
    entitlement.is_rightly_carried(rewrite, earlier, returned, edited)
  }

  claim lists.to_proofread == lists.carried
    .map(rewrite => rewrite.id)
    .filter(j => entitlement.is_doubtful(earlier, edited, j))

  prove every j, found in verdicts {
    if found is :carried(carried) {
      (carried.score < 2) == entitlement.is_doubtful(earlier, edited, j)
    }
  }
}

proof fn serving_goes_by_segments(
  served: [Bool],
  carried: [Rewrite],
  earlier: [Segment],
  returned: [Rewrite],
  edited: [Segment],
) {
  require every rewrite in carried {
    entitlement.is_rightly_carried(rewrite, earlier, returned, edited)
  }

  require served.size == earlier.size
  require every i in 0..earlier.size {
    served[i] == carried.any(rewrite => likeness.counts(earlier, i, edited, rewrite.id))
  }

  claim every given in returned {
    (given.is_for(earlier) and served[given.id])
      == entitlement.has_served(given, earlier, returned, edited, carried)
  }

  prove every i in 0..earlier.size {
    if served[i] { entitlement.translation(earlier, returned, i) is not none }
  }
}
