// Laws about extracting, carrying over and rebuilding. This file has no `pub module` line, so the
// package's users can't import it.

part src/proofs/proved

import ./passages { Carryover, Element, Node, Rebuilt, Rewrite, Role }
import ./src/entitlement
import ./src/holding
import ./src/likeness
import ./src/numbering
import ./src/outline { Part }
import ./src/placing
import ./src/protection { copies }
import ./src/rewrites { Outcome }
import ./src/segments { Segment }
import ./src/views

// The package is generic, so its proofs need a tag. This one can have any role.
pub data Tag { role: Role, attributes: Text }

fn role_of(tag: Tag) -> Role { tag.role }

pub fn return_unchanged(document: Element<Tag>) -> Rebuilt<Tag> {
  claim result.document == document
  claim result.kept.is_empty() and result.unmatched.is_empty()

  extraction = passages.extract(document, role_of)
  returned = extraction.segments.map(segment => segment.rewritten(segment.text))

  // Each segment has a rewrite, which is the one at its own position.
  prove every id, segment in extraction.segments {
    returned[id].id == id and rewrites.texts_for(id, segment, returned).has(returned[id].text)
  }

  extraction.rebuild(returned)
}

// A file in which nothing has been translated yet deletes nothing.
pub fn return_untranslated(document: Element<Tag>, returned: [Rewrite]) -> Rebuilt<Tag> {
  claim if every rewrite in returned { holding.shows_nothing(rewrite.text) } {
    result.document == document
  }

  passages.extract(document, role_of).rebuild(returned)
}

pub data Round { carryover: Carryover, rebuilt: Rebuilt<Tag> }

// Rebuilding the edited version uses every carried rewrite, and only lacks what's to translate.
pub fn rebuild_carried(first: Element<Tag>, returned: [Rewrite], second: Element<Tag>) -> Round {
  claim result.rebuilt.unmatched.is_empty()
  claim every kept in result.rebuilt.kept { kept.reason == :not_returned }
  claim every id: Int {
    result.rebuilt.kept.any(kept => kept.id == id)
      == result.carryover.to_translate.any(pending => pending.id == id)
  }

  edited = passages.extract(second, role_of)
  carryover = passages.extract(first, role_of).carry_over(returned, edited)
  prove every id, segment in edited.segments {
    if carryover.to_translate.any(pending => pending.id == id) {
      rewrites.texts_for(id, segment, carryover.carried).is_empty()
    } else {
      rewrites.is_usable(id, segment, carryover.carried)
    }
  } by {
    entitlement.has_one_text(id, segment, carryover.carried, edited.segments.size)
  }

  Round { carryover, rebuilt: edited.rebuild(carryover.carried) }
}

// If nothing was edited, the carried rewrites rebuild the same tree as the given ones.
pub fn carry_unedited(document: Element<Tag>, returned: [Rewrite]) -> Bool {
  claim result

  extraction = passages.extract(document, role_of)
  carried = extraction.carry_over(returned, extraction).carried
  from_carried = extraction.rebuild(carried).document
  from_given = extraction.rebuild(returned).document

  spec all = extraction.segments
  prove likeness.read_same_throughout(all, all)
  prove every id, segment in all {
    entitlement.translation(all, carried, id) == entitlement.translation(all, returned, id)
  } by {
    entitlement.has_one_text(id, segment, carried, all.size)
    prove likeness.counts(all, id, all, id)
  }

  // `rebuild`'s claims only mention these, so a proof can't use them until they're known to return.
  ours = rewrites.outcomes(extraction.segments, carried)
  given = rewrites.outcomes(extraction.segments, returned)
  prove every root: Part<Tag> {
    identical(placing.expected(root, ours, 0), placing.expected(root, given, 0))
  } by {
    placing.only_changes_matter(root, ours, given, 0)
  }

  proof placing.tokens_fix_the_tree<Tag>(:element(from_carried), :element(from_given), [], [])
  from_carried == from_given
}

spec fn differ_only_in_hints(first: [Segment], second: [Segment]) -> Bool {
  first.size == second.size
    and every id, segment in first { second[id] == Segment { ..segment, hints: second[id].hints } }
}

// `rebuild` is held to these rules for each segment's outcome, which ignore its hints.
pub proof fn outcomes_ignore_hints(segment: Segment, hints: List<Text>, returned: [Rewrite]) {
  spec other = Segment { ..segment, hints }

  claim rewrites.is_usable(segment.id, segment, returned)
    == rewrites.is_usable(other.id, other, returned)
  claim every outcome: Outcome {
    rewrites.is_right_outcome(outcome, segment, rewrites.texts_for(segment.id, segment, returned))
      == rewrites.is_right_outcome(outcome, other, rewrites.texts_for(other.id, other, returned))
  }
}

// So do the rules that `carry_over` is held to.
pub proof fn carrying_ignores_hints(
  lists: Carryover,
  earlier: [Segment],
  other_earlier: [Segment],
  returned: [Rewrite],
  edited: [Segment],
  other_edited: [Segment],
) {
  require differ_only_in_hints(earlier, other_earlier), differ_only_in_hints(edited, other_edited)
  require entitlement.is_right(lists, earlier, returned, edited)
  claim entitlement.is_right(lists, other_earlier, returned, other_edited)

  prove every i: Int {
    entitlement.translation(earlier, returned, i)
      == entitlement.translation(other_earlier, returned, i)
  }

  prove every i in -1..=earlier.size {
    every j in -1..=edited.size {
      likeness.is_candidate(earlier, i, edited, j)
        == likeness.is_candidate(other_earlier, i, other_edited, j)
    }
  }

  prove likeness.read_same_throughout(earlier, edited)
    == likeness.read_same_throughout(other_earlier, other_edited)
  prove every i in 0..earlier.size {
    every j in 0..edited.size {
      likeness.score(earlier, i, edited, j) == likeness.score(other_earlier, i, other_edited, j)
    }
  }

  prove every i in 0..earlier.size {
    every j in 0..edited.size {
      likeness.counts(earlier, i, edited, j) == likeness.counts(other_earlier, i, other_edited, j)
    }
  }

  prove every j: Int {
    entitlement.is_doubtful(earlier, edited, j)
      == entitlement.is_doubtful(other_earlier, other_edited, j)
  }

  prove every rewrite in lists.carried {
    every i in 0..earlier.size {
      if entitlement.is_carried_from(i, rewrite.text, earlier, returned, edited, rewrite.id) {
        entitlement.is_carried_from(
          i, rewrite.text, other_earlier, returned, other_edited, rewrite.id,
        )
      }
    }
  }
}

spec fn is_protected(tag: Tag) -> Bool { tag.role is :protected_inline | :protected_block }

// Whatever comes back, no protected element is changed, lost, doubled or made up.
pub fn return_anything(document: Element<Tag>, returned: [Rewrite]) -> Rebuilt<Tag> {
  claim every element: Element<Tag> {
    if is_protected(element.tag) {
      copies(element, :element(result.document)) == copies(element, :element(document))
    }
  }

  passages.extract(document, role_of).rebuild(returned)
}

// Two nodes that differ only in their attributes, and in what's inside protected elements.
spec fn look_alike(first: Node<Tag>, second: Node<Tag>) -> Bool {
  match first {
    :text(_) => first == second
    :element(a) => {
      :element(b) = second else return false
      if a.tag.role != b.tag.role { return false }
      if is_protected(a.tag) { return true }
      a.children.size == b.children.size
        and every i in 0..a.children.size { look_alike(a.children[i], b.children[i]) }
    }
  }
}

// Whatever is protected, the same segments are sent out. This leaves out their anchors.
pub proof fn protected_content_is_hidden(a: Element<Tag>, b: Element<Tag>) {
  require look_alike(:element(a), :element(b))
  claim numbering.contents(passages.extract(a, role_of).segments)
    == numbering.contents(passages.extract(b, role_of).segments)

  if not is_protected(a.tag) { children_have_same_views(a, b) }
}
