// Extracts whole passages from a document tree, with numbered placeholders for inline markup, and
// rebuilds the tree from rewritten passages whose placeholders may have moved.

pub module

import ./src/acceptance
import ./src/carrying
import ./src/entitlement
import ./src/extracting
import ./src/hinting
import ./src/holding
import ./src/notation
import ./src/numbering
import ./src/outline { Part }
import ./src/placing
import ./src/problems
import ./src/proofs/rewrapping
import ./src/protection
import ./src/rebuilding
import ./src/rewrites
import ./src/segments
import ./src/tree
import ./src/views

pub type Node<Tag: Owned> = tree.Node<Tag>
pub type Element<Tag: Owned> = tree.Element<Tag>
pub type Role = tree.Role
pub type Segment = segments.Segment
pub type Anchor = segments.Anchor
pub type Placeholder = notation.Placeholder
pub type Rewrite = segments.Rewrite
pub type Reason = rewrites.Reason
pub type Problem = problems.Problem
pub type Mark = notation.Mark
pub type Carryover = carrying.Carryover
pub type Pending = carrying.Pending
pub type PendingReason = carrying.PendingReason

// A document's segments, along with a copy of the document to rebuild from.
pub type Extraction<Tag: Owned> { root: Part<Tag>, pub readonly segments: List<Segment> }
  claim @root is :container(_) | :sealed(_)
  claim numbering.is_numbered(@segments)
  claim numbering.contents(@segments) == numbering.contents_in(views.of_part(@root))

pub data Rebuilt<Tag: Owned> {
  document: Element<Tag>,
  kept: List<Kept>,          // The segments that were left in their original wording, in order.
  unmatched: List<Rewrite>,  // The rewrites whose id and source aren't those of any segment.
}

pub data Kept { id: Int, reason: Reason }

pub Kept is Shown {
  fn text(self) -> Text { "segment {@id} was left as it was: {@reason}" }
}

// A short way to write a node that's an element.
pub fn element<Tag: Owned>(take tag: Tag, take children: List<Node<Tag>> = []) -> Node<Tag> {
  :element(Element { tag, children })
}

// The same tree and roles always give the same segments, so a program that gets its rewrites days
// later can just extract again.
pub fn extract<Tag: Owned + Copy>(
  document: Element<Tag>,
  role_of: pure fn(Tag) -> Role,
) -> Extraction<Tag> {
  claim never panics except ["deep recursion"]
  claim terminates
  claim identical(outline.original(result.root), :element(document))
  claim protection.seals(result.root, :element(document), role_of)
  claim numbering.contents(result.segments)
    == numbering.contents_in(views.of_document(document, role_of))

  claim every segment in result.segments {
    segment.hints.size == segment.placeholders.size
      and every hint in segment.hints { hint.char_count() <= hinting.max_hint_length }
  } by {
    numbering.segment_hints_fit(result.segments, views.of_part(result.root))
  }

  root = outline.outline(document, role_of)
  found = extracting.segments_of(root)
  Extraction { root, segments: found }
}

// Returns the document with every acceptable rewrite applied. The rewrites may be in any order.
// This can be called again, as for another language.
pub fn Extraction.rebuild<Tag: Owned + Copy>(self, returned: [Rewrite]) -> Rebuilt<Tag> {
  claim never panics except ["deep recursion"]
  claim terminates

  // Each accepted rewrite replaces its own passage, and nothing else changes.
  claim identical(
    placing.tokens(:element(result.document)),
    placing.expected(@root, rewrites.outcomes(@segments, returned), 0),
  )

  // With `extract`'s claims, this gives proved.stet's law that protected content survives.
  claim protection.preserves([:element(result.document)], [@root])

  // A segment is reported exactly when its own rewrites can't be used, whatever the others are.
  claim every id, segment in @segments {
    rewrites.is_usable(id, segment, returned) or result.kept.any(kept => kept.id == id)
  }

  claim every kept in result.kept {
    @segments.get(kept.id) is some(segment) and not rewrites.is_usable(kept.id, segment, returned)
  }

  // Each is reported once, in order, with a reason that's true of its rewrites.
  claim every i in 1..result.kept.size { result.kept[i - 1].id < result.kept[i].id }
  claim every kept in result.kept {
    @segments.get(kept.id) is some(segment)
      and rewrites.is_right_outcome(
        :kept(kept.reason),
        segment,
        rewrites.texts_for(kept.id, segment, returned),
      )
  }

  claim result.unmatched == returned.filter(rewrite => {
    not @segments.any(segment => segment.id == rewrite.id and segment.text == rewrite.source)
  })

  claim if every rewrite in returned {
    rewrite.text == rewrite.source or holding.shows_nothing(rewrite.text)
  } {
    identical(Node<Tag>.element(result.document), outline.original(@root))
  }

  outcomes = rewrites.outcomes(@segments, returned)
  :element(document) = rebuilding.rebuild(@root, outcomes) else panic("the root is an element")

  var kept = List<Kept>()
  for id, outcome in outcomes {
    if outcome is :kept(reason) { kept.push(Kept { id, reason }) }
  }

  Rebuilt { document, kept, unmatched: returned.filter(rewrite => not rewrite.is_for(@segments)) }
}

// Carries the rewrites that were made for this version of a document over to an edited version,
// and says what's left to translate and to proofread.
pub fn Extraction.carry_over(self, returned: [Rewrite], edited: Extraction<Tag>) -> Carryover {
  claim never panics
  claim terminates
  claim entitlement.is_right(result, @segments, returned, edited.segments)

  // Rebuilding the edited version accepts every carried rewrite.
  claim every rewrite in result.carried {
    edited.segments.get(rewrite.id) is some(segment)
      and rewrite.source == segment.text
      and acceptance.suits(rewrite.text, segment)
  } by {
    rewrapping.all_are_written(views.of_part(@root))
    rewrapping.all_are_written(views.of_part(edited.root))
    rewrapping.all_suit(result, @segments, returned, edited.segments)
  }

  carrying.carry_over(@segments, returned, edited.segments)
}
