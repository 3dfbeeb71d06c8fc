// Extracts whole passages from a document tree, with numbered placeholders for inline markup, and
// rebuilds the tree from rewritten passages whose placeholders may have moved.

pub module

import ./src/checking
import ./src/outline { Part }
import ./src/segments
import ./src/tree

pub type Node<Tag: Owned> = tree.Node<Tag>
pub type Element<Tag: Owned> = tree.Element<Tag>
pub type Role = tree.Role
pub type Segment = segments.Segment
pub type Anchor = segments.Anchor
pub type Placeholder = checking.Placeholder

// A document's segments, along with a copy of the document to rebuild from.
pub type Extraction<Tag: Owned> { root: Part<Tag>, pub readonly segments: List<Segment> }

// A short way to write a node that's an element.
pub fn element<Tag: Owned>(take tag: Tag, take children: List<Node<Tag>> = []) -> Node<Tag> {
  :element(Element { tag, children })
}

// The same tree and roles always give the same segments, so a program that gets its rewrites days
// later can just extract again.
pub fn extract<Tag: Owned + Copy>(
  document: Element<Tag>,
  role_of: pure fn(Tag) -> Role,
) -> Extraction<Tag> {
  root = outline.outline(document, role_of)
  found = segments.segments_of(root)
  Extraction { root, segments: found }
}
