// Laws about extracting and then rebuilding. This file has no `pub module` line, so the package's
// users can't import it.

import ./passages { Element, Rebuilt, Role }
import ./src/rewrites

// The package is generic, so its proofs need a tag. This one can have any role.
pub data Tag { role: Role, attributes: Text }

fn role_of(tag: Tag) -> Role { tag.role }

pub fn return_unchanged(document: Element<Tag>) -> Rebuilt<Tag> {
  claim result.document == document
  claim result.kept.is_empty() and result.unmatched.is_empty()

  extraction = passages.extract(document, role_of)
  returned = extraction.segments.map(segment => segment.rewritten(segment.text))

  // Each segment has a rewrite, which is the one at its own position.
  prove every id, segment in extraction.segments {
    returned[id].id == id and rewrites.texts_for(id, segment, returned).has(returned[id].text)
  }

  extraction.rebuild(returned)
}
