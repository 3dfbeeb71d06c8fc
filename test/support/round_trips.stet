// Extracts and rebuilds a document, and panics if it comes back wrong.

import passages { Element, Node, Role, element }
import ./documents { document_of, role_of }

// Each segment is returned as it was, and then with a change.
pub fn check_round_trip(document: Element<Role>, segment_count: Int) {
  extraction = passages.extract(document, role_of)
  segments = extraction.segments
  if segments.size != segment_count { panic("there are {segments.size} segments") }

  same = extraction.rebuild(segments.map(segment => segment.rewritten(segment.text)))
  if same.document != document { panic("the unchanged document differs") }

  texts = segments.map(segment => "{segment.text}!")
  changed = extraction.rebuild(segments.map(segment => segment.rewritten(texts[segment.id])))
  if passages.extract(changed.document, role_of).segments.map(segment => segment.text) != texts {
    panic("a rewrite wasn't applied")
  }
}

pub fn check_deep(role: Role, depth: Size, segment_count: Int) {
  var nodes = List<Node<Role>>()
  for _ in 0..depth {
    nodes.push(:text("word"))
    outer = element(role, replace(edit nodes, []))
    nodes.push(outer)
  }

  check_round_trip(document_of(nodes), segment_count)
}
