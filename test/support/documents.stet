// Builds the scripts' documents, in which an element's tag is just its role.

import passages { Element, Extraction, Node, Role, element }

pub fn role_of(role: Role) -> Role { role }

pub fn document_of(take children: List<Node<Role>>) -> Element<Role> {
  Element { tag: :block, children }
}

pub fn text_in(role: Role, text: Str) -> Node<Role> { element(role, [:text(text)]) }

// Each text is a paragraph.
pub fn extracted(texts: [Text]) -> Extraction<Role> {
  passages.extract(document_of(texts.map(text => text_in(:block, text))), role_of)
}
