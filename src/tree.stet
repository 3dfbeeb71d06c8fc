// The document tree. A Tag is whatever the caller keeps for an element, such as its kind and its
// attributes. The package only classifies tags and copies them.

pub type Node<Tag: Owned> = text(Text) | element(Element<Tag>)

pub data Element<Tag: Owned> { tag: Tag, children: List<Node<Tag>> }

// How a kind of element takes part in the text.
pub type Role =
  | block  // A paragraph or a list item. It ends a passage, and holds passages of its own.
  | inline  // A link. Its words belong to the passage, between the two ends of a pair.
  | optional_inline  // Emphasis. It's inline, but a rewrite may leave its pair out.
  | embedded  // A footnote or an image. It's a single placeholder, and holds passages of its own.
  | protected_inline  // A command's name. It's a single placeholder, and is never looked into.
  | protected_block  // A code listing. It ends a passage, and is never looked into.

pub fn Role.ends_passage(self) -> Bool { self is :block | :protected_block }
