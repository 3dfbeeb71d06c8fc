// A tree with its classification applied. Extracting and rebuilding both work from the outline, so
// they can't disagree on what's protected or where a passage ends.

import ./tree { Element, Node, Role }

pub type Part<Tag: Owned> =
  | text(Text)
  | span(Span<Tag>)            // In a passage, this is a pair.
  | container(Container<Tag>)  // In a passage, this and the next are single placeholders.
  | sealed(Element<Tag>)

pub data Span<Tag: Owned> { tag: Tag, is_optional: Bool, parts: List<Part<Tag>> }

// An element that holds passages of its own.
pub data Container<Tag: Owned> { tag: Tag, runs: List<Run<Tag>> }

// A block, or all the siblings between two blocks. It's a passage if it has words of its own.
pub data Run<Tag: Owned> { parts: List<Part<Tag>>, is_passage: Bool }

// The root holds the passages whatever its role is, unless it's protected.
pub fn outline<Tag: Owned + Copy>(root: Element<Tag>, role_of: pure fn(Tag) -> Role) -> Part<Tag> {
  match role_of(root.tag) {
    :protected_inline | :protected_block => :sealed(root)
    :block | :inline | :optional_inline | :embedded => :container(container_of(root, role_of))
  }
}

fn container_of<Tag: Owned + Copy>(
  element: Element<Tag>,
  role_of: pure fn(Tag) -> Role,
) -> Container<Tag> {
  var runs = List<Run<Tag>>(), pending = List<Part<Tag>>()
  for child in element.children {
    part = part_of(child, role_of)
    if child is :element(inner) and role_of(inner.tag).ends_passage() {
      if not pending.is_empty() { runs.push(run_of(replace(edit pending, []))) }
      runs.push(run_of([part]))
    } else {
      pending.push(part)
    }
  }

  if not pending.is_empty() { runs.push(run_of(pending)) }
  Container { tag: element.tag, runs }
}

fn part_of<Tag: Owned + Copy>(node: Node<Tag>, role_of: pure fn(Tag) -> Role) -> Part<Tag> {
  element = match node {
    :text(text) => return :text(text)
    :element(element) => element
  }

  role = role_of(element.tag)
  match role {
    :protected_inline | :protected_block => :sealed(element)
    :block | :embedded => :container(container_of(element, role_of))
    // An empty one, such as an anchor or a line break, isn't a pair, so no words can be put in it.
    :inline | :optional_inline if element.children.is_empty() => {
      :container(Container { tag: element.tag, runs: [] })
    }
    :inline | :optional_inline => {
      parts = element.children.map(child => part_of(child, role_of))
      :span(Span { tag: element.tag, is_optional: role == :optional_inline, parts })
    }
  }
}

fn run_of<Tag: Owned>(take parts: List<Part<Tag>>) -> Run<Tag> {
  is_passage = has_words(parts)
  Run { parts, is_passage }
}

fn has_words<Tag: Owned>(parts: [Part<Tag>]) -> Bool {
  parts.any(part => match part {
    :text(text) => not text.is_blank()
    :span(span) => has_words(span.parts)
    :container(_) | :sealed(_) => false
  })
}
