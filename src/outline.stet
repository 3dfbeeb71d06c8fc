// A tree with its classification applied. Extracting and rebuilding both work from the outline, so
// they can't disagree on what's protected or where a passage ends.

import ./protection { copies_among, sealed_among, seals, stays_shut_among }
import ./tree { Element, Node, Role }
import ./views

pub type Part<Tag: Owned> =
  | text(Text)
  | span(Span<Tag>)            // In a passage, this is a pair.
  | container(Container<Tag>)  // In a passage, this and the next are single placeholders.
  | sealed(Element<Tag>)

pub data Span<Tag: Owned> { tag: Tag, is_optional: Bool, parts: List<Part<Tag>> }

// An element that holds passages of its own.
pub data Container<Tag: Owned> { tag: Tag, runs: List<Run<Tag>> }

// A block, or all the siblings between two blocks. It's a passage if it has words of its own.
pub data Run<Tag: Owned> { parts: List<Part<Tag>>, is_passage: Bool }

// The node that a part was made from.
pub spec fn original<Tag: Owned + Copy>(part: Part<Tag>) -> Node<Tag> {
  match part {
    :text(text) => :text(text)
    :sealed(element) => :element(element)
    :span(span) =>
      :element(Element { tag: span.tag, children: span.parts.map(inner => original(inner)) })
    :container(container) => {
      children = container.runs.flat_map(run => run.parts.map(inner => original(inner)))

      // They came from one list, so they always fit in one, but a spec has to cover any outline.
      fitted = if children.size <= Size.max_items() { children } else { [] }
      :element(Element { tag: container.tag, children: fitted })
    }
  }
}

// The root holds the passages whatever its role is, unless it's protected.
pub fn outline<Tag: Owned + Copy>(root: Element<Tag>, role_of: pure fn(Tag) -> Role) -> Part<Tag> {
  claim identical(original(result), :element(root))
  claim views.of_part(result) == views.of_document(root, role_of)
  claim seals(result, :element(root), role_of)

  match role_of(root.tag) {
    :protected_inline | :protected_block => :sealed(root)
    :block | :inline | :optional_inline | :embedded => :container(container_of(root, role_of))
  }
}

fn container_of<Tag: Owned + Copy>(
  element: Element<Tag>,
  role_of: pure fn(Tag) -> Role,
) -> Container<Tag> {
  spec siblings = element.children.map(child => views.of_node(child, role_of))

  claim identical(original(:container(result)), :element(element))
  claim result.runs.map(run => views.of_run(run)) == views.stretches(siblings)
  claim if not views.is_protected(views.role_for(element.tag, role_of)) {
    seals(:container(result), :element(element), role_of)
  }

  var runs = List<Run<Tag>>(), pending = List<Part<Tag>>()
  for at, child in element.children {
    invariant identical(
      runs.flat_map(run => run.parts.map(inner => original(inner)))
        + pending.map(inner => original(inner)),
      element.children[..at],
    )
    invariant pending.is_empty() == (at == 0 or siblings[at - 1].is_block)
    invariant views.stretches(siblings[..at])
      == runs.map(run => views.of_run(run))
        + if pending.is_empty() { [] } else { [views.stretch(views.of_parts(pending))] }
    invariant every wanted: Element<Tag> {
      if views.is_protected(views.role_for(wanted.tag, role_of)) {
        (every run in runs { stays_shut_among(wanted.tag, run.parts) })
          and stays_shut_among(wanted.tag, pending)
          and runs.sum(run => sealed_among(wanted, run.parts)) + sealed_among(wanted, pending)
            == copies_among(wanted, element.children[..at])
      }
    }

    part = part_of(child, role_of)
    if child is :element(inner) and role_of(inner.tag).ends_passage() {
      if not pending.is_empty() { runs.push(run_of(replace(edit pending, []))) }
      runs.push(run_of([part]))
    } else {
      pending.push(part)
    }
  }

  if not pending.is_empty() { runs.push(run_of(pending)) }
  Container { tag: element.tag, runs }
}

fn part_of<Tag: Owned + Copy>(node: Node<Tag>, role_of: pure fn(Tag) -> Role) -> Part<Tag> {
  claim identical(original(result), node)
  claim views.of_part(result) == views.of_node(node, role_of).view
  claim seals(result, node, role_of)

  element = match node {
    :text(text) => return :text(text)
    :element(element) => element
  }

  role = role_of(element.tag)
  match role {
    :protected_inline | :protected_block => :sealed(element)
    :block | :embedded => :container(container_of(element, role_of))
    // An empty one, such as an anchor or a line break, isn't a pair, so no words can be put in it.
    :inline | :optional_inline if element.children.is_empty() => {
      :container(Container { tag: element.tag, runs: [] })
    }
    :inline | :optional_inline => {
      var parts = List<Part<Tag>>()
      for child in element.children { parts.push(part_of(child, role_of)) }

      :span(Span { tag: element.tag, is_optional: role == :optional_inline, parts })
    }
  }
}

fn run_of<Tag: Owned>(take parts: List<Part<Tag>>) -> Run<Tag> {
  claim identical(result.parts, old parts)
  claim views.of_run(result) == views.stretch(views.of_parts(old parts))

  is_passage = has_words(parts)
  Run { parts, is_passage }
}

fn has_words<Tag: Owned>(parts: [Part<Tag>]) -> Bool {
  claim result == views.of_parts(parts).any(view => views.has_words(view))

  parts.any(part => match part {
    :text(text) => not text.is_blank()
    :span(span) => has_words(span.parts)
    :container(_) | :sealed(_) => false
  })
}
