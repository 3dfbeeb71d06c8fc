// Terms for saying that protected content survives. This is only for claims.

import ./outline { Part }
import ./tree { Element, Node, Role }
import ./views

// How many times an element is in a tree, with the same tag and exactly the same content.
pub spec fn copies<Tag: Owned>(wanted: Element<Tag>, node: Node<Tag>) -> Int {
  match node {
    :text(_) => 0
    :element(element) => Int(identical(element, wanted)) + copies_among(wanted, element.children)
  }
}

pub spec fn copies_among<Tag: Owned>(wanted: Element<Tag>, nodes: [Node<Tag>]) -> Int {
  nodes.sum(node => copies(wanted, node))
}

// How many of those are in the sealed parts of an outline.
pub spec fn sealed_copies<Tag: Owned + Copy>(wanted: Element<Tag>, part: Part<Tag>) -> Int {
  match part {
    :text(_) => 0
    :sealed(element) => copies(wanted, :element(element))
    :span(span) => sealed_among(wanted, span.parts)
    :container(container) => container.runs.sum(run => sealed_among(wanted, run.parts))
  }
}

pub spec fn sealed_among<Tag: Owned + Copy>(wanted: Element<Tag>, parts: [Part<Tag>]) -> Int {
  parts.sum(part => sealed_copies(wanted, part))
}

// An outline doesn't look into any element that has this tag.
pub spec fn stays_shut<Tag: Owned>(tag: Tag, part: Part<Tag>) -> Bool {
  match part {
    :text(_) | :sealed(_) => true
    :span(span) => not identical(span.tag, tag) and stays_shut_among(tag, span.parts)
    :container(container) => not identical(container.tag, tag)
      and every run in container.runs { stays_shut_among(tag, run.parts) }
  }
}

pub spec fn stays_shut_among<Tag: Owned>(tag: Tag, parts: [Part<Tag>]) -> Bool {
  every part in parts { stays_shut(tag, part) }
}

// Each protected element of a node is sealed in the part that was made from it.
pub spec fn seals<Tag: Owned + Copy>(
  part: Part<Tag>,
  node: Node<Tag>,
  role_of: pure fn(Tag) -> Role,
) -> Bool {
  every wanted: Element<Tag> {
    if views.is_protected(views.role_for(wanted.tag, role_of)) {
      stays_shut(wanted.tag, part) and sealed_copies(wanted, part) == copies(wanted, node)
    }
  }
}

// What's sealed in some parts is in the nodes that were rebuilt from them, no more and no less.
pub spec fn preserves<Tag: Owned + Copy>(nodes: [Node<Tag>], parts: [Part<Tag>]) -> Bool {
  every wanted: Element<Tag> {
    if stays_shut_among(wanted.tag, parts) {
      copies_among(wanted, nodes) == sealed_among(wanted, parts)
    }
  }
}
