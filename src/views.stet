// What may be shown of a document. This is only for claims.
//
// A view has no tags, and nothing from inside a protected element, so a result that depends only on
// the view can't give either away.

import ./outline { Part, Run }
import ./tree { Element, Node, Role }

pub spec type View = words(List<u8>) | pair(Pair) | single(List<Stretch>)

pub spec data Pair { is_optional: Bool, views: List<View> }

// A block, or all the siblings between two blocks.
pub spec data Stretch { views: List<View>, is_passage: Bool }

pub spec data Sibling { view: View, is_block: Bool }

pub spec fn is_protected(role: Role) -> Bool { role is :protected_inline | :protected_block }

// What `role_of` returns for a tag. A spec has to cover the tags that it would panic on too, and
// any role will do for those, since `extract` then doesn't return.
//
// Specs only call `role_of` through this. A caller's release proves them again for its own
// function, and would otherwise have to show that no tag at all can make one of its guards fail.
pub spec fn role_for<Tag: Owned>(tag: Tag, role_of: pure fn(Tag) -> Role) -> Role {
  returned_role(tag, role_of) else :block
}

// To a proof, an ordinary function's optional result is none if the call doesn't return.
fn returned_role<Tag: Owned>(tag: Tag, role_of: pure fn(Tag) -> Role) -> Role? { role_of(tag) }

pub spec fn of_document<Tag: Owned>(root: Element<Tag>, role_of: pure fn(Tag) -> Role) -> View {
  if is_protected(role_for(root.tag, role_of)) { return :single([]) }
  :single(stretches(root.children.map(child => of_node(child, role_of))))
}

pub spec fn of_node<Tag: Owned>(node: Node<Tag>, role_of: pure fn(Tag) -> Role) -> Sibling {
  match node {
    :text(text) => Sibling { view: :words(text.bytes), is_block: false }
    :element(element) => {
      role = role_for(element.tag, role_of)
      is_block = role is :block | :protected_block
      if is_protected(role) { return Sibling { view: :single([]), is_block } }

      children = element.children.map(child => of_node(child, role_of))
      if role is :inline | :optional_inline and children.size > 0 {
        views = children.map(child => child.view)
        Sibling { view: :pair(Pair { is_optional: role == :optional_inline, views }), is_block }
      } else {
        Sibling { view: :single(stretches(children)), is_block }
      }
    }
  }
}

// A sibling joins the stretch before it, unless either of them is a block.
pub spec fn stretches(siblings: [Sibling]) -> [Stretch] {
  last = siblings.last() else return []
  earlier = siblings[..siblings.size - 1]
  done = stretches(earlier)
  if not last.is_block and earlier.last()?.is_block == false and done.last() is some(open) {
    done[..done.size - 1] + [stretch(open.views + [last.view])]
  } else {
    done + [stretch([last.view])]
  }
}

pub spec fn stretch(views: [View]) -> Stretch {
  Stretch { views, is_passage: views.any(view => has_words(view)) }
}

pub spec fn has_words(view: View) -> Bool {
  match view {
    :words(words) => utf8_chars(words).any(char => not is_blank_char(char))
    :pair(pair) => pair.views.any(inner => has_words(inner))
    :single(_) => false
  }
}

// An outline has a view too, which `outline.outline` claims is that of its document.
pub spec fn of_part<Tag: Owned>(part: Part<Tag>) -> View {
  match part {
    :text(text) => :words(text.bytes)
    :sealed(_) => :single([])
    :span(span) => :pair(Pair { is_optional: span.is_optional, views: of_parts(span.parts) })
    :container(container) => :single(container.runs.map(run => of_run(run)))
  }
}

pub spec fn of_parts<Tag: Owned>(parts: [Part<Tag>]) -> [View] { parts.map(part => of_part(part)) }

pub spec fn of_run<Tag: Owned>(run: Run<Tag>) -> Stretch {
  Stretch { views: of_parts(run.parts), is_passage: run.is_passage }
}
