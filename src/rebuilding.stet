// Turns an outline back into a tree, with new wording for the passages that have it.
//
// This visits passages and placeholders in document order, which is how segments.stet numbers them.

import ./notation { Piece }
import ./outline { Part, Run, original }
import ./rewrites { Outcome }
import ./tree { Element, Node }

// What a placeholder stands for.
type Slot<Tag: Owned> = pair(Tag) | single(Node<Tag>) | used

pub spec fn changes_nothing(outcomes: [Outcome]) -> Bool {
  every outcome in outcomes { outcome is not :changed(_) }
}

// There's an outcome for each of the outline's passages.
pub fn rebuild<Tag: Owned + Copy>(root: Part<Tag>, outcomes: [Outcome]) -> Node<Tag> {
  claim if changes_nothing(outcomes) { identical(result, original(root)) }

  var next_id = 0
  node_of(root, outcomes, edit next_id)
}

fn node_of<Tag: Owned + Copy>(
  part: Part<Tag>,
  outcomes: [Outcome],
  edit next_id: Int,
) -> Node<Tag> {
  claim if changes_nothing(outcomes) { identical(result, original(part)) }

  match part {
    :text(text) => :text(text)
    :sealed(element) => :element(element)
    :span(span) => {
      :element(Element { tag: span.tag, children: nodes_of(span.parts, outcomes, edit next_id) })
    }
    :container(container) => {
      var children = List<Node<Tag>>()
      for run in container.runs { children.append(nodes_of_run(run, outcomes, edit next_id)) }
      :element(Element { tag: container.tag, children })
    }
  }
}

fn nodes_of<Tag: Owned + Copy>(
  parts: [Part<Tag>],
  outcomes: [Outcome],
  edit next_id: Int,
) -> List<Node<Tag>> {
  claim if changes_nothing(outcomes) { identical(result, parts.map(part => original(part))) }

  var nodes = List<Node<Tag>>()
  for part in parts { nodes.push(node_of(part, outcomes, edit next_id)) }
  nodes
}

fn nodes_of_run<Tag: Owned + Copy>(
  run: Run<Tag>,
  outcomes: [Outcome],
  edit next_id: Int,
) -> List<Node<Tag>> {
  claim if changes_nothing(outcomes) { identical(result, run.parts.map(part => original(part))) }

  if run.is_passage {
    id = next_id
    next_id += 1
    if outcomes[id] is :changed(pieces) {
      var slots = List<Slot<Tag>>()
      add_slots(run.parts, outcomes, edit next_id, edit slots)
      return assemble(pieces, slots)
    }
  }

  // The original nodes are used, since a segment's text doesn't show how it was split among them.
  nodes_of(run.parts, outcomes, edit next_id)
}

fn add_slots<Tag: Owned + Copy>(
  parts: [Part<Tag>],
  outcomes: [Outcome],
  edit next_id: Int,
  edit slots: List<Slot<Tag>>,
) {
  for part in parts {
    match part {
      :text(_) => {}
      :span(span) => {
        slots.push(:pair(span.tag))
        add_slots(span.parts, outcomes, edit next_id, edit slots)
      }
      :container(_) | :sealed(_) => slots.push(:single(node_of(part, outcomes, edit next_id)))
    }
  }
}

// The pieces have been checked against the placeholders that the slots stand for.
fn assemble<Tag: Owned>(pieces: [Piece], take slots: List<Slot<Tag>>) -> List<Node<Tag>> {
  // `outer` holds the nodes that came before each pair that's still open.
  var unused = take slots, nodes = List<Node<Tag>>(), outer = List<List<Node<Tag>>>()
  for piece in pieces {
    match piece {
      :words(words) => nodes.push(:text(words))
      :mark(:open(_)) => outer.push(replace(edit nodes, []))
      :mark(:close(number)) => {
        :pair(tag) = replace(edit unused[number - 1], :used) else panic("a pair closes once")
        siblings = outer.pop() else panic("a pair opens before it closes")
        children = replace(edit nodes, siblings)
        nodes.push(:element(Element { tag, children }))
      }
      :mark(:single(number)) => {
        :single(node) = replace(edit unused[number - 1], :used) else panic("a single is used once")
        nodes.push(node)
      }
    }
  }

  // Only a bug could get here with content left over, and it mustn't be dropped silently.
  if not outer.is_empty() { panic("every pair is closed") }
  if unused.any(slot => slot is :single(_)) { panic("every single is placed") }
  nodes
}
