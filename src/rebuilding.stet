// Turns an outline back into a tree, with new wording for the passages that have it.
//
// This visits passages and placeholders in document order, as extracting.stet numbers them.

part proofs/rebuilding

import ./acceptance
import ./checking { still_open }
import ./grammar { marks_among, symbols_in }
import ./notation { Mark, Piece, Placeholder }
import ./numbering { Content, contents_in, contents_of, contents_within, placeholders_of }
import ./outline { Part, Run, original }
import ./placing { Token, contents_of_runs, tokens, tokens_of }
import ./protection { copies, copies_among, preserves, sealed_among, stays_shut_among }
import ./rewrites { Outcome }
import ./tree { Element, Node }
import ./views { of_part, of_parts, of_run }

// What a placeholder stands for.
type Slot<Tag: Owned> = pair(Tag) | single(Node<Tag>) | used

pub spec fn changes_nothing(outcomes: [Outcome]) -> Bool {
  every outcome in outcomes { outcome is not :changed(_) }
}

// Each of these passages has an outcome, from `first_id` on, and any new wording fits its markup.
pub spec fn are_covered(passages: [Content], outcomes: [Outcome], first_id: Int) -> Bool {
  0 <= first_id and first_id + passages.size <= outcomes.size and every i, passage in passages {
    if outcomes[first_id + i] is :changed(pieces) {
      checking.can_be_assembled(pieces, passage.placeholders)
    }
  }
}

pub fn rebuild<Tag: Owned + Copy>(root: Part<Tag>, outcomes: [Outcome]) -> Node<Tag> {
  proved require are_covered(contents_in(of_part(root)), outcomes, 0)
  claim (result is :text(_)) == (root is :text(_))
  claim identical(tokens(result), placing.expected(root, outcomes, 0))
  claim preserves([result], [root])
  claim if changes_nothing(outcomes) { identical(result, original(root)) }

  var next_id = 0
  node_of(root, outcomes, edit next_id)
}

fn node_of<Tag: Owned + Copy>(
  part: Part<Tag>,
  outcomes: [Outcome],
  edit next_id: Int,
) -> Node<Tag> {
  proved require are_covered(contents_in(of_part(part)), outcomes, next_id)
  claim next_id == old next_id + contents_in(of_part(part)).size
  claim (result is :text(_)) == (part is :text(_))
  claim identical(tokens(result), placing.expected(part, outcomes, old next_id))
  claim preserves([result], [part])
  claim if changes_nothing(outcomes) { identical(result, original(part)) }

  match part {
    :text(text) => :text(text)
    :sealed(element) => :element(element)
    :span(span) => {
      :element(Element { tag: span.tag, children: nodes_of(span.parts, outcomes, edit next_id) })
    }
    :container(container) => {
      var children = List<Node<Tag>>()
      for at, run in container.runs {
        invariant next_id == old next_id + contents_of_runs(container.runs[..at]).size
        invariant identical(
          tokens_of(children),
          placing.expected_runs(container.runs[..at], outcomes, old next_id),
        )
        invariant every wanted: Element<Tag> {
          if every each_run in container.runs { stays_shut_among(wanted.tag, each_run.parts) } {
            copies_among(wanted, children)
              == container.runs[..at].sum(done => sealed_among(wanted, done.parts))
          }
        }

        proof run_is_covered(container.runs, at, outcomes, old next_id)
        children.append(nodes_of_run(run, outcomes, edit next_id))
      }

      :element(Element { tag: container.tag, children })
    }
  }
}

fn nodes_of<Tag: Owned + Copy>(
  parts: [Part<Tag>],
  outcomes: [Outcome],
  edit next_id: Int,
) -> List<Node<Tag>> {
  proved require are_covered(contents_within(of_parts(parts)), outcomes, next_id)
  claim next_id == old next_id + contents_within(of_parts(parts)).size
  claim identical(tokens_of(result), placing.expected_parts(parts, outcomes, old next_id))
  claim preserves(result, parts)
  claim if changes_nothing(outcomes) { identical(result, parts.map(part => original(part))) }

  var nodes = List<Node<Tag>>()
  for at, part in parts {
    invariant next_id == old next_id + contents_within(of_parts(parts[..at])).size
    invariant identical(
      tokens_of(nodes),
      placing.expected_parts(parts[..at], outcomes, old next_id),
    )

    proof part_is_covered(parts, at, outcomes, old next_id)
    nodes.push(node_of(part, outcomes, edit next_id))
  }

  nodes
}

fn nodes_of_run<Tag: Owned + Copy>(
  run: Run<Tag>,
  outcomes: [Outcome],
  edit next_id: Int,
) -> List<Node<Tag>> {
  proved require are_covered(contents_of(of_run(run)), outcomes, next_id)
  claim next_id == old next_id + contents_of(of_run(run)).size
  claim identical(tokens_of(result), placing.expected_run(run, outcomes, old next_id))
  claim preserves(result, run.parts)
  claim if changes_nothing(outcomes) { identical(result, run.parts.map(part => original(part))) }

  // The passage's own outcome comes first, and then those of the passages inside it.
  proof passage_is_covered(run, outcomes, next_id)
  if run.is_passage {
    id = next_id
    next_id += 1
    if outcomes[id] is :changed(pieces) {
      var slots = List<Slot<Tag>>()
      add_slots(run.parts, outcomes, edit next_id, edit slots)
      return assemble(pieces, slots)
    }
  }

  // The original nodes are used, since a segment's text doesn't show how it was split among them.
  nodes_of(run.parts, outcomes, edit next_id)
}

fn add_slots<Tag: Owned + Copy>(
  parts: [Part<Tag>],
  outcomes: [Outcome],
  edit next_id: Int,
  edit slots: List<Slot<Tag>>,
) {
  proved require are_covered(contents_within(of_parts(parts)), outcomes, next_id)
  claim next_id == old next_id + contents_within(of_parts(parts)).size
  claim kinds(slots) == kinds(old slots) + loosened(placeholders_of(of_parts(parts)))
  claim identical(
    markup_in(slots),
    markup_in(old slots) + placing.markup_of(parts, outcomes, old next_id),
  )
  claim gains_sealed(slots, old slots, parts)

  for at, part in parts {
    invariant next_id == old next_id + contents_within(of_parts(parts[..at])).size
    invariant gains_sealed(slots, old slots, parts[..at])
    invariant kinds(slots) == kinds(old slots) + loosened(placeholders_of(of_parts(parts[..at])))
    invariant identical(
      markup_in(slots),
      markup_in(old slots) + placing.markup_of(parts[..at], outcomes, old next_id),
    )

    proof part_is_covered(parts, at, outcomes, old next_id)
    match part {
      :text(_) => {}
      :span(span) => {
        slots.push(:pair(span.tag))
        add_slots(span.parts, outcomes, edit next_id, edit slots)
      }
      :container(_) | :sealed(_) => slots.push(:single(node_of(part, outcomes, edit next_id)))
    }
  }
}

fn assemble<Tag: Owned + Copy>(pieces: [Piece], take slots: List<Slot<Tag>>) -> List<Node<Tag>> {
  spec marks = marks_among(symbols_in(pieces))

  proved require fits(marks, slots)
  claim never panics
  claim identical(tokens_of(result), placing.filled(pieces, markup_in(slots)))
  claim every wanted: Element<Tag> {
    if has_no_pair(wanted.tag, slots) {
      copies_among(wanted, result) == copies_in_slots(wanted, slots)
    }
  }

  // `outer` holds the nodes that came before each pair that's still open.
  var unused = take slots, nodes = List<Node<Tag>>(), outer = List<List<Node<Tag>>>()
  for at, piece in pieces {
    spec done = marks_among(symbols_in(pieces[..at]))

    invariant outer.size == still_open(done).size and unused.size == (old slots).size
    invariant every i, slot in old slots {
      is_used = done.has(:close(i + 1)) or done.has(:single(i + 1))
      identical(unused[i], if is_used { :used } else { slot })
    }

    invariant identical(
      outer_tokens(outer, still_open(done), markup_in(old slots)) + tokens_of(nodes),
      placing.filled(pieces[..at], markup_in(old slots)),
    )
    invariant every wanted: Element<Tag> {
      if has_no_pair(wanted.tag, old slots) {
        outer.sum(siblings => copies_among(wanted, siblings))
            + copies_among(wanted, nodes)
            + copies_in_slots(wanted, unused)
          == copies_in_slots(wanted, old slots)
      }
    }

    proof next_piece_fits(pieces, at, old slots)
    match piece {
      :words(words) => nodes.push(:text(words))
      :mark(:open(_)) => outer.push(replace(edit nodes, []))
      :mark(:close(number)) => {
        :pair(tag) = replace(edit unused[number - 1], :used) else panic("a pair closes once")
        siblings = outer.pop() else panic("a pair opens before it closes")
        children = replace(edit nodes, siblings)
        nodes.push(:element(Element { tag, children }))
      }
      :mark(:single(number)) => {
        :single(node) = replace(edit unused[number - 1], :used) else panic("a single is used once")
        nodes.push(node)
      }
    }
  }

  // Only a bug could get here with content left over, and it mustn't be dropped silently.
  if not outer.is_empty() { panic("every pair is closed") }
  if unused.any(slot => slot is :single(_)) { panic("every single is placed") }
  nodes
}
