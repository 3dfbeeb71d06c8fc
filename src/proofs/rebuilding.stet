// Terms and lemmas for the proofs of rebuilding.

part of rebuilding

proof fn run_is_covered<Tag: Owned>(runs: [Run<Tag>], at: Int, outcomes: [Outcome], first_id: Int) {
  spec before = contents_of_runs(runs[..at])
  spec own = contents_of(of_run(runs[at]))

  require 0 <= at < runs.size, are_covered(contents_of_runs(runs), outcomes, first_id)

  claim are_covered(own, outcomes, first_id + before.size)
  claim contents_of_runs(runs[..at + 1]) == before + own
}

proof fn part_is_covered<Tag: Owned>(
  parts: [Part<Tag>],
  at: Int,
  outcomes: [Outcome],
  first_id: Int,
) {
  spec before = contents_within(of_parts(parts[..at]))
  spec own = contents_in(of_part(parts[at]))

  require 0 <= at < parts.size, are_covered(contents_within(of_parts(parts)), outcomes, first_id)

  claim are_covered(own, outcomes, first_id + before.size)
  claim of_parts(parts[..at + 1]) == of_parts(parts[..at]) + [of_part(parts[at])]
}

proof fn passage_is_covered<Tag: Owned>(run: Run<Tag>, outcomes: [Outcome], id: Int) {
  spec inner = contents_within(of_parts(run.parts))

  require are_covered(contents_of(of_run(run)), outcomes, id)

  claim are_covered(inner, outcomes, id + Int(run.is_passage))
  claim if run.is_passage and outcomes[id] is :changed(pieces) {
    checking.can_be_assembled(pieces, placeholders_of(of_parts(run.parts)))
  }
}

// A slot doesn't say whether its pair is required.
spec fn kinds<Tag: Owned>(slots: [Slot<Tag>]) -> [Placeholder?] {
  slots.map(slot => match slot {
    :pair(_) => some(Placeholder.pair)
    :single(_) => some(Placeholder.single)
    :used => none
  })
}

spec fn loosened(placeholders: [Placeholder]) -> [Placeholder?] {
  placeholders.map(kind => some(if kind == :single { Placeholder.single } else { :pair }))
}

spec fn has_slot<Tag: Owned>(mark: Mark, slots: [Slot<Tag>]) -> Bool {
  match mark {
    :open(n) | :close(n) => 1 <= n <= slots.size and slots[n - 1] is :pair(_)
    :single(n) => 1 <= n <= slots.size and slots[n - 1] is :single(_)
  }
}

spec fn fits<Tag: Owned>(marks: [Mark], slots: [Slot<Tag>]) -> Bool {
  acceptance.repeats_nothing(marks)
    and checking.is_nested(marks)
    and (every mark in marks { has_slot(mark, slots) })
    and every i, slot in slots {
      if slot is :single(_) { marks.has(:single(i + 1)) }
    }
}

proof fn next_piece_fits<Tag: Owned>(pieces: [Piece], at: Int, slots: [Slot<Tag>]) {
  spec done = marks_among(symbols_in(pieces[..at]))
  spec next = marks_among(symbols_in(pieces[..at + 1]))

  require 0 <= at < pieces.size, fits(marks_among(symbols_in(pieces)), slots)

  claim if pieces[at] is :words(_) { next == done }
  claim if pieces[at] is :mark(mark) {
    next == done + [mark] and has_slot(mark, slots) and not done.has(mark)
  }

  claim if pieces[at] is :mark(:close(n)) {
    still_open(done).last() == n and not done.has(:single(n))
  }

  claim if pieces[at] is :mark(:single(n)) { not done.has(:close(n)) }

  marks = marks_among(symbols_in(pieces))
  prove symbols_in(pieces) == symbols_in(pieces[..at + 1]) + symbols_in(pieces[at + 1..])
  if pieces[at] is :mark(mark) {
    prove next == done + [mark]
    prove marks[done.size] == mark and marks[..done.size] == done
  }
}

spec fn markup_in<Tag: Owned + Copy>(slots: [Slot<Tag>]) -> [List<Token<Tag>>] {
  slots.map(slot => match slot {
    :pair(tag) => [Token<Tag>.start(tag)]
    :single(node) => tokens(node)
    :used => []
  })
}

// The tokens up to and including the start of the innermost open pair.
spec fn outer_tokens<Tag: Owned + Copy>(
  outer: [List<Node<Tag>>],
  open: [Int],
  markup: [List<Token<Tag>>],
) -> [Token<Tag>] {
  siblings = outer.last() else return []
  number = open.last() else return []
  outer_tokens(outer[..outer.size - 1], open[..open.size - 1], markup)
    + tokens_of(siblings)
    + (markup.get(number - 1) else [])
}

spec fn copies_in_slots<Tag: Owned>(wanted: Element<Tag>, slots: [Slot<Tag>]) -> Int {
  slots.sum(slot => if slot is :single(node) { copies(wanted, node) } else { 0 })
}

spec fn has_no_pair<Tag: Owned>(tag: Tag, slots: [Slot<Tag>]) -> Bool {
  every slot in slots { not (slot is :pair(other) and identical(other, tag)) }
}

// The slots that were added for some parts have all that's sealed in them.
spec fn gains_sealed<Tag: Owned + Copy>(
  slots: [Slot<Tag>],
  before: [Slot<Tag>],
  parts: [Part<Tag>],
) -> Bool {
  every wanted: Element<Tag> {
    if stays_shut_among(wanted.tag, parts) and has_no_pair(wanted.tag, before) {
      has_no_pair(wanted.tag, slots)
        and copies_in_slots(wanted, slots)
          == copies_in_slots(wanted, before) + sealed_among(wanted, parts)
    }
  }
}
