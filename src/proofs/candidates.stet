// Terms and lemmas for the claims about candidates.

part of candidates

spec fn fits(pattern: Pattern, numbers: [Int], id: Int) -> Bool {
  0 <= id < numbers.size and match pattern {
    :between(before, own, after) => {
      before == numbers.get(id - 1) and own == numbers[id] and after == numbers.get(id + 1)
    }
    :follows(before, own) => before == numbers.get(id - 1) and own == numbers[id]
    :precedes(own, after) => own == numbers[id] and after == numbers.get(id + 1)
    :alone(own) => own == numbers[id]
  }
}

// This is the group of the segments before `end` that fit a pattern.
spec fn sums_up(
  found: Group?,
  pattern: Pattern,
  numbers: [Int],
  end: Int,
  wordings: [Int],
) -> Bool {
  group = found else return every id in 0..end { not fits(pattern, numbers, id) }
  0 <= group.earliest < end <= wordings.size
    and fits(pattern, numbers, group.earliest)
    and (every id in 0..group.earliest { not fits(pattern, numbers, id) })
    and group.is_agreed == every id in 0..end {
      if fits(pattern, numbers, id) { wordings[id] == wordings[group.earliest] }
    }
}
