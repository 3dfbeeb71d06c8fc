// What has to be true of carrying across any edit, whatever a model expects.

import passages { Carryover }
import random
import ./random_edits { Round, random_round }

test "rebuilding accepts all that's carried, and keeps just what's to translate" (seed: Int) {
  var rng = random.new(seed)
  for _ in 0..10 {
    round = random_round(edit rng)
    result = round.earlier.carry_over(round.returned, round.edited)
    rebuilt = round.edited.rebuild(result.carried)
    expect rebuilt.unmatched == [] and rebuilt.kept.all(kept => kept.reason == :not_returned)
    expect rebuilt.kept.map(kept => kept.id) == result.to_translate.map(pending => pending.id)
    expect result.carried.size + result.to_translate.size == round.edited.segments.size
  }
}

test "with no edit, the carried rewrites rebuild the same tree as the given ones" (seed: Int) {
  var rng = random.new(seed)
  Round { earlier, returned, .. } = random_round(edit rng)
  result = earlier.carry_over(returned, earlier)
  expect earlier.rebuild(result.carried).document == earlier.rebuild(returned).document
  expect result.to_proofread == []
}

test "the order of the rewrites affects only what's left over" (seed: Int) {
  var rng = random.new(seed)
  Round { earlier, returned, edited } = random_round(edit rng)
  result = earlier.carry_over(returned, edited)
  expect earlier.carry_over(returned.reversed(), edited)
    == Carryover { ..result, left_over: result.left_over.reversed() }
}
