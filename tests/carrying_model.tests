// Carries translations across random edits, and compares the result with a plain model that scores
// every pair of segments.

import passages { Carryover, Pending, Rewrite, Segment }
import random
import ./random_edits { Round, random_round }

fn words_of(text: Str) -> List<Str> {
  text.split_in(ascii_set(" \t\r\n")).filter(word => word != "")
}

fn read_same(a: Segment, b: Segment) -> Bool {
  words_of(a.text) == words_of(b.text) and a.placeholders == b.placeholders
}

fn score(earlier: [Segment], i: Int, edited: [Segment], j: Int) -> Int {
  var points = 0
  if i == 0 and j == 0 { points += 1 }
  if i > 0 and j > 0 and read_same(earlier[i - 1], edited[j - 1]) { points += 1 }
  if i == earlier.size - 1 and j == edited.size - 1 { points += 1 }
  if i < earlier.size - 1 and j < edited.size - 1 and read_same(earlier[i + 1], edited[j + 1]) {
    points += 1
  }

  points
}

fn counting(earlier: [Segment], edited: [Segment], j: Int) -> List<Int> {
  if earlier.size == edited.size and earlier.all(one => read_same(one, edited[one.id])) {
    return [j]
  }

  candidates = earlier.filter(one => read_same(one, edited[j])).map(one => one.id)
  highest = candidates.map(i => score(earlier, i, edited, j)).max()
  candidates.filter(i => score(earlier, i, edited, j) == highest)
}

fn modeled(round: Round) -> Carryover {
  earlier = round.earlier.segments
  edited = round.edited.segments
  kept = round.earlier.rebuild(round.returned).kept.map(one => one.id)
  accepted = round.returned.filter(rewrite => {
    earlier.get(rewrite.id)?.text == rewrite.source and not kept.has(rewrite.id)
  })

  var result = Carryover {
    carried: [],
    to_translate: [],
    to_proofread: [],
    left_over: round.returned,
  }

  for id, segment in edited {
    counted = counting(earlier, edited, id)
    translations = counted.flat_map(i => accepted.filter(rewrite => rewrite.id == i))
    if counted.is_empty() {
      result.to_translate.push(Pending { id, reason: :new })
    } else if translations.is_empty() {
      result.to_translate.push(Pending { id, reason: :untranslated })
    } else if counted.any(i => kept.has(i))
        or translations.any(other => words_of(other.text) != words_of(translations[0].text)) {
      result.to_translate.push(Pending { id, reason: :ambiguous })
    } else {
      first = translations[0]
      text = if first.text == first.source { segment.text } else { first.text }
      result.carried.push(Rewrite { id, source: segment.text, text })
      if score(earlier, first.id, edited, id) < 2 { result.to_proofread.push(id) }
      result.left_over.retain(rewrite => not translations.has(rewrite))
    }
  }

  result
}

// Few rounds have a tie between candidates that match on different sides, so each run tries many.
test "the four lists agree with the model" (seed: Int) {
  var rng = random.new(seed)
  for _ in 0..200 {
    round = random_round(edit rng)
    expect round.earlier.carry_over(round.returned, round.edited) == modeled(round)
  }
}
