// Carries translations across random edits, and compares the result with a plain model that scores
// every pair of segments.

import passages { Carryover, Extraction, Pending, Rewrite, Segment }
import random { Rng }
import ./markup { extracted }

// There are few of these, so that ties are common. `_` stands for some whitespace.
const paragraphs: List<Text> = [
  "p[Go]",
  "h[_Go_]",
  "p[Go_on]",
  "p[Stop]",
  "p[Go|a[_on]]",
  "p[Go|em[_on]]",
  "p[Go|a[_]]",
  "p[Go|note[Go]]",
  "p[Go|note[Stop]]",
  "p[Go|code[x]]",
  `p[{_é}]`,
  `p[{_Go|em[_on]]`,
  "p[_\u{200e}]",
  "p[Go|a[\u{ad}_]]",
]

const spaces: List<Text> = [" ", " ", "\n", "\r\n", "\t ", "  ", "\u{a0}", "\u{c}"]

fn spaced(pattern: Str, edit rng: Rng) -> Text {
  var text = ""
  for c in pattern.chars {
    if c == '_' { text.add(spaces[rng.below(spaces.size)]) } else { text.push_char(c) }
  }

  text
}

fn random_paragraph(variety: Int, edit rng: Rng) -> Text {
  spaced(paragraphs[rng.below(variety)], edit rng)
}

fn edited_from(earlier: [Text], variety: Int, edit rng: Rng) -> List<Text> {
  var edited = copy earlier
  for _ in 0..rng.below(4) {
    if edited.is_empty() or rng.below(4) == 0 {
      edited.insert(rng.below(edited.size + 1), random_paragraph(variety, edit rng))
      continue
    }

    at = rng.below(edited.size)
    match rng.below(4) {
      0 => _ = edited.remove(at)
      1 => edited.swap(at, rng.below(edited.size))
      2 => edited[at] = random_paragraph(variety, edit rng)
      else => edited[at] = edited[at].replace(" ", "\n ")
    }
  }

  edited
}

fn random_text(segment: Segment, edit rng: Rng) -> Text {
  match rng.below(14) {
    0 => ""
    1 => `Va{1}{/1}`
    2 | 3 => segment.text
    4 => segment.text + spaced("_", edit rng)
    5 => segment.text.replace("Go", "Allez")
    6 => segment.text.replace("Go", spaced("_Va", edit rng))
    7 => spaced("_\u{200e}", edit rng)
    8 => `Va{{`
    else => segment.text.replace("Go", "Va")
  }
}

// Some are missing, repeated, conflicting, rejected or stale.
fn random_rewrites(segments: [Segment], edit rng: Rng) -> List<Rewrite> {
  var returned = List<Rewrite>()
  for segment in segments {
    rewrite = segment.rewritten(random_text(segment, edit rng))
    match rng.below(16) {
      0 => {}
      1 => returned.extend([rewrite, rewrite])
      2 => returned.extend([rewrite, segment.rewritten(random_text(segment, edit rng))])
      3 => returned.extend([rewrite, Rewrite { ..rewrite, source: "{segment.text} " }])
      4 => returned.push(Rewrite { ..rewrite, id: rng.below(segments.size + 2) - 1 })
      else => returned.push(rewrite)
    }
  }

  rng.shuffle(edit returned)
  returned
}

data Round { earlier: Extraction<Text>, returned: List<Rewrite>, edited: Extraction<Text> }

fn random_round(edit rng: Rng) -> Round {
  variety = 1 + rng.below(paragraphs.size)
  var markup = List<Text>()
  for _ in 0..rng.below(10) { markup.push(random_paragraph(variety, edit rng)) }

  earlier = extracted(markup.join(""))
  returned = random_rewrites(earlier.segments, edit rng)
  Round { earlier, returned, edited: extracted(edited_from(markup, variety, edit rng).join("")) }
}

fn words_of(text: Str) -> List<Str> {
  text.split_in(ascii_set(" \t\r\n")).filter(word => word != "")
}

fn read_same(a: Segment, b: Segment) -> Bool {
  words_of(a.text) == words_of(b.text) and a.placeholders == b.placeholders
}

fn score(earlier: [Segment], i: Int, edited: [Segment], j: Int) -> Int {
  var points = 0
  if i == 0 and j == 0 { points += 1 }
  if i > 0 and j > 0 and read_same(earlier[i - 1], edited[j - 1]) { points += 1 }
  if i == earlier.size - 1 and j == edited.size - 1 { points += 1 }
  if i < earlier.size - 1 and j < edited.size - 1 and read_same(earlier[i + 1], edited[j + 1]) {
    points += 1
  }

  points
}

fn counting(earlier: [Segment], edited: [Segment], j: Int) -> List<Int> {
  if earlier.size == edited.size and earlier.all(one => read_same(one, edited[one.id])) {
    return [j]
  }

  candidates = earlier.filter(one => read_same(one, edited[j])).map(one => one.id)
  highest = candidates.map(i => score(earlier, i, edited, j)).max()
  candidates.filter(i => score(earlier, i, edited, j) == highest)
}

fn modeled(round: Round) -> Carryover {
  earlier = round.earlier.segments
  edited = round.edited.segments
  kept = round.earlier.rebuild(round.returned).kept.map(one => one.id)
  accepted = round.returned.filter(rewrite => {
    earlier.get(rewrite.id)?.text == rewrite.source and not kept.has(rewrite.id)
  })

  var result = Carryover {
    carried: [],
    to_translate: [],
    to_proofread: [],
    left_over: round.returned,
  }

  for id, segment in edited {
    counted = counting(earlier, edited, id)
    translations = counted.flat_map(i => accepted.filter(rewrite => rewrite.id == i))
    if counted.is_empty() {
      result.to_translate.push(Pending { id, reason: :new })
    } else if translations.is_empty() {
      result.to_translate.push(Pending { id, reason: :untranslated })
    } else if counted.any(i => kept.has(i))
        or translations.any(other => words_of(other.text) != words_of(translations[0].text)) {
      result.to_translate.push(Pending { id, reason: :ambiguous })
    } else {
      first = translations[0]
      text = if first.text == first.source { segment.text } else { first.text }
      result.carried.push(Rewrite { id, source: segment.text, text })
      if score(earlier, first.id, edited, id) < 2 { result.to_proofread.push(id) }
      result.left_over.retain(rewrite => not translations.has(rewrite))
    }
  }

  result
}

// Few rounds have a tie between candidates that match on different sides, so each run tries many.
test "the four lists agree with the model" (seed: Int) {
  var rng = random.new(seed)
  for _ in 0..200 {
    round = random_round(edit rng)
    expect round.earlier.carry_over(round.returned, round.edited) == modeled(round)
  }
}

test "rebuilding accepts all that's carried, and keeps just what's to translate" (seed: Int) {
  var rng = random.new(seed)
  for _ in 0..10 {
    round = random_round(edit rng)
    result = round.earlier.carry_over(round.returned, round.edited)
    rebuilt = round.edited.rebuild(result.carried)
    expect rebuilt.unmatched == [] and rebuilt.kept.all(kept => kept.reason == :not_returned)
    expect rebuilt.kept.map(kept => kept.id) == result.to_translate.map(pending => pending.id)
    expect result.carried.size + result.to_translate.size == round.edited.segments.size
  }
}

test "with no edit, the carried rewrites rebuild the same tree as the given ones" (seed: Int) {
  var rng = random.new(seed)
  Round { earlier, returned, .. } = random_round(edit rng)
  result = earlier.carry_over(returned, earlier)
  expect earlier.rebuild(result.carried).document == earlier.rebuild(returned).document
  expect result.to_proofread == []
}

test "the order of the rewrites affects only what's left over" (seed: Int) {
  var rng = random.new(seed)
  Round { earlier, returned, edited } = random_round(edit rng)
  result = earlier.carry_over(returned, edited)
  expect earlier.carry_over(returned.reversed(), edited)
    == Carryover { ..result, left_over: result.left_over.reversed() }
}
