// Makes a random document, some rewrites of it, and an edited version.

import passages { Extraction, Rewrite, Segment }
import random { Rng }
import ./markup { extracted }

// There are few of these, so that ties are common. `_` stands for some whitespace.
const paragraphs: List<Text> = [
  "p[Go]",
  "h[_Go_]",
  "p[Go_on]",
  "p[Stop]",
  "p[Go|a[_on]]",
  "p[Go|em[_on]]",
  "p[Go|a[_]]",
  "p[Go|note[Go]]",
  "p[Go|note[Stop]]",
  "p[Go|code[x]]",
  `p[{_é}]`,
  `p[{_Go|em[_on]]`,
  "p[_\u{200e}]",
  "p[Go|a[\u{ad}_]]",
]

const spaces: List<Text> = [" ", " ", "\n", "\r\n", "\t ", "  ", "\u{a0}", "\u{c}"]

fn spaced(pattern: Str, edit rng: Rng) -> Text {
  var text = ""
  for c in pattern.chars {
    if c == '_' { text.add(spaces[rng.below(spaces.size)]) } else { text.push_char(c) }
  }

  text
}

fn random_paragraph(variety: Int, edit rng: Rng) -> Text {
  spaced(paragraphs[rng.below(variety)], edit rng)
}

fn edited_from(earlier: [Text], variety: Int, edit rng: Rng) -> List<Text> {
  var edited = copy earlier
  for _ in 0..rng.below(4) {
    if edited.is_empty() or rng.below(4) == 0 {
      edited.insert(rng.below(edited.size + 1), random_paragraph(variety, edit rng))
      continue
    }

    at = rng.below(edited.size)
    match rng.below(4) {
      0 => _ = edited.remove(at)
      1 => edited.swap(at, rng.below(edited.size))
      2 => edited[at] = random_paragraph(variety, edit rng)
      else => edited[at] = edited[at].replace(" ", "\n ")
    }
  }

  edited
}

fn random_text(segment: Segment, edit rng: Rng) -> Text {
  match rng.below(14) {
    0 => ""
    1 => `Va{1}{/1}`
    2 | 3 => segment.text
    4 => segment.text + spaced("_", edit rng)
    5 => segment.text.replace("Go", "Allez")
    6 => segment.text.replace("Go", spaced("_Va", edit rng))
    7 => spaced("_\u{200e}", edit rng)
    8 => `Va{{`
    else => segment.text.replace("Go", "Va")
  }
}

// Some are missing, repeated, conflicting, rejected or stale.
fn random_rewrites(segments: [Segment], edit rng: Rng) -> List<Rewrite> {
  var returned = List<Rewrite>()
  for segment in segments {
    rewrite = segment.rewritten(random_text(segment, edit rng))
    match rng.below(16) {
      0 => {}
      1 => returned.extend([rewrite, rewrite])
      2 => returned.extend([rewrite, segment.rewritten(random_text(segment, edit rng))])
      3 => returned.extend([rewrite, Rewrite { ..rewrite, source: "{segment.text} " }])
      4 => returned.push(Rewrite { ..rewrite, id: rng.below(segments.size + 2) - 1 })
      else => returned.push(rewrite)
    }
  }

  rng.shuffle(edit returned)
  returned
}

pub data Round { earlier: Extraction<Text>, returned: List<Rewrite>, edited: Extraction<Text> }

pub fn random_round(edit rng: Rng) -> Round {
  variety = 1 + rng.below(paragraphs.size)
  var markup = List<Text>()
  for _ in 0..rng.below(10) { markup.push(random_paragraph(variety, edit rng)) }

  earlier = extracted(markup.join(""))
  returned = random_rewrites(earlier.segments, edit rng)
  Round { earlier, returned, edited: extracted(edited_from(markup, variety, edit rng).join("")) }
}
