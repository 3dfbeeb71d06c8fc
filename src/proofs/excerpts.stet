// Lemmas on why an excerpt needn't keep all of its text.

part of excerpts

proof fn full_hint_stays(text: [Int], more: [Int]) {
  decreases more.size
  claim if squeezed(text).size > 40 {
    squeezed(text + more).size > 40 and hint_for(text + more) == hint_for(text)
  }

  if more.size > 0 { full_hint_stays(text, more[..more.size - 1]) }
}

proof fn inner_hint_is_enough(before: [Int], inside: [Int]) {
  claim hint_for(before + [' '] + hint_for(inside) + [' '])
    == hint_for(before + [' '] + inside + [' '])

  squeezes_apart(before, inside)
  squeezes_apart(before, hint_for(inside))
  squeezed_is_tidy(inside)
  tidy_text_stays(hint_for(inside))
}

proof fn squeezes_apart(a: [Int], b: [Int]) {
  decreases b.size
  claim squeezed(a + [' '] + b)
    == if squeezed(a).size > 0 and squeezed(b).size > 0 {
      squeezed(a) + [' '] + squeezed(b)
    } else {
      squeezed(a) + squeezed(b)
    }

  claim if squeezed(b).size == 0 { ends_in_gap(a + [' '] + b) }

  if b.size > 0 { squeezes_apart(a, b[..b.size - 1]) }
}

// Its only spacing is single spaces that follow something else.
spec fn is_tidy(text: [Int]) -> Bool {
  every at, char in text {
    if is_spacing(char) { char == ' ' and at > 0 and not is_spacing(text[at - 1]) }
  }
}

proof fn squeezed_is_tidy(text: [Int]) {
  decreases text.size
  claim is_tidy(squeezed(text)) and not ends_in_gap(squeezed(text))

  if text.size > 0 { squeezed_is_tidy(text[..text.size - 1]) }
}

proof fn tidy_text_stays(text: [Int]) {
  require is_tidy(text)
  decreases text.size
  claim squeezed(text) == if ends_in_gap(text) { text[..text.size - 1] } else { text }

  if text.size > 0 { tidy_text_stays(text[..text.size - 1]) }
}
