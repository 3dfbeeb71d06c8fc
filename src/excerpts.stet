// Makes a placeholder's hint from the text inside its element.

part proofs/excerpts

import ./hinting { hint_for, shortened }
import ./spacing { ends_in_gap, is_spacing, squeezed }

const max_kept = 40

// The code points of all the text that an excerpt was given, which only proofs keep.
pub spec data Added { text: List<Int> }

// The hint for all the text that's been added so far. `length` counts its characters.
pub type Excerpt {
  pub readonly hint: Text = "",
  length: Int = 0,
  needs_space: Bool = false,
  pub readonly added: ProofOnly<Added> = proof_only(Added { text: [] }),
}
  claim utf8_chars(@hint) == hint_for(@added.text) and @length == utf8_chars(@hint).size
  claim if @length <= max_kept { @needs_space == (@length > 0 and ends_in_gap(@added.text)) }

pub fn Excerpt.new() -> Excerpt { Excerpt {} }

pub fn Excerpt.add(edit self, text: Str) {
  claim @added.text == old @added.text + utf8_chars(text)

  for char in text.chars {
    invariant @added.text + utf8_chars(_rest) == old @added.text + utf8_chars(text)

    if @length > max_kept { break }
    @add_char(char)
  }

  proof full_hint_stays(@added.text, (old @added.text + utf8_chars(text))[@added.text.size..])
  @added = proof_only(Added { text: old @added.text + utf8_chars(text) })
}

// Adds an element that's set off by spaces. Its own hint has all of it that could show in this one,
// so no text is read twice, however deeply footnotes nest.
pub fn Excerpt.add_element(edit self, inner: Excerpt) {
  claim @added.text == old @added.text + [' '] + inner.added.text + [' ']

  @add(" ")
  @add(inner.hint)
  @add(" ")

  proof inner_hint_is_enough(old @added.text, inner.added.text)
  @added = proof_only(Added { text: old @added.text + [' '] + inner.added.text + [' '] })
}

fn Excerpt.add_char(edit self, char: Char) {
  claim @added.text == old @added.text + [Int(char)]

  // A gap's space isn't written until something follows it.
  if char is ' ' | '\t' | '\r' | '\n' {
    @needs_space = @length > 0
  } else {
    if @needs_space { push(edit @hint, edit @length, ' ') }
    push(edit @hint, edit @length, char)
    @needs_space = false
  }

  @added = proof_only(Added { text: @added.text + [Int(char)] })
}

// The character after the last one that's kept becomes "…", and later ones are dropped.
fn push(edit hint: Text, edit length: Int, char: Char) {
  proved require length == utf8_chars(hint).size <= max_kept + 1
  claim utf8_chars(hint) == shortened(utf8_chars(old hint) + [Int(char)]) or old length > max_kept
  claim if old length > max_kept { hint == old hint }
  claim length == utf8_chars(hint).size

  if length > max_kept { return }
  hint.push_char(if length < max_kept { char } else { '…' })
  length += 1
}
