// Makes a placeholder's hint from the text inside its element.

const max_kept = 40

// The hint for all the text that's been added so far. `length` counts its characters.
pub type Excerpt { pub readonly hint: Text = "", length: Int = 0, needs_space: Bool = false }

pub fn Excerpt.new() -> Excerpt { Excerpt {} }

pub fn Excerpt.add(edit self, text: Str) {
  for char in text.chars {
    if @length > max_kept { return }

    // A gap's space isn't written until something follows it.
    if char is ' ' | '\t' | '\r' | '\n' {
      @needs_space = @length > 0
    } else {
      if @needs_space { @push(' ') }
      @push(char)
      @needs_space = false
    }
  }
}

// Adds an element that's set off by spaces. Its own hint has all of it that could show in this one,
// so no text is read twice, however deeply footnotes nest.
pub fn Excerpt.add_element(edit self, inner: Excerpt) {
  @add(" ")
  @add(inner.hint)
  @add(" ")
}

fn Excerpt.push(edit self, char: Char) {
  if @length > max_kept { return }
  @hint.push_char(if @length < max_kept { char } else { '…' })
  @length += 1
}
