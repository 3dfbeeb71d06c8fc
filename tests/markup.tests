// A tiny markup language for the tests. `p[See a[this].]` is a paragraph with a link in it, and `|`
// only separates, as in `un|em[real]`.

import passages { Element, Extraction, Node, Role }

pub table role_of(tag: Text) -> Role {
  "a" or "b"              => :inline
  "em"                    => :optional_inline
  "note" or "img" or "br" => :embedded
  "code"                  => :protected_inline
  "pre"                   => :protected_block
  else                    => :block
}

const letters = ascii_set("abcdefghijklmnopqrstuvwxyz")

// Returns a "doc" element that holds the markup.
pub fn parse(markup: Str) -> Element<Text> {
  var open: List<Element<Text>> = [Element { tag: "doc", children: [] }], pending = ""
  for c in "{markup}|".chars {
    if c is not '[' | ']' | '|' {
      pending.push_char(c)
      continue
    }

    text = if c == '[' { pending.trim_end_chars(letters) } else { pending[..] }
    if text != "" { open[open.size - 1].children.push(:text(text)) }
    if c == '[' {
      open.push(Element { tag: pending[text.size..], children: [] })
    }

    if c == ']' {
      done = open.pop() else panic("the root is always open")
      open[open.size - 1].children.push(:element(done))
    }

    pending = ""
  }

  open[0]
}

pub fn extracted(markup: Str) -> Extraction<Text> { passages.extract(parse(markup), role_of) }
