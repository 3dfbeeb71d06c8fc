// Makes random documents, and says what the characters in their words count as.

import passages { Element, Node, Role }
import random { Rng }

// Each element has its own serial number, so a mix-up between two of a kind is noticed.
pub data Tag { role: Role, serial: Int }

pub fn role_of(tag: Tag) -> Role { tag.role }

pub fn is_protected(tag: Tag) -> Bool { tag.role is :protected_inline | :protected_block }

const wordings: List<Text> = [
  "",
  " ",
  "\n",
  "\u{a0}\u{200b}",
  "\u{200f}",
  "\u{0} \u{ad}",
  "a",
  "b c",
  "é",
  "long enough\r\n\tto be cut ",
  `{`,
  `}`,
  "\u{ff5b}",
  "\u{ff5d}",
  "1",
  "/",
  `{1/}`,
  `{/2}`,
]

pub fn is_whitespace(text: Str) -> Bool {
  text.char_list().all(c => c is ' ' | '\t' | '\r' | '\n' | '\u{a0}' | '\u{200b}')
}

pub fn is_invisible(text: Str) -> Bool {
  text.char_list().all(c => is_whitespace("{c}") or c is '\u{0}' | '\u{ad}' | '\u{200f}')
}

pub fn brace_count(text: Str) -> Int {
  text.char_list().count(c => c is '{' | '}' | '\u{ff5b}' | '\u{ff5d}')
}

pub fn random_words(edit rng: Rng) -> Text { wordings[rng.below(wordings.size)] }

pub fn random_document(edit rng: Rng) -> Element<Tag> {
  var serial = 0
  Element { tag: Tag { role: :block, serial }, children: random_nodes(edit rng, edit serial, 4) }
}

fn random_nodes(edit rng: Rng, edit serial: Int, depth: Int) -> List<Node<Tag>> {
  var nodes = List<Node<Tag>>()
  for _ in 0..rng.below(depth + 3) {
    if depth == 0 or rng.below(2) == 0 {
      nodes.push(:text(random_words(edit rng)))
    } else {
      serial += 1
      tag = Tag { role: Role.all[rng.below(Role.all.size)], serial }
      nodes.push(passages.element(tag, random_nodes(edit rng, edit serial, depth - 1)))
    }
  }

  nodes
}
