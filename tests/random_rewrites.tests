// Makes a random rewrite of a passage, which may be reordered, faulty or blank.

import passages { Element }
import random { Rng }
import ./extracting_model { Token }
import ./random_documents { Tag, is_invisible, random_words }

pub fn random_rewrite(original: [Token], edit rng: Rng) -> List<Token> {
  var tokens = copy original
  for _ in 0..rng.below(4) {
    if tokens.is_empty() { break }
    at = rng.below(tokens.size)
    token = copy tokens[at]
    match rng.below(19) {
      0 => _ = tokens.remove(at)
      1 => tokens.push(token)
      2 => if token is :start(element) { tokens[at] = :whole(element) }
      3 => tokens.push(:whole(Element { tag: Tag { role: :embedded, serial: -1 }, children: [] }))
      4 | 5 => if token is :start(element) {
        tokens.retain(other => other != token and other != :end(element))
      }
      6 | 7 => tokens.insert(at, :words(random_words(edit rng)))
      8 => tokens.insert(at, :damaged)
      9 => tokens.retain(other => other is not :words(words) or is_invisible(words))
      10 => tokens = [:words(random_words(edit rng))]
      11 | 12 => if token is :start(element) and tokens.find(:end(element)) is some(end) {
        tokens.swap(min(at + 1, end), end)
      }
      13 | 14 => if token is :start(element) and tokens.find(:end(element)) is some(end) {
        // The pair's marks turn into words, which may or may not have braces.
        tokens[at] = :words(random_words(edit rng))
        tokens[end] = :words(random_words(edit rng))
      }
      else => tokens.swap(at, rng.below(tokens.size))
    }
  }

  tokens
}
