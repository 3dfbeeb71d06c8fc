// When two texts, or two segments, read the same.

import ./notation { Placeholder }
import ./segments { Segment }
import ./spacing { is_spacing, squeezed }

// Two segments read the same if these are equal.
pub data Reading { text: List<u8>, placeholders: List<Placeholder> }

pub fn of_segment(segment: Segment) -> Reading {
  Reading { text: collapsed(segment.text), placeholders: segment.placeholders }
}

// Turns each run of spaces, tabs and line breaks into one space, and drops it at either end.
// `Str.words` won't do for this, since it also splits at a form feed.
pub fn collapsed(text: Str) -> List<u8> {
  claim result == squeezed(text.bytes)

  var bytes = List<u8>(), needs_space = false
  for at, byte in text.bytes {
    // A gap's space isn't written until something follows it.
    invariant bytes == squeezed(text.bytes[..at])
    invariant needs_space == (bytes.size > 0 and at > 0 and is_spacing(text.bytes[at - 1]))

    if byte is ' ' | '\t' | '\r' | '\n' {
      needs_space = not bytes.is_empty()
    } else {
      if needs_space { bytes.push(' ') }
      bytes.push(byte)
      needs_space = false
    }
  }

  bytes
}

// Gives equal items the same number, so that a long one is cheap to compare again and again.
pub fn numbered<T: Key + Copy + Owned>(items: [T]) -> List<Int> {
  claim result.size == items.size
  claim every i in 0..items.size {
    every j in 0..items.size { (result[i] == result[j]) == (items[i] == items[j]) }
  }

  var first_at = Map<T, Int>(), numbers = List<Int>()
  for at, item in items {
    invariant numbers.size == at
    invariant every i in 0..at { first_at.get(items[i]) == numbers[i] }
    invariant every key, first in first_at { 0 <= first < at and items[first] == key }

    numbers.push(first_at.get_or_insert(item, at))
  }

  numbers
}
