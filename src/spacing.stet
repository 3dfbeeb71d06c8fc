// How spacing is squeezed, both in a hint and when two texts are compared. This is only for claims.
//
// A text here may be a list of code points or of bytes. That makes no difference, since all spacing
// is ASCII.

pub spec fn is_spacing(char: Int) -> Bool {
  char == ' ' or char == '\t' or char == '\r' or char == '\n'
}

// A text's other characters, with one space between any two that had spacing between them.
pub spec fn squeezed(text: [Int]) -> [Int] {
  last = text.last() else return []
  earlier = text[..text.size - 1]
  done = squeezed(earlier)
  if is_spacing(last) { return done }
  if done.size > 0 and ends_in_gap(earlier) { done + [' ', last] } else { done + [last] }
}

pub spec fn ends_in_gap(text: [Int]) -> Bool { text.last() is some(char) and is_spacing(char) }
