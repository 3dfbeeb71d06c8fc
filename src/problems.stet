// What can be wrong with a rewrite, and the message for each.

import ./notation { Mark }

pub type Problem =
  | stray_brace(Int)  // At this byte offset, there's a brace that isn't doubled or part of a mark.
  | invented(Mark)
  | repeated(Mark)
  | lost(Mark)
  | backwards(Int)  // This pair closes before it opens.
  | crossed(Int, Int)  // The second pair opens inside the first, and closes outside it.
  | blank  // There's no single placeholder, and no visible character.
  | emptied(Int)  // This required pair held something when it was sent out, and now holds nothing.

pub Problem is Shown {
  fn text(self) -> Text {
    match self {
      :stray_brace(offset) => "the brace at byte {offset} isn't doubled or part of a placeholder"
      :invented(mark) => "{mark} isn't in the original"
      :repeated(mark) => "{mark} is used more than once"
      :lost(mark) => "{mark} is missing"
      :backwards(number) => "{Mark.close(number)} comes before {Mark.open(number)}"
      :crossed(outer, inner) => "the pairs {Mark.open(outer)} and {Mark.open(inner)} cross"
      :blank => "the rewrite is blank"
      :emptied(number) => "the pair {Mark.open(number)} has nothing left in it"
    }
  }
}
