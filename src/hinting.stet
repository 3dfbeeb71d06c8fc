// The hints that a view should give. This is only for claims, and texts here are lists of code
// points. A view has nothing from inside a protected element, so neither has a hint.

import ./spacing { squeezed }
import ./views { View }

// The most code points in a hint: the 40 that are kept, and the "…".
pub const max_hint_length = 41

// One for each placeholder of a passage, in the order of their numbers.
pub spec fn hints_of(views: [View]) -> [List<Int>] {
  views.flat_map(view => match view {
    :words(_) => []
    :pair(pair) => [List<Int>()] + hints_of(pair.views)
    :single(_) => [hint_for(text_inside(view))]
  })
}

pub spec fn text_inside(view: View) -> [Int] {
  match view {
    :words(words) => utf8_chars(words)
    :pair(pair) => text_of(pair.views)
    :single(stretches) => stretches.flat_map(stretch => text_of(stretch.views))
  }
}

// Each element but a pair has a space at its start and at its end.
pub spec fn text_of(views: [View]) -> [Int] {
  views.flat_map(view => {
    if view is :single(_) { [' '] + text_inside(view) + [' '] } else { text_inside(view) }
  })
}

pub spec fn hint_for(text: [Int]) -> [Int] { shortened(squeezed(text)) }

pub spec fn shortened(text: [Int]) -> [Int] {
  if text.size > 40 { text[..40] + ['…'] } else { text }
}
