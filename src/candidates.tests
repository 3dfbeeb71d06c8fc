// Each letter is a segment.
fn versions(earlier: Str, edited: Str) -> Versions { Versions(lettered(earlier), lettered(edited)) }

fn lettered(letters: Str) -> List<Segment> {
  List.filled_by(letters.size, id => Segment { id, text: letters[id..id + 1], placeholders: [] })
}

// Describes what counts for the edited version's x. Each earlier segment has its own wording.
fn best_for_x(earlier: Str, edited: Str) -> Best? {
  id = edited.bytes.find('x') else panic("the edited version has an x")
  compared = versions(earlier, edited)
  compared.best(List.filled_by(compared.earlier.size, at => at))[id]
}

test best_for_x {
  "", "x"            => none
  "ab", "axb"        => none
  "axb", "cxd"       => Best { score: 0, earliest: 1, is_agreed: true }
  "xa", "xb"         => Best { score: 1, earliest: 0, is_agreed: true }
  "ax", "bx"         => Best { score: 1, earliest: 1, is_agreed: true }
  "ax", "xa"         => Best { score: 0, earliest: 1, is_agreed: true }
  "xcaxc", "axb"     => Best { score: 1, earliest: 3, is_agreed: true }
  "axcaxb", "axb"    => Best { score: 2, earliest: 4, is_agreed: true }
  "cxbaxc", "axb"    => Best { score: 1, earliest: 1, is_agreed: false }
  "axbaxb", "axb"    => Best { score: 2, earliest: 1, is_agreed: false }
  "axbaxb", "axbaxb" => Best { score: 2, earliest: 1, is_agreed: true }
}

test "candidates agree only if every one that counts has the same wording" {
  odd = each(0..9)
  wordings = List.filled_by(9, id => Int(id == odd))
  best = versions("axcaxccxb", "axb").best(wordings)[1]
  expect best == Best { score: 1, earliest: 1, is_agreed: odd is not 1 | 4 | 7 }
}

test "only the best candidates of the segments with a score have served" {
  compared = versions("axxbx", "axb")
  expect compared.which_served([none, 1, none]) == [false, true, true, false, false]
  expect compared.which_served([2, none, none]) == [true, false, false, false, false]
}
