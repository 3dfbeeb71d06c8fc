fn excerpt_of(texts: [Str]) -> Excerpt {
  var excerpt = Excerpt()
  for text in texts { excerpt.add(text) }
  excerpt
}

fn hint_after(texts: [Str]) -> Text { excerpt_of(texts).hint }

test hint_after {
  [""]                          => ""
  [" \t", "\r\n"]               => ""
  ["\nKeep \r\n\tcool "]        => "Keep cool"
  ["Un", "", "real ", " ", "!"] => "Unreal !"
  [`{1/}`]                      => `{1/}`
}

test "other whitespace is left as it is" {
  other = each("\u{a0}", "\u{b}", "\u{c}", "\u{85}", "\u{200b}", "\u{2028}")
  text = "{other}a{other}{other}b {other}"
  expect hint_after([text]) == text
}

test "a hint keeps 40 code points, whatever their size" {
  char = each("a", "é", "\u{301}", "…", "😀")
  forty = char.repeat(40)
  expect hint_after(["\n", forty, " \n"]) == forty
  expect hint_after([forty, each("b", " b", "bc d")]) == "{forty}…"
}

test "a hint may be cut just after a space" {
  start = "a".repeat(39)
  expect hint_after([start, "\n\n"]) == start
  expect hint_after([start, "\n\nb"]) == "{start} …"
}

test "adding an element is like adding all of its text between spaces" {
  before = "a".repeat(each(0, 1, 38, 39, 40, 41))
  inside = "b".repeat(each(0, 1, 38, 39, 40, 41)) + each("", " ", " c")
  after = each("", "d")

  var excerpt = excerpt_of([before])
  excerpt.add_element(excerpt_of([inside]))
  excerpt.add(after)
  expect excerpt.hint == hint_after(["{before} {inside} {after}"])
}
