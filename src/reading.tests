fn shown(text: Str) -> Text { collapsed(text).utf8_lossy() }

test shown {
  ""                   => ""
  " \t\r\n"            => ""
  "\nKeep \r\n\tcool " => "Keep cool"
  "é  è"               => "é è"
  ` {1}  a {/1} `      => `{1} a {/1}`
}

test "other whitespace is left as it is" {
  other = each("\u{a0}", "\u{b}", "\u{c}", "\u{85}", "\u{200b}", "\u{2028}")
  text = "{other}a{other}{other}b {other}"
  expect shown(text) == text
}

test "a segment's reading has its placeholders' kinds, but not its id or its anchor" {
  link = Segment { id: 0, text: `Be {1}quick{/1}`, placeholders: [:pair] }
  moved = Segment { ..link, id: 7, anchor: segments.Anchor { segment_id: 6, placeholder: 1 } }
  expect of_segment(moved) == of_segment(link)
  expect of_segment(Segment { ..link, placeholders: [:optional_pair] }) != of_segment(link)
}

test "items get the same number exactly when they're equal" {
  expect numbered<Text>(["a", "b", "a", "", "b"]) == [0, 1, 0, 3, 1]
}
