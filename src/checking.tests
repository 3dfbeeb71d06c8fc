// Checks a rewrite of a text whose first pair may stay empty, and whose second pair is optional.
fn check_text(text: Str) {
  _ = checked_pieces(text, `{1} {/1}a{2}b{/2}{3/}`, [:pair, :optional_pair, :single])
}

test "placeholders may be reordered and nested, and an optional pair left out" {
  text = each(
    `{1}{/1}{2}{/2}{3/}`,
    `{3/}{2}{/2}{1}{/1}`,
    `{2}{1}{3/}{/1}{/2}`,
    `{1}{2}{/2}{/1}{3/}`,
    `{3/}{1}{/1}`,
  )
  expect check_text(text) succeeds
}

test "a required placeholder can't be lost, and nor can half of an optional pair" {
  expect check_text(`{1}{/1}`) fails :lost(:single(3))
  expect check_text(`{3/}`) fails :lost(:open(1))
  expect check_text(`{1}{3/}`) fails :lost(:close(1))
  expect check_text(`{1}{2}{/1}{3/}`) fails :lost(:close(2))
  expect check_text(`{1}{/2}{/1}{3/}`) fails :lost(:open(2))
}

test "a placeholder can't be invented, reshaped or repeated" {
  expect check_text(`{1}{/1}{3/}{4/}`) fails :invented(:single(4))
  expect check_text(`{0}{/0}{1}{/1}{3/}`) fails :invented(:open(0))
  expect check_text(`{1/}{3/}`) fails :invented(:single(1))
  expect check_text(`{1}{/1}{3}{/3}`) fails :invented(:open(3))
  expect check_text(`{1}{/1}{3/}{3/}`) fails :repeated(:single(3))
  expect check_text(`{1}{/1}{3/}{1}{/1}`) fails :repeated(:open(1))
}

test "pairs can't cross or run backwards" {
  expect check_text(`{1}{2}{/1}{/2}{3/}`) fails :crossed(1, 2)
  expect check_text(`{/1}{1}{3/}`) fails :backwards(1)
  expect check_text(`{2}{/1}{1}{/2}{3/}`) fails :backwards(1)
}

test "a damaged placeholder is refused, even an optional one" {
  expect check_text(`{1}{/1}{3/}{ 2}{/ 2}`) fails :stray_brace(11)
}

test "whitespace is blank, whatever it loses" {
  expect check_text(each("", " ", "\t\r\n", "\u{a0}", "\u{200b}", "\u{3000}\u{feff}")) fails :blank
}

test "a pair's marks don't keep a text from being blank" {
  text = each(`{1}{/1}`, `{1} {2}{/2}{/1} `, "\{1}\u{a0}\{/1}\u{200b}")
  expect checked_pieces(text, `{1}a{/1}{2}b{/2}`, [:optional_pair, :optional_pair]) fails :blank
}

test "one visible character keeps a text from being blank" {
  text = each(`{{`, `}}`, " . ", "\u{a0}é", "\u{ad}a", "a\u{200e}")
  expect checked_pieces(text, "Hi", []) succeeds
}

fn is_rejected_as_blank(text: Str) -> Bool {
  _ = checked_pieces(text, "Hi", []) catch problem { return problem == :blank }
  false
}

test "only whitespace, controls, the soft hyphen and direction marks are blank" {
  var runs = List<(Int, Int)>()
  for point in 0..=0x10ffff {
    char = Char.of(u32(point)) else continue
    if not is_rejected_as_blank("{char}") {
      expect not "{char}".is_blank()
    } else if runs.last() is some((first, last)) and last == point - 1 {
      runs[runs.size - 1] = (first, point)
    } else {
      runs.push((point, point))
    }
  }

  expect runs == [
    (0, 0x20),
    (0x7f, 0xa0),
    (0xad, 0xad),
    (0x61c, 0x61c),
    (0x1680, 0x1680),
    (0x2000, 0x200f),
    (0x2028, 0x202f),
    (0x205f, 0x2060),
    (0x2066, 0x2069),
    (0x3000, 0x3000),
    (0xfeff, 0xfeff),
  ]
}

fn check_links(text: Str) {
  _ = checked_pieces(text, `{1}a{/1} {2}b{/2}`, [:pair, :pair])
}

test "what's in an inner pair fills the outer one too, but not the other way round" {
  expect check_links(each(`{1}{2}x{/2}{/1}`, `{2}{1}x{/1}{/2}`, `{1}{{{/1}{2}}}{/2}`)) succeeds
  expect check_links(`{1}x{2}{/2}y{/1}`) fails :emptied(2)
  expect check_links("\{2}x\{1}\u{a0}\u{200b}\{/1}\{/2}") fails :emptied(1)
}
