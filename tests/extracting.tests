import passages { Anchor, Element, Segment, element }
import ./markup { extracted, parse, role_of }

fn texts(source: Str) -> List<Text> { extracted(source).segments.map(segment => segment.text) }

test "`element` makes a node with its tag and all its children" {
  expect [element<Text>("p", [:text("One"), element<Text>("br"), :text("Two")])]
    == parse("p[One|br[]Two]").children
}

test "inline markup becomes numbered placeholders in a whole sentence" {
  expect extracted("p[Read a[the em[new] guide] br[]first.]").segments == [
    Segment {
      id: 0,
      text: `Read {1}the {2}new{/2} guide{/1} {3/}first.`,
      placeholders: [:pair, :optional_pair, :single],
      hints: ["", "", ""],
    },
  ]
}

test "blocks end passages, and each passage counts from 1" {
  expect texts("li[Do b[this]: p[Or b[that].] pre[ls] Done.]")
    == [`Do {1}this{/1}: `, `Or {1}that{/1}.`, " Done."]
}

test "captions and footnotes are segments of their own, after their sentence" {
  segments = extracted("p[A img[A cat] sat.note[p[One.note[Deep.]]p[Two.]]]p[End.]").segments
  expect segments.map(segment => segment.text)
    == [`A {1/} sat.{2/}`, "A cat", `One.{1/}`, "Deep.", "Two.", "End."]
  expect segments.map(segment => segment.id) == [0, 1, 2, 3, 4, 5]
  expect segments.map(segment => segment.anchor) == [
    none,
    Anchor { segment_id: 0, placeholder: 1 },
    Anchor { segment_id: 0, placeholder: 2 },
    Anchor { segment_id: 2, placeholder: 1 },
    Anchor { segment_id: 0, placeholder: 2 },
    none,
  ]
}

test "protected content is hidden, with everything inside it" {
  expect texts("p[Run code[rm b[-r] note[secret]] now.]pre[p[secret]]") == [`Run {1/} now.`]
}

test "a root holds passages whatever its role is, unless it's protected" {
  tag = each("p", "a", "em", "note", "code", "pre")
  segments = passages.extract(Element { ..parse("Hi"), tag }, role_of).segments
  expect segments.size == if tag is "code" | "pre" { 0 } else { 1 }
}

test "a stretch without words is no segment, though a caption in it is" {
  expect texts("") == []
  expect texts("\n  p[ b[\u{a0}] code[x]]\n") == []
  expect extracted("p[a[img[A cat]]]").segments
    == [Segment { id: 0, text: "A cat", placeholders: [] }]
}

test "a block inside inline markup is a single placeholder" {
  expect texts("See a[this p[card] pre[x]].") == [`See {1}this {2/} {3/}{/1}.`, "card"]
}

test "empty inline markup is a single placeholder" {
  expect texts("a[]Title em[]") == [`{1/}Title {2/}`]
}

test "the document's own braces are doubled" {
  expect texts(`Type {|1} or {b[x]}`) == [`Type {{1}} or {{{1}x{/1}}}`]
}
