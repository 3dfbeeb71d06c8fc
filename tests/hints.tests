import passages { Pending }
import ./markup { extracted, parse }

// Each segment's text and hints.
fn sent(markup: Str) -> List<(Text, List<Text>)> {
  extracted(markup).segments.map(segment => (copy segment.text, copy segment.hints))
}

fn first_hints(markup: Str) -> List<Text> { extracted(markup).segments[0].hints }

test "a single placeholder's hint is its element's text, and a pair's is empty" {
  expect sent("p[Press |img[the Save icon] to keep |a[your work].]")
    == [(`Press {1/} to keep {2}your work{/2}.`, ["the Save icon", ""]), ("the Save icon", [])]
}

test "an element with no words has an empty hint" {
  expect sent("p[One|img[]Two|a[]note[ \n ]]") == [(`One{1/}Two{2/}{3/}`, ["", "", ""])]
}

test "blocks are set off by spaces, and inline markup isn't" {
  expect first_hints("p[Stop.|note[p[\nFirst\n  point.]p[Un|em[believ]able.]]]")
    == ["First point. Unbelievable."]
}

test "images and empty inline markup are set off by spaces" {
  expect sent("p[Go|note[See|img[the map]now|a[]here.]]") == [
    (`Go{1/}`, ["See the map now here."]),
    (`See{1/}now{2/}here.`, ["the map", ""]),
    ("the map", []),
  ]
}

test "hints are in the order of their numbers, and their braces aren't doubled" {
  expect sent(`p[Read |a[this |img[{x} chart]p[card]].]`)[0]
    == (`Read {1}this {2/}{3/}{/1}.`, ["", `{x} chart`, "card"])
}

test "a hint is cut after 40 characters" {
  forty = "é".repeat(40)
  around = each("", "\n")
  expect first_hints("p[See |img[{around}{forty}{around}]]") == [forty]
  expect first_hints("p[See |img[{around}{forty}é{around}]]") == ["{forty}…"]
}

test "a hint has text from stretches that aren't segments" {
  expect first_hints("Go|note[a[img[one]\u{a0}]img[two]]") == ["one \u{a0} two"]
}

test "a protected element has an empty hint, and is only a space in another's" {
  expect first_hints("Run |code[secret]a[it|pre[p[secret]]]") == ["", "", ""]
  expect first_hints("Go|note[Run|code[secret|note[secret]]now|pre[secret]or|em[code[secret]]not]")
    == ["Run now or not"]
  expect first_hints("Go|note[code[{"secret".repeat(10)}]]") == [""]
}

test "a translation is carried to a segment whose hint has changed" {
  earlier = extracted("p[Stop|note[Soon.]]")
  edited = extracted("p[Stop|note[Later.]]")
  expect edited.segments[0].hints == ["Later."]

  returned = [earlier.segments[0].rewritten(`Arrêt{1/}`), earlier.segments[1].rewritten("Bientôt.")]
  result = earlier.carry_over(returned, edited)
  expect result.carried == [edited.segments[0].rewritten(`Arrêt{1/}`)]
  expect result.to_translate == [Pending { id: 1, reason: :new }]
  expect edited.rebuild(result.carried).document == parse("p[Arrêt|note[Later.]]")
}
