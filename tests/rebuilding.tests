import json
import passages { Element, Kept, Problem, Rebuilt, Rewrite, element }
import ./markup { extracted, parse, role_of }

// Rebuilds with these texts for the first segments.
fn rebuilt(source: Str, texts: [Str]) -> Rebuilt<Text> {
  extraction = extracted(source)
  extraction.rebuild(List.filled_by(texts.size, id => extraction.segments[id].rewritten(texts[id])))
}

// The first segment is rejected for this problem, both ahead of time and when it's returned.
fn expect_rejected(source: Str, text: Str, problem: Problem) {
  expect extracted(source).segments[0].problem_with(text) == problem
  result = rebuilt(source, [text])
  expect result.document == parse(source)
  expect result.kept == [Kept { id: 0, reason: :rejected(problem) }]
}

fn expect_accepted(source: Str, text: Str, expected: Str) {
  expect extracted(source).segments[0].problem_with(text) is none
  result = rebuilt(source, [text])
  expect result.document == parse(expected) and result.kept == []
}

test "markup follows its placeholders when they move" {
  result = rebuilt("p[The b[red] a[car] code[x]]", [`{3/}: la {2}voiture {1}rouge{/1}{/2}`])
  expect result.document == parse("p[code[x]: la a[voiture b[rouge]]]")
  expect result.kept == [] and result.unmatched == []
}

test "a footnote moves with its placeholder, and has its own new wording" {
  result = rebuilt("Tea note[Hot.] or img[A cup]", [`{2/} ou thé {1/}`, "Chaud.", "Une tasse"])
  expect result.document == parse("img[Une tasse] ou thé note[Chaud.]")
}

test "leaving out an optional pair keeps what's required inside it" {
  expect rebuilt("em[Run code[ls]]", [`Lancez {2/}`]).document == parse("Lancez code[ls]")
  expect rebuilt("em[Run code[ls]]", ["Lancez"]).kept
    == [Kept { id: 0, reason: :rejected(:lost(:single(2))) }]
}

test "a rewrite may move what's in a pair out of it, or into another" {
  expect rebuilt("See a[img[]]", [`Voir {1}{/1}{2/}`]).document == parse("Voir a[]img[]")
  expect rebuilt("a[x|title[Tip]] b[y]", [`{1}x{/1} {3}y{2/}{/3}`]).document
    == parse("a[x] b[y|title[Tip]]")
}

test "an attribute that's a block stays in its embedded element" {
  expect rebuilt("See img[alt[Cat]title[Tom]]", [`{1/} Voir`, "Chat", "Tomas"]).document
    == parse("img[alt[Chat]title[Tomas]] Voir")
}

test "a bad segment is rejected alone, and its footnote still applies" {
  bad = each(`{1}x{/1}{2}y{/2}`, `{1}x{/1}{2}y{/2}{3/}{4/}`, `{1}x{2}{/1}y{/2}{3/}`, `{`)
  result = rebuilt("p[One]p[a[x]b[y]note[Two]]p[Three]", ["Un", bad, "Deux", "Trois"])
  expect result.document == parse("p[Un]p[a[x]b[y]note[Deux]]p[Trois]")
  expect result.kept.map(kept => kept.id) == [1]
}

test "a bad footnote doesn't hold up its sentence" {
  result = rebuilt("One note[b[Two]]", [`{1/} Un`, "Deux"])
  expect result.document == parse("note[b[Two]] Un")
  expect result.kept.map(kept => "{kept}") == [`segment 1 was left as it was: {1} is missing`]
}

test "a segment that wasn't returned is reported" {
  result = rebuilt("p[One]p[Two]", ["Un"])
  expect result.document == parse("p[Un]p[Two]")
  expect result.kept == [Kept { id: 1, reason: :not_returned }]
}

test "unchanged segments keep empty and split text nodes" {
  bold = element<Text>("b", [:text(""), :text("}")])
  document = Element<Text> { tag: "p", children: [:text(`{`), :text(""), :text("1"), bold] }
  extraction = passages.extract(document, role_of)
  result = extraction.rebuild(extraction.segments.map(segment => segment.rewritten(segment.text)))
  expect result.document == document and result.kept == []
}

test "a rewrite's whitespace is kept" {
  expect rebuilt("Hi", [" Salut\n"]).document == parse(" Salut\n")
}

test "doubled braces come back as words" {
  expect rebuilt("Hi", [`{{1/}} <b>`]).document == parse(`{1/} <b>`)
}

test "a blank rewrite is rejected alone" {
  blank = each("", " ", "\u{a0}", "\u{200b}", "\n", " \u{a0}\u{200b}\n")
  result = rebuilt("p[Do not drink.]p[Keep cool.]", [blank, "Tenir au frais."])
  expect result.document == parse("p[Do not drink.]p[Tenir au frais.]")
  expect result.kept == [Kept { id: 0, reason: :rejected(:blank) }]
}

test "an empty text is reported as blank, and not for what it loses" {
  expect_rejected(each("p[Read |a[the terms].]", "p[Two code[x]]"), "", :blank)
}

test "a doubled brace or a single placeholder alone isn't blank" {
  expect_accepted("p[Do not drink.]", `{{`, `p[{]`)
  expect_accepted("p[The |code[x]]", `{1/}`, "p[code[x]]")
}

test "an optional pair may come back empty, but not as the whole text" {
  expect_accepted("p[Be |em[very] careful]", `Attention{1}{/1}`, "p[Attention|em[]]")
  expect_rejected("p[Be |em[very] careful]", `{1} {/1}`, :blank)
}

test "a blank rewrite conflicts with a different one" {
  extraction = extracted("Hi")
  segment = extraction.segments[0]
  result = extraction.rebuild([segment.rewritten(""), segment.rewritten(each("Salut", " "))])
  expect result.document == parse("Hi") and result.kept == [Kept { id: 0, reason: :conflicting }]
}

test "a rewrite doesn't land on different words after the document is edited" {
  rewrite = extracted("p[Pay]").segments[0].rewritten("Payer")
  result = extracted("p[Cancel]p[Pay]").rebuild([rewrite])
  expect result.document == parse("p[Cancel]p[Pay]")
  expect result.unmatched == [rewrite] and result.kept.size == 2
}

test "after an edit, a rewrite lands on whichever passage has its id and its words" {
  second = extracted("p[Yes]p[Yes]").segments[1].rewritten("No")
  result = extracted("p[New]p[Yes]p[Yes]").rebuild([second])
  expect result.document == parse("p[New]p[No]p[Yes]") and result.unmatched == []
}

test "a protected root comes back as it was" {
  document = Element { ..parse("Hi"), tag: "pre" }
  result =
    passages.extract(document, role_of).rebuild([Rewrite { id: 0, source: "Hi", text: "Yo" }])
  expect result.document == document and result.unmatched.size == 1
}

test "rewrites can be read from JSON" {
  returned = json.decode<List<Rewrite>>(`[{"id":0,"source":"Hi","text":"Salut"}]`)
  expect extracted("Hi").rebuild(returned).document == parse("Salut")
}

test "a rewrite's JSON needs every field" {
  partial = each(
    `{"id":0,"source":"Hi"}`,
    `{"id":0,"source":"Hi","text":null}`,
    `{"id":0,"text":"Salut"}`,
    `{"source":"Hi","text":"Salut"}`,
  )
  expect json.try_decode<Rewrite>(partial) is none
}

test "a rewrite can be checked before it's sent back" {
  segment = extracted("a[Hi]").segments[0]
  expect segment.problem_with(`{1}Salut{/1}`) is none
  expect segment.problem_with(`{1}Salut`) == :lost(:close(1))
}
