import passages { Element, Kept, Rewrite, element }
import ./markup { extracted, parse, role_of }
import ./translating { expect_accepted, expect_rejected, rebuilt }

test "markup follows its placeholders when they move" {
  result = rebuilt("p[The b[red] a[car] code[x]]", [`{3/}: la {2}voiture {1}rouge{/1}{/2}`])
  expect result.document == parse("p[code[x]: la a[voiture b[rouge]]]")
  expect result.kept == [] and result.unmatched == []
}

test "a footnote moves with its placeholder, and has its own new wording" {
  result = rebuilt("Tea note[Hot.] or img[A cup]", [`{2/} ou thé {1/}`, "Chaud.", "Une tasse"])
  expect result.document == parse("img[Une tasse] ou thé note[Chaud.]")
}

test "leaving out an optional pair keeps what's required inside it" {
  expect rebuilt("em[Run code[ls]]", [`Lancez {2/}`]).document == parse("Lancez code[ls]")
  expect rebuilt("em[Run code[ls]]", ["Lancez"]).kept
    == [Kept { id: 0, reason: :rejected(:lost(:single(2))) }]
}

test "a rewrite may move what's in a pair out of it, or into another" {
  expect rebuilt("See a[img[]]", [`{1}Voir{/1}{2/}`]).document == parse("a[Voir]img[]")
  expect rebuilt("a[x|title[Tip]] b[y]", [`{1}x{/1} {3}y{2/}{/3}`]).document
    == parse("a[x] b[y|title[Tip]]")
}

test "a rewrite may put one link inside another" {
  expect_accepted(
    "p[Read |a[this] or |a[that].]",
    `{1}ceci ou {2}cela{/2}{/1}`,
    "p[a[ceci ou |a[cela]]]",
  )
}

test "a zero in front of a placeholder's number changes nothing" {
  source = "p[Read |a[this]]"
  expect_accepted(source, `Lisez {01}ceci{/1}`, "p[Lisez |a[ceci]]")
  expect_rejected(source, `Lisez {01}ceci{/1}{1}`, :repeated(:open(1)))
}

test "an attribute that's a block stays in its embedded element" {
  expect rebuilt("See img[alt[Cat]title[Tom]]", [`{1/} Voir`, "Chat", "Tomas"]).document
    == parse("img[alt[Chat]title[Tomas]] Voir")
}

test "a bad segment is rejected alone, and its footnote still applies" {
  bad = each(`{1}x{/1}{2}y{/2}`, `{1}x{/1}{2}y{/2}{3/}{4/}`, `{1}x{2}{/1}y{/2}{3/}`, `{`)
  result = rebuilt("p[One]p[a[x]b[y]note[Two]]p[Three]", ["Un", bad, "Deux", "Trois"])
  expect result.document == parse("p[Un]p[a[x]b[y]note[Deux]]p[Trois]")
  expect result.kept.map(kept => kept.id) == [1]
}

test "a bad footnote doesn't hold up its sentence" {
  result = rebuilt("One note[b[Two]]", [`{1/} Un`, "Deux"])
  expect result.document == parse("note[b[Two]] Un")
  expect result.kept.map(kept => "{kept}") == [`segment 1 was left as it was: {1} is missing`]
}

test "a segment that wasn't returned is reported" {
  result = rebuilt("p[One]p[Two]", ["Un"])
  expect result.document == parse("p[Un]p[Two]")
  expect result.kept == [Kept { id: 1, reason: :not_returned }]
}

test "unchanged segments keep empty and split text nodes" {
  bold = element<Text>("b", [:text(""), :text("}")])
  document = Element<Text> { tag: "p", children: [:text(`{`), :text(""), :text("1"), bold] }
  extraction = passages.extract(document, role_of)
  result = extraction.rebuild(extraction.segments.map(segment => segment.rewritten(segment.text)))
  expect result.document == document and result.kept == []
}

test "a rewrite's whitespace is kept" {
  expect rebuilt("Hi", [" Salut\n"]).document == parse(" Salut\n")
}

test "a rewrite doesn't land on different words after the document is edited" {
  rewrite = extracted("p[Pay]").segments[0].rewritten("Payer")
  result = extracted("p[Cancel]p[Pay]").rebuild([rewrite])
  expect result.document == parse("p[Cancel]p[Pay]")
  expect result.unmatched == [rewrite] and result.kept.size == 2
}

test "after an edit, a rewrite lands on whichever passage has its id and its words" {
  second = extracted("p[Yes]p[Yes]").segments[1].rewritten("No")
  result = extracted("p[New]p[Yes]p[Yes]").rebuild([second])
  expect result.document == parse("p[New]p[No]p[Yes]") and result.unmatched == []
}

test "a protected root comes back as it was" {
  document = Element { ..parse("Hi"), tag: "pre" }
  result =
    passages.extract(document, role_of).rebuild([Rewrite { id: 0, source: "Hi", text: "Yo" }])
  expect result.document == document and result.unmatched.size == 1
}
