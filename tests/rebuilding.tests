import json
import passages { Element, Kept, Problem, Rebuilt, Rewrite, Segment, element }
import ./markup { extracted, parse, role_of }

// Rebuilds with these texts for the first segments.
fn rebuilt(source: Str, texts: [Str]) -> Rebuilt<Text> {
  extraction = extracted(source)
  extraction.rebuild(List.filled_by(texts.size, id => extraction.segments[id].rewritten(texts[id])))
}

// The first segment is rejected for this problem, both ahead of time and when it's returned.
fn expect_rejected(source: Str, text: Str, problem: Problem) {
  expect extracted(source).segments[0].problem_with(text) == problem
  result = rebuilt(source, [text])
  expect result.document == parse(source)
  expect result.kept == [Kept { id: 0, reason: :rejected(problem) }]
}

fn expect_accepted(source: Str, text: Str, expected: Str) {
  expect extracted(source).segments[0].problem_with(text) is none
  result = rebuilt(source, [text])
  expect result.document == parse(expected) and result.kept == []
}

test "markup follows its placeholders when they move" {
  result = rebuilt("p[The b[red] a[car] code[x]]", [`{3/}: la {2}voiture {1}rouge{/1}{/2}`])
  expect result.document == parse("p[code[x]: la a[voiture b[rouge]]]")
  expect result.kept == [] and result.unmatched == []
}

test "a footnote moves with its placeholder, and has its own new wording" {
  result = rebuilt("Tea note[Hot.] or img[A cup]", [`{2/} ou thé {1/}`, "Chaud.", "Une tasse"])
  expect result.document == parse("img[Une tasse] ou thé note[Chaud.]")
}

test "leaving out an optional pair keeps what's required inside it" {
  expect rebuilt("em[Run code[ls]]", [`Lancez {2/}`]).document == parse("Lancez code[ls]")
  expect rebuilt("em[Run code[ls]]", ["Lancez"]).kept
    == [Kept { id: 0, reason: :rejected(:lost(:single(2))) }]
}

test "a rewrite may move what's in a pair out of it, or into another" {
  expect rebuilt("See a[img[]]", [`{1}Voir{/1}{2/}`]).document == parse("a[Voir]img[]")
  expect rebuilt("a[x|title[Tip]] b[y]", [`{1}x{/1} {3}y{2/}{/3}`]).document
    == parse("a[x] b[y|title[Tip]]")
}

test "a rewrite may put one link inside another" {
  expect_accepted(
    "p[Read |a[this] or |a[that].]",
    `{1}ceci ou {2}cela{/2}{/1}`,
    "p[a[ceci ou |a[cela]]]",
  )
}

test "a zero in front of a placeholder's number changes nothing" {
  source = "p[Read |a[this]]"
  expect_accepted(source, `Lisez {01}ceci{/1}`, "p[Lisez |a[ceci]]")
  expect_rejected(source, `Lisez {01}ceci{/1}{1}`, :repeated(:open(1)))
}

test "an attribute that's a block stays in its embedded element" {
  expect rebuilt("See img[alt[Cat]title[Tom]]", [`{1/} Voir`, "Chat", "Tomas"]).document
    == parse("img[alt[Chat]title[Tomas]] Voir")
}

test "a bad segment is rejected alone, and its footnote still applies" {
  bad = each(`{1}x{/1}{2}y{/2}`, `{1}x{/1}{2}y{/2}{3/}{4/}`, `{1}x{2}{/1}y{/2}{3/}`, `{`)
  result = rebuilt("p[One]p[a[x]b[y]note[Two]]p[Three]", ["Un", bad, "Deux", "Trois"])
  expect result.document == parse("p[Un]p[a[x]b[y]note[Deux]]p[Trois]")
  expect result.kept.map(kept => kept.id) == [1]
}

test "a bad footnote doesn't hold up its sentence" {
  result = rebuilt("One note[b[Two]]", [`{1/} Un`, "Deux"])
  expect result.document == parse("note[b[Two]] Un")
  expect result.kept.map(kept => "{kept}") == [`segment 1 was left as it was: {1} is missing`]
}

test "a segment that wasn't returned is reported" {
  result = rebuilt("p[One]p[Two]", ["Un"])
  expect result.document == parse("p[Un]p[Two]")
  expect result.kept == [Kept { id: 1, reason: :not_returned }]
}

test "unchanged segments keep empty and split text nodes" {
  bold = element<Text>("b", [:text(""), :text("}")])
  document = Element<Text> { tag: "p", children: [:text(`{`), :text(""), :text("1"), bold] }
  extraction = passages.extract(document, role_of)
  result = extraction.rebuild(extraction.segments.map(segment => segment.rewritten(segment.text)))
  expect result.document == document and result.kept == []
}

test "a rewrite's whitespace is kept" {
  expect rebuilt("Hi", [" Salut\n"]).document == parse(" Salut\n")
}

test "doubled braces come back as words" {
  expect rebuilt("Hi", [`{{1/}} <b>`]).document == parse(`{1/} <b>`)
}

test "a blank rewrite is rejected alone" {
  blank = each("", " ", "\u{a0}", "\u{200b}", "\n", " \u{a0}\u{200b}\n")
  result = rebuilt("p[Do not drink.]p[Keep cool.]", [blank, "Tenir au frais."])
  expect result.document == parse("p[Do not drink.]p[Tenir au frais.]")
  expect result.kept == [Kept { id: 0, reason: :rejected(:blank) }]
}

test "an empty text is reported as blank, and not for what it loses" {
  expect_rejected(each("p[Read |a[the terms].]", "p[Two code[x]]"), "", :blank)
}

test "a rewrite that shows nothing is rejected alone, as blank" {
  invisible = each("\u{200f}", "\u{0}", "\u{2067} \u{2069}")
  result = rebuilt("p[Do not drink.]p[Keep cool.]", [invisible, "Tenir au frais."])
  expect result.document == parse("p[Do not drink.]p[Tenir au frais.]")
  expect result.kept == [Kept { id: 0, reason: :rejected(:blank) }]
}

test "invisible characters don't fill a link, but are kept beside its words" {
  source = "p[Read |a[the terms].]"
  expect_rejected(source, "Lisez\{1}\u{ad}\{/1}", :emptied(1))
  expect_rejected(source, "\u{200f}", :blank)
  expect_accepted(source, "Lisez \{1}\u{200f}ceci\{/1}", "p[Lisez |a[\u{200f}ceci]]")
}

test "a link that held only a soft hyphen may come back empty" {
  expect_accepted("p[One|a[\u{ad}]two]", `Un deux{1}{/1}`, "p[Un deux|a[]]")
}

test "a passage that shows nothing is still a segment, and may come back unchanged" {
  source = "p[\u{200e}]"
  expect extracted(source).segments.map(segment => segment.text) == ["\u{200e}"]
  expect_accepted(source, "\u{200e}", source)
  expect_accepted(source, "a", "p[a]")
  expect_rejected(source, each("\u{200f}", "\u{200e} "), :blank)
}

test "so may one that has a pair" {
  source = "p[a[\u{ad}]]"
  expect_accepted(source, "\{1}\u{ad}\{/1}", source)
  expect_rejected(source, "\u{ad}\{1}\{/1}", :blank)
}

test "a doubled brace or a single placeholder alone isn't blank" {
  expect_accepted("p[Do not drink.]", `{{`, `p[{]`)
  expect_accepted("p[The |code[x]]", `{1/}`, "p[code[x]]")
}

test "an optional pair may come back empty, but not as the whole text" {
  expect_accepted("p[Be |em[very] careful]", `Attention{1}{/1}`, "p[Attention|em[]]")
  expect_rejected("p[Be |em[very] careful]", `{1} {/1}`, :blank)
}

test "an optional pair whose marks come back as words is lost" {
  source = "p[Be |em[quick]]"
  expect extracted(source).segments[0].text == `Be {1}quick{/1}`
  text = each(
    `Soyez {{1}}vite{{/1}}`,
    `Soyez {{ 1 }}vite{{ /1 }}`,
    "Soyez \u{ff5b}１\u{ff5d}vite\u{ff5b}\u{ff0f}１\u{ff5d}",
  )
  expect_rejected(source, text, :lost(:open(1)))
}

test "the pair that's lost is one that was left out" {
  text = "\{1}Vite\{/1} et \u{ff5b}2\u{ff5d}bas\u{ff5b}/2\u{ff5d}"
  expect_rejected("p[Be |em[quick] and |em[quiet]]", text, :lost(:open(2)))
}

test "a rewrite may leave out an optional pair, or gain braces" {
  source = "p[Be |em[quick]]"
  expect_accepted(source, "Soyez vite", "p[Soyez vite]")
  expect_accepted(source, `Soyez {1}vite{/1} {{1}}`, `p[Soyez |em[vite] {1}]`)
  expect_accepted(source, `Soyez {1}{/1}{{1}}`, `p[Soyez |em[]{1}]`)
}

test "a rewrite that leaves out a pair may have as many braces as were sent out" {
  source = `p[Type {1} |em[now]]`
  expect extracted(source).segments[0].text == `Type {{1}} {1}now{/1}`
  expect_accepted(source, `Tapez {{1}}`, `p[Tapez {1}]`)
  expect_accepted(source, "Tapez \u{ff5b}1\u{ff5d}", "p[Tapez \u{ff5b}1\u{ff5d}]")
  expect_accepted("p[Type \u{ff5b}1\u{ff5d} |em[now]]", `Tapez {{1}}`, `p[Tapez {1}]`)
  expect_rejected(source, `Tapez {{1}} {{1}}vite{{/1}}`, :lost(:open(1)))
  expect_rejected(source, "Tapez \u{ff5b}1\u{ff5d}\u{ff5d}", :lost(:open(1)))
}

test "damaged marks are printed if they take the place of as many other braces" {
  source = `p[Type {a}{b} |em[now]]`
  expect_accepted(source, `Tapez {{1}}vite{{/1}}`, `p[Tapez {1}vite{/1}]`)
  expect_rejected(source, `Tapez {{a}} {{1}}vite{{/1}}`, :lost(:open(1)))
}

test "other look-alikes of a mark are just words" {
  text = each("Soyez [1]vite[/1]", "Soyez \u{fe5b}1\u{fe5c}vite\u{fe5b}/1\u{fe5c}")
  expect extracted("p[Be |em[quick]]").segments[0].problem_with(text) is none
}

test "a blank rewrite conflicts with a different one" {
  extraction = extracted("Hi")
  segment = extraction.segments[0]
  result = extraction.rebuild([segment.rewritten(""), segment.rewritten(each("Salut", " "))])
  expect result.document == parse("Hi") and result.kept == [Kept { id: 0, reason: :conflicting }]
}

test "a link can't come back with nothing in it" {
  source = "p[Read |a[the terms].]"
  expect extracted(source).segments[0].text == `Read {1}the terms{/1}.`
  text = each(`Lisez les conditions{1}{/1}.`, `Lisez les{1} {/1}conditions.`)
  expect_rejected(source, text, :emptied(1))
}

test "either words or a single placeholder fill a pair" {
  source = "p[See |a[img[]|the map]]"
  expect extracted(source).segments[0].text == `See {1}{2/}the map{/1}`
  expect_accepted(source, `Voir la carte {1}{2/}{/1}`, "p[Voir la carte |a[img[]]]")
  expect_accepted(source, `{2/} Voir {1}la carte{/1}`, "p[img[] Voir |a[la carte]]")
  expect_rejected(source, `Voir la carte {2/}{1}{/1}`, :emptied(1))
  expect_rejected("See a[img[]]", `Voir {1}{/1}{2/}`, :emptied(1))
  expect_accepted("See a[this]br[]", `Voir {1}{2/}{/1}`, "Voir a[br[]]")
}

test "an empty pair doesn't fill the pair that it's in" {
  source = "p[Go |a[em[home]]]"
  expect extracted(source).segments[0].text == `Go {1}{2}home{/2}{/1}`
  expect_rejected(source, `Rentrez {1}{2}{/2}{/1}`, :emptied(1))
  expect_accepted(source, `Rentrez {2}{1}chez vous{/1}{/2}`, "p[Rentrez |em[a[chez vous]]]")
}

test "a required pair that held nothing may come back either way" {
  source = "p[One|a[ ]two]"
  expect extracted(source).segments[0].text == `One{1} {/1}two`
  expect_accepted(source, `One{1} {/1}two`, source)
  expect_accepted(source, `Un deux{1}{/1}`, "p[Un deux|a[]]")
  expect_accepted(source, `Un {1}deux{/1}`, "p[Un |a[deux]]")
}

test "a sentence that empties a pair doesn't hold up its footnote" {
  result = rebuilt("p[Read |a[this]note[Soon.]]", [`Lisez{1}{/1}{2/}`, "Bientôt."])
  expect result.document == parse("p[Read |a[this]note[Bientôt.]]")
  expect result.kept == [Kept { id: 0, reason: :rejected(:emptied(1)) }]
}

test "a rewrite doesn't land on different words after the document is edited" {
  rewrite = extracted("p[Pay]").segments[0].rewritten("Payer")
  result = extracted("p[Cancel]p[Pay]").rebuild([rewrite])
  expect result.document == parse("p[Cancel]p[Pay]")
  expect result.unmatched == [rewrite] and result.kept.size == 2
}

test "after an edit, a rewrite lands on whichever passage has its id and its words" {
  second = extracted("p[Yes]p[Yes]").segments[1].rewritten("No")
  result = extracted("p[New]p[Yes]p[Yes]").rebuild([second])
  expect result.document == parse("p[New]p[No]p[Yes]") and result.unmatched == []
}

test "a protected root comes back as it was" {
  document = Element { ..parse("Hi"), tag: "pre" }
  result =
    passages.extract(document, role_of).rebuild([Rewrite { id: 0, source: "Hi", text: "Yo" }])
  expect result.document == document and result.unmatched.size == 1
}

test "rewrites can be read from JSON" {
  returned = json.decode<List<Rewrite>>(`[{"id":0,"source":"Hi","text":"Salut"}]`)
  expect extracted("Hi").rebuild(returned).document == parse("Salut")
}

test "a rewrite's JSON needs every field" {
  partial = each(
    `{"id":0,"source":"Hi"}`,
    `{"id":0,"source":"Hi","text":null}`,
    `{"id":0,"text":"Salut"}`,
    `{"source":"Hi","text":"Salut"}`,
  )
  expect json.try_decode<Rewrite>(partial) is none
}

test "a rewrite can be checked before it's sent back" {
  segment = extracted("a[Hi]").segments[0]
  expect segment.problem_with(`{1}Salut{/1}`) is none
  expect segment.problem_with(`{1}Salut`) == :lost(:close(1))
}

test "a segment that was sent as JSON knows which of its pairs held something" {
  segment =
    json.decode<Segment>(`{"id":0,"text":"{1} {/1}{2}Hi{/2}","placeholders":["pair","pair"]}`)
  expect segment.problem_with(`{1}{/1}{2}Salut{/2}`) is none
  expect segment.problem_with(`{1}Salut{/1}{2}{/2}`) == :emptied(2)
}

test "a text that `extract` wouldn't give is checked, even as a segment's own" {
  (text, problem) = each(
    ("", Problem.blank),
    (`{1} {/1}`, Problem.blank),
    ("\u{200e}", Problem.blank),
    ("Hi", Problem.lost(:open(1))),
    (`{1}Hi{/1}{`, Problem.stray_brace(9)),
  )
  expect Segment { id: 0, text, placeholders: [:pair] }.problem_with(text) == problem
}

test "a segment whose own text is damaged excuses no brace" {
  segment = Segment { id: 0, text: `{1}Hi{/1} {{ {`, placeholders: [:optional_pair] }
  expect segment.problem_with("Salut") is none
  expect segment.problem_with(`Salut {{`) == :lost(:open(1))
}

test "a segment whose own text is damaged still checks a rewrite's placeholders" {
  text = each(`{1}Hi{/1} {`, `{/1}Hi{1}`, `{1}Hi`, `{0}{9}Hi{/9}{/0}`)
  segment = Segment { id: 0, text, placeholders: [:pair] }
  expect segment.problem_with(`Salut{1}{/1}`) is none
  expect segment.problem_with("Salut") == :lost(:open(1))
}
