// Rewrites that leave a passage or a pair with nothing in it.

import passages { Kept }
import ./markup { extracted, parse }
import ./translating { expect_accepted, expect_rejected, rebuilt }

test "a blank rewrite is rejected alone" {
  blank = each("", " ", "\u{a0}", "\u{200b}", "\n", " \u{a0}\u{200b}\n")
  result = rebuilt("p[Do not drink.]p[Keep cool.]", [blank, "Tenir au frais."])
  expect result.document == parse("p[Do not drink.]p[Tenir au frais.]")
  expect result.kept == [Kept { id: 0, reason: :rejected(:blank) }]
}

test "an empty text is reported as blank, and not for what it loses" {
  expect_rejected(each("p[Read |a[the terms].]", "p[Two code[x]]"), "", :blank)
}

test "a rewrite that shows nothing is rejected alone, as blank" {
  invisible = each("\u{200f}", "\u{0}", "\u{2067} \u{2069}")
  result = rebuilt("p[Do not drink.]p[Keep cool.]", [invisible, "Tenir au frais."])
  expect result.document == parse("p[Do not drink.]p[Tenir au frais.]")
  expect result.kept == [Kept { id: 0, reason: :rejected(:blank) }]
}

test "a blank rewrite conflicts with a different one" {
  extraction = extracted("Hi")
  segment = extraction.segments[0]
  result = extraction.rebuild([segment.rewritten(""), segment.rewritten(each("Salut", " "))])
  expect result.document == parse("Hi") and result.kept == [Kept { id: 0, reason: :conflicting }]
}

test "a doubled brace or a single placeholder alone isn't blank" {
  expect_accepted("p[Do not drink.]", `{{`, `p[{]`)
  expect_accepted("p[The |code[x]]", `{1/}`, "p[code[x]]")
}

test "a passage that shows nothing is still a segment, and may come back unchanged" {
  source = "p[\u{200e}]"
  expect extracted(source).segments.map(segment => segment.text) == ["\u{200e}"]
  expect_accepted(source, "\u{200e}", source)
  expect_accepted(source, "a", "p[a]")
  expect_rejected(source, each("\u{200f}", "\u{200e} "), :blank)
}

test "a passage that shows nothing may come back unchanged even if it has a pair" {
  source = "p[a[\u{ad}]]"
  expect_accepted(source, "\{1}\u{ad}\{/1}", source)
  expect_rejected(source, "\u{ad}\{1}\{/1}", :blank)
}

test "a link can't come back with nothing in it" {
  source = "p[Read |a[the terms].]"
  expect extracted(source).segments[0].text == `Read {1}the terms{/1}.`
  text = each(`Lisez les conditions{1}{/1}.`, `Lisez les{1} {/1}conditions.`)
  expect_rejected(source, text, :emptied(1))
}

test "invisible characters don't fill a link, but are kept beside its words" {
  source = "p[Read |a[the terms].]"
  expect_rejected(source, "Lisez\{1}\u{ad}\{/1}", :emptied(1))
  expect_rejected(source, "\u{200f}", :blank)
  expect_accepted(source, "Lisez \{1}\u{200f}ceci\{/1}", "p[Lisez |a[\u{200f}ceci]]")
}

test "either words or a single placeholder fill a pair" {
  source = "p[See |a[img[]|the map]]"
  expect extracted(source).segments[0].text == `See {1}{2/}the map{/1}`
  expect_accepted(source, `Voir la carte {1}{2/}{/1}`, "p[Voir la carte |a[img[]]]")
  expect_accepted(source, `{2/} Voir {1}la carte{/1}`, "p[img[] Voir |a[la carte]]")
  expect_rejected(source, `Voir la carte {2/}{1}{/1}`, :emptied(1))
  expect_rejected("See a[img[]]", `Voir {1}{/1}{2/}`, :emptied(1))
  expect_accepted("See a[this]br[]", `Voir {1}{2/}{/1}`, "Voir a[br[]]")
}

test "an empty pair doesn't fill the pair that it's in" {
  source = "p[Go |a[em[home]]]"
  expect extracted(source).segments[0].text == `Go {1}{2}home{/2}{/1}`
  expect_rejected(source, `Rentrez {1}{2}{/2}{/1}`, :emptied(1))
  expect_accepted(source, `Rentrez {2}{1}chez vous{/1}{/2}`, "p[Rentrez |em[a[chez vous]]]")
}

test "an optional pair may come back empty, but not as the whole text" {
  expect_accepted("p[Be |em[very] careful]", `Attention{1}{/1}`, "p[Attention|em[]]")
  expect_rejected("p[Be |em[very] careful]", `{1} {/1}`, :blank)
}

test "a required pair that held nothing may come back either way" {
  source = "p[One|a[ ]two]"
  expect extracted(source).segments[0].text == `One{1} {/1}two`
  expect_accepted(source, `One{1} {/1}two`, source)
  expect_accepted(source, `Un deux{1}{/1}`, "p[Un deux|a[]]")
  expect_accepted(source, `Un {1}deux{/1}`, "p[Un |a[deux]]")
}

test "a link that held only a soft hyphen may come back empty" {
  expect_accepted("p[One|a[\u{ad}]two]", `Un deux{1}{/1}`, "p[Un deux|a[]]")
}

test "a sentence that empties a pair doesn't hold up its footnote" {
  result = rebuilt("p[Read |a[this]note[Soon.]]", [`Lisez{1}{/1}{2/}`, "Bientôt."])
  expect result.document == parse("p[Read |a[this]note[Bientôt.]]")
  expect result.kept == [Kept { id: 0, reason: :rejected(:emptied(1)) }]
}
