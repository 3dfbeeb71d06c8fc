// Braces among a rewrite's words, which may be what's left of damaged marks.

import ./markup { extracted, parse }
import ./translating { expect_accepted, expect_rejected, rebuilt }

test "doubled braces come back as words" {
  expect rebuilt("Hi", [`{{1/}} <b>`]).document == parse(`{1/} <b>`)
}

test "an optional pair whose marks come back as words is lost" {
  source = "p[Be |em[quick]]"
  expect extracted(source).segments[0].text == `Be {1}quick{/1}`
  text = each(
    `Soyez {{1}}vite{{/1}}`,
    `Soyez {{ 1 }}vite{{ /1 }}`,
    "Soyez \u{ff5b}１\u{ff5d}vite\u{ff5b}\u{ff0f}１\u{ff5d}",
  )
  expect_rejected(source, text, :lost(:open(1)))
}

test "the pair that's lost is one that was left out" {
  text = "\{1}Vite\{/1} et \u{ff5b}2\u{ff5d}bas\u{ff5b}/2\u{ff5d}"
  expect_rejected("p[Be |em[quick] and |em[quiet]]", text, :lost(:open(2)))
}

test "a rewrite may leave out an optional pair, or gain braces" {
  source = "p[Be |em[quick]]"
  expect_accepted(source, "Soyez vite", "p[Soyez vite]")
  expect_accepted(source, `Soyez {1}vite{/1} {{1}}`, `p[Soyez |em[vite] {1}]`)
  expect_accepted(source, `Soyez {1}{/1}{{1}}`, `p[Soyez |em[]{1}]`)
}

test "a rewrite that leaves out a pair may have as many braces as were sent out" {
  source = `p[Type {1} |em[now]]`
  expect extracted(source).segments[0].text == `Type {{1}} {1}now{/1}`
  expect_accepted(source, `Tapez {{1}}`, `p[Tapez {1}]`)
  expect_accepted(source, "Tapez \u{ff5b}1\u{ff5d}", "p[Tapez \u{ff5b}1\u{ff5d}]")
  expect_accepted("p[Type \u{ff5b}1\u{ff5d} |em[now]]", `Tapez {{1}}`, `p[Tapez {1}]`)
  expect_rejected(source, `Tapez {{1}} {{1}}vite{{/1}}`, :lost(:open(1)))
  expect_rejected(source, "Tapez \u{ff5b}1\u{ff5d}\u{ff5d}", :lost(:open(1)))
}

test "damaged marks are printed if they take the place of as many other braces" {
  source = `p[Type {a}{b} |em[now]]`
  expect_accepted(source, `Tapez {{1}}vite{{/1}}`, `p[Tapez {1}vite{/1}]`)
  expect_rejected(source, `Tapez {{a}} {{1}}vite{{/1}}`, :lost(:open(1)))
}

test "other look-alikes of a mark are just words" {
  text = each("Soyez [1]vite[/1]", "Soyez \u{fe5b}1\u{fe5c}vite\u{fe5b}/1\u{fe5c}")
  expect extracted("p[Be |em[quick]]").segments[0].problem_with(text) is none
}
