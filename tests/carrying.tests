import passages { Carryover, Pending, PendingReason, Rewrite }
import ./markup { extracted, parse }
import ./translating { translated }

fn carry(earlier: Str, returned: [Rewrite], edited: Str) -> Carryover {
  extracted(earlier).carry_over(returned, extracted(edited))
}

// The four lists, in a form that's short to write.
data Lists {
  carried: List<(Int, Text)> = [],
  to_translate: List<(Int, PendingReason)> = [],
  to_proofread: List<Int> = [],
  left_over: List<Text> = [],
}

fn lists(result: Carryover) -> Lists {
  Lists {
    carried: result.carried.map(rewrite => (rewrite.id, copy rewrite.text)),
    to_translate: result.to_translate.map(pending => (pending.id, pending.reason)),
    to_proofread: result.to_proofread,
    left_over: result.left_over.map(rewrite => rewrite.text),
  }
}

fn outcome(earlier: Str, texts: [Str], edited: Str) -> Lists {
  lists(carry(earlier, translated(earlier, texts), edited))
}

fn expect_rebuilt(earlier: Str, texts: [Str], edited: Str, expected: Str) {
  carried = carry(earlier, translated(earlier, texts), edited).carried
  expect extracted(edited).rebuild(carried).document == parse(expected)
}

const three = "p[One.]p[Two.]p[Three.]"

test "translations follow a paragraph that's added at the top, and go on to the next version" {
  second = "p[New.]{three}"
  result = carry(three, translated(three, ["Un.", "Deux.", "Trois."]), second)
  expect lists(result) == Lists {
    carried: [(1, "Un."), (2, "Deux."), (3, "Trois.")],
    to_translate: [(0, :new)],
    to_proofread: [1],
  }

  all = result.carried + translated(second, ["Neuf."])
  rebuilt = extracted(second).rebuild(all)
  expect rebuilt.document == parse("p[Neuf.]p[Un.]p[Deux.]p[Trois.]")
  expect rebuilt.kept == [] and rebuilt.unmatched == []

  expect lists(carry(second, all, "p[New.]p[One.]p[Two.]")) == Lists {
    carried: [(0, "Neuf."), (1, "Un."), (2, "Deux.")],
    to_proofread: [2],
    left_over: ["Trois."],
  }
}

test "a passage that's moved or repeated keeps its translation, and one that's reworded doesn't" {
  french: List<Str> = ["Un.", "Deux.", "Trois."]
  edited = "p[Three.]p[One.]p[Two!]p[One.]"
  expect_rebuilt(three, french, edited, "p[Trois.]p[Un.]p[Two!]p[Un.]")
  expect outcome(three, french, edited) == Lists {
    carried: [(0, "Trois."), (1, "Un."), (3, "Un.")],
    to_translate: [(2, :new)],
    to_proofread: [0, 1, 3],
    left_over: ["Deux."],
  }
}

test "either version may have no segments" {
  expect outcome(three, ["Un.", "Deux.", "Trois."], "")
    == Lists { left_over: ["Un.", "Deux.", "Trois."] }
  expect outcome("", [], "p[One.]") == Lists { to_translate: [(0, :new)] }
  expect outcome("", [], "") == Lists {}
}

test "re-wrapping costs no translation, but a no-break space is a change" {
  earlier = "p[\nKeep\ncool.\n]p[Acme Ltd]p[10 kg]"
  edited = "p[Keep cool.]p[Acme\nLtd]p[10\u{a0}kg]"
  expect outcome(earlier, ["Tenir\nau frais.", "Acme Ltd", "10 kilos"], edited) == Lists {
    carried: [(0, "Tenir\nau frais."), (1, "Acme\nLtd")],
    to_translate: [(2, :new)],
    to_proofread: [1],
    left_over: ["10 kilos"],
  }
}

test "a line break beside a link costs no translation, but one just inside it does" {
  earlier = "p[Read |a[this]]"
  french: List<Str> = [`Lisez {1}ceci{/1}`]
  expect outcome(earlier, french, "p[Read\n|a[this]]")
    == Lists { carried: [(0, `Lisez {1}ceci{/1}`)] }
  expect outcome(earlier, french, "p[Read |a[\nthis\n]]")
    == Lists { to_translate: [(0, :new)], left_over: [`Lisez {1}ceci{/1}`] }
}

test "a translation that only re-wraps its passage is carried as it was written" {
  expect outcome("p[Acme Ltd]", ["Acme  Ltd"], "p[Acme\nLtd]").carried == [(0, "Acme  Ltd")]
}

const twice = "p[Open]p[Open]"

test "neighbors tell apart passages that read the same" {
  expect outcome(twice, ["Ouvrir", "Ouvert"], "p[Door]{twice}") == Lists {
    carried: [(1, "Ouvrir"), (2, "Ouvert")],
    to_translate: [(0, :new)],
    to_proofread: [1],
  }
}

test "a tie is ambiguous, unless the translations all read the same" {
  expect outcome(twice, ["Ouvrir", "Ouvert"], "p[Open]")
    == Lists { to_translate: [(0, :ambiguous)], left_over: ["Ouvrir", "Ouvert"] }
  expect outcome(twice, ["Ouvrir"], "p[Open]")
    == Lists { to_translate: [(0, :ambiguous)], left_over: ["Ouvrir"] }
  expect outcome(twice, ["Ouvrir", "\nOuvrir"], "p[Open]")
    == Lists { carried: [(0, "Ouvrir")], to_proofread: [0] }
}

test "translations that spell a placeholder's number differently don't read the same" {
  link = "p[Read |a[this]]"
  expect outcome("{link}{link}", [`Lisez {1}ceci{/1}`, `Lisez {01}ceci{/1}`], link) == Lists {
    to_translate: [(0, :ambiguous)],
    left_over: [`Lisez {1}ceci{/1}`, `Lisez {01}ceci{/1}`],
  }
}

test "a footnote is a neighbor" {
  earlier = "p[Tea|note[Hot]]p[Go]p[Beer|note[Cold]]p[Go]p[End]"
  french: List<Str> = [`Thé{1/}`, "Chaud", "Va", `Bière{1/}`, "Froid", "Allez", "Fin"]
  expect outcome(earlier, french, "p[Milk|note[Cold]]p[Go]") == Lists {
    carried: [(1, "Froid"), (2, "Allez")],
    to_translate: [(0, :new)],
    to_proofread: [1, 2],
    left_over: [`Thé{1/}`, "Chaud", "Va", `Bière{1/}`, "Fin"],
  }
}

test "position decides only if the two versions read the same throughout" {
  four = "p[Go]p[Go]p[Go]p[Go]"
  expect outcome(four, ["A", "B", "C", "D"], "p[Go]p[Go]p[Go]p[\nGo]")
    == Lists { carried: [(0, "A"), (1, "B"), (2, "C"), (3, "D")] }
  expect outcome(four, ["A", "B", "C", "D"], "{four}p[End]") == Lists {
    carried: [(0, "A")],
    to_translate: [(1, :ambiguous), (2, :ambiguous), (3, :ambiguous), (4, :new)],
    left_over: ["B", "C", "D"],
  }
}

test "tags and protected content play no part, but a placeholder's kind does" {
  earlier = "p[Run |code[a] before |code[b].]p[Be |em[quick].]"
  edited = "h[Run |code[x] before |code[y].]p[Be |a[quick].]"
  french: List<Str> = [`{2/} suit {1/}.`, "Vite."]
  expect_rebuilt(earlier, french, edited, "h[code[y] suit |code[x].]p[Be |a[quick].]")
  expect outcome(earlier, french, edited) == Lists {
    carried: [(0, `{2/} suit {1/}.`)],
    to_translate: [(1, :new)],
    to_proofread: [0],
    left_over: ["Vite."],
  }
}

test "a passage whose protected content changed isn't listed to proofread" {
  earlier = "p[Wait |code[1] min]"
  edited = "p[Wait |code[5] min]"
  french: List<Str> = [`Attendez {1/} minute`]
  expect outcome(earlier, french, edited) == Lists { carried: [(0, `Attendez {1/} minute`)] }
  expect_rebuilt(earlier, french, edited, "p[Attendez |code[5] minute]")
}

test "only what rebuilding would accept is a translation" {
  document = "p[Read |a[this]]p[Two.]p[Three.]p[Four.]"
  segments = extracted(document).segments
  given: List<(Int, Str)> = [
    (0, "Lisez"),
    (1, ""),
    (2, "Trois."),
    (2, "3."),
    (3, "Quatre."),
    (3, "Quatre."),
  ]
  returned = given.map(((id, text)) => segments[id].rewritten(text))
    + [Rewrite { id: 9, source: "Five.", text: "Cinq." }]
  expect lists(carry(document, returned, document)) == Lists {
    carried: [(3, "Quatre.")],
    to_translate: [(0, :untranslated), (1, :untranslated), (2, :untranslated)],
    left_over: ["Lisez", "", "Trois.", "3.", "Cinq."],
  }
}

test "printed marks and invisible text aren't translations" {
  document = "p[Be |em[quick]]p[Do not drink.]p[Keep cool.]"
  french: List<Str> = [`Soyez {{1}}vite{{/1}}`, "\u{200f}", "Tenir au frais."]
  expect outcome(document, french, document) == Lists {
    carried: [(2, "Tenir au frais.")],
    to_translate: [(0, :untranslated), (1, :untranslated)],
    left_over: [`Soyez {{1}}vite{{/1}}`, "\u{200f}"],
  }
}

test "a passage that shows nothing is carried if it was returned unchanged" {
  earlier = "p[\u{200e}]"
  edited = "p[\n\u{200e}\n]"
  carried = carry(earlier, translated(earlier, ["\u{200e}"]), edited).carried
  expect carried == translated(edited, ["\n\u{200e}\n"])

  rebuilt = extracted(edited).rebuild(carried)
  expect rebuilt.document == parse(edited) and rebuilt.kept == []
}

test "a stale rewrite is left over, even if the segment with its id was carried" {
  stale = Rewrite { id: 0, source: "One. ", text: "Un." }
  expect carry("p[One.]", translated("p[One.]", ["Un."]) + [stale], "p[One.]").left_over == [stale]
}

test "a footnote can be carried when its sentence isn't" {
  earlier = "p[Stop|note[Soon.]]"
  edited = "p[Halt|note[Soon.]]"
  french: List<Str> = [`Arrêt{1/}`, "Bientôt."]
  expect_rebuilt(earlier, french, edited, "p[Halt|note[Bientôt.]]")
  expect outcome(earlier, french, edited) == Lists {
    carried: [(1, "Bientôt.")],
    to_translate: [(0, :new)],
    to_proofread: [1],
    left_over: [`Arrêt{1/}`],
  }
}

fn message(reason: PendingReason) -> Text { "{reason}" }

test message {
  :new          => "no earlier segment reads the same"
  :untranslated => "the earlier segments that fit it best have no translation"
  :ambiguous    => "the earlier segments that fit it best don't share one translation"
}

expect "{Pending { id: 4, reason: :new }}"
  == "segment 4 needs translating: no earlier segment reads the same"
