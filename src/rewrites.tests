const sent: List<Segment> = [
  Segment { id: 0, text: `Hi{1/}`, placeholders: [:single] },
  Segment { id: 1, text: "Bye", placeholders: [] },
]

fn first(text: Str) -> Rewrite { Rewrite { id: 0, source: `Hi{1/}`, text } }

fn second(text: Str) -> Rewrite { Rewrite { id: 1, source: "Bye", text } }

test "each segment gets its own outcome, whatever order the rewrites are in" {
  expect outcomes(sent, [second("Ciao"), first("Ciao")])
    == [:kept(:rejected(:lost(:single(1)))), :changed([:words("Ciao")])]
  expect outcomes(sent, [second("Bye")]) == [:kept(:not_returned), :unchanged]
}

test "rewrites of one segment have to agree" {
  expect outcomes(sent, [second("Ciao"), second("Ciao")])[1] == :changed([:words("Ciao")])
  expect outcomes(sent, [second("Ciao"), second("Bye"), second("Ciao")])[1] == :kept(:conflicting)
}

test "a rewrite of some other text or id has no effect" {
  stray = Rewrite { id: each(Int.min_value(), -1, 0, 2), source: "Bye", text: "Salut" }
  stale = Rewrite { id: 1, source: "Goodbye", text: "Adieu" }
  expect outcomes(sent, [stray, stale, second("Ciao")])
    == [:kept(:not_returned), :changed([:words("Ciao")])]
}

fn message(reason: Reason) -> Text { "{reason}" }

test message {
  :not_returned              => "no rewrite of it was returned"
  :conflicting               => "different rewrites of it were returned"
  :rejected(:lost(:open(1))) => `{1} is missing`
}
