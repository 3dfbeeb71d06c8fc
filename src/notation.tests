test "marks and words are read in order" {
  expect read(`Press {1}Ü{/1}{20/}.`) == [
    :words("Press "),
    :mark(:open(1)),
    :words("Ü"),
    :mark(:close(1)),
    :mark(:single(20)),
    :words("."),
  ]
  expect read("") == []
}

test "words that look like a mark stay words" {
  expect write([:words(`{1} <b> &`)]) == `{{1}} <b> &`
  expect read(`{{1}} <b> &`) == [:words(`{1} <b> &`)]
  expect read(`{{{1/}}}`) == [:words(`{`), :mark(:single(1)), :words(`}`)]
}

test "a damaged mark is refused where it starts" {
  damaged = each(`{`, `}`, `{}`, `{1`, `{ 1}`, `{1 /}`, `{/1/}`, `{-1}`, `{+1}`, `{a}`, `{１}`)
  expect read("é " + damaged) fails StrayBrace { offset: 3 }
}

test "a number too large for any placeholder is refused" {
  expect read(`{99999999999999999999/}`) fails StrayBrace { offset: 0 }
}

// Fragments that could join up into a mark if a brace weren't escaped.
type Fragment = left | right | slash | one | other(Text) | open(u8) | close(u8) | single(u8)

fn Fragment.piece(self) -> Piece {
  match self {
    :left => :words(`{`)
    :right => :words(`}`)
    :slash => :words("/")
    :one => :words("1")
    :other(words) => :words(words)
    :open(number) => :mark(:open(number))
    :close(number) => :mark(:close(number))
    :single(number) => :mark(:single(number))
  }
}

test "what's written reads back, with neighboring words joined" (fragments: List<Fragment>) {
  pieces = fragments.map(fragment => fragment.piece())
  var joined = List<Piece>(), pending = ""
  for piece in pieces {
    match piece {
      :words(words) => pending.add(words)
      :mark(_) => {
        if pending != "" { joined.push(:words(pending)) }
        pending = ""
        joined.push(piece)
      }
    }
  }

  if pending != "" { joined.push(:words(pending)) }
  expect read(write(pieces)) == joined
}
