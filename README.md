# passages

This Stet package lets a translator or an editor work on a document's sentences without touching its
markup. You give it a document tree, and it gives you each passage as a *segment* of plain text, in
which numbered placeholders stand for links, emphasis and footnotes. The new wording, a *rewrite*,
may move those placeholders as its grammar needs. The package checks each rewrite, puts the markup
back, and tells you which passages it had to leave as they were. When the document is edited later,
it can carry the translations over to the new version.

## Try it

Start in the folder that holds this one, which is called `passages` here. Make a program, and add
the package to it:

```sh
stet new hello tool empty
cd hello
stet add ../passages scope/passages
```

Replace src/main.stet with this program, which translates one sentence:

```stet
import codec
import scope/passages { Element, Node, Role, element }

// This tells the package which tags run through a sentence, and which end one.
fn role_of(tag: Text) -> Role { if tag == "b" { :inline } else { :block } }

fn html(node: Node<Text>) -> Text {
  match node {
    :text(text) => codec.escape_markup(text, ascii_set("&<>"))
    :element(Element { tag, children }) => "<{tag}>{children.map(html).join("")}</{tag}>"
  }
}

fn main() {
  bold = element<Text>("b", [:text("red")])
  document = Element<Text> { tag: "p", children: [:text("The "), bold, :text(" car is mine.")] }
  Console.print(html(:element(document)))

  // The segment's text is what you'd send to a translator.
  extraction = passages.extract(document, role_of)
  segment = extraction.segments[0]
  Console.print(segment.text)

  // In French the adjective follows the noun, and its placeholder goes with it.
  rebuilt = extraction.rebuild([segment.rewritten(`La voiture {1}rouge{/1} est à moi.`)])
  Console.print(html(:element(rebuilt.document)))

  // Say which segments were left in their original wording, and why. Here there are none.
  for kept in rebuilt.kept { Console.print("{kept}") }
}
```

Then run `stet run`. It prints the document, its segment and the rebuilt document:

```text
<p>The <b>red</b> car is mine.</p>
The {1}red{/1} car is mine.
<p>La voiture <b>rouge</b> est à moi.</p>
```

The other examples on this page run in the same way. For a longer one, with a footnote, protected
code and a faulty translation, run `stet run demo/main.stet` in the package's own folder.

## What you can rely on

These things are proved, for every document and whatever rewrites come back:

- If you return every segment unchanged, you get an equal tree.
- Content that you mark as protected is never in a segment's text or hints, and is never altered.
- A rewrite that loses a required placeholder, invents one or crosses two pairs is rejected and
  reported, and the other segments' rewrites still apply.
- A translation is only carried over to a passage that reads the same as the one it was made for.

Other things are only tested, such as the JSON forms, the messages, the speed, and the anchor that
says which sentence a footnote is in. The section "What's proved, and what's tested" has both lists
in full, and says where the proofs stop.

## Trees and roles

A `Node` is text or an `Element`, which has a tag and children. The tag is any type of yours, such
as a name with attributes, and is never shown or changed. Your function gives each tag a `Role`:

| Role | For example | In a passage, it's | Its content |
|-|-|-|-|
| `block` | a paragraph | the end of the passage | makes its own segments |
| `inline` | a link | a pair, `{1}…{/1}` | is part of the passage |
| `optional_inline` | emphasis | a pair that a rewrite may leave out or empty | is part of the passage |
| `embedded` | a footnote, an image | a single placeholder, `{1/}` | makes its own segments |
| `protected_inline` | a command's name | a single placeholder | is never shown or changed |
| `protected_block` | a code listing | the end of the passage | is never shown or changed |

To have an attribute such as `alt` translated, make it a `block` child of its element. In a `block`
or `embedded` element, it stays there. In an inline one, such as a link with a `title`, it's a
placeholder like any other, which a rewrite may move out of that element or into another.

## Segments and rewrites

`extract` gives the segments in document order. Each has an `id`, a `text`, the kinds of its
`placeholders`, their `hints`, and for a caption or a footnote, an `anchor` that says which sentence
it's in. A brace that's part of the words is doubled, as `{{` or `}}`.

A `Rewrite` has the segment's `id`, its `source` text and the new `text`, and `segment.rewritten`
makes one. Both types can be sent as JSON. The same document always gives the same segments, so
when rewrites come back days later, extract again from the version that you sent out. Don't count on
an edit being noticed. If one shifts the ids, a rewrite can land on another passage that has the
same text, such as another cell that says "Yes", and that isn't reported. So after an
edit, use `carry_over`, which is described below.

A bad rewrite doesn't make `rebuild` fail. It returns:

- `document`, with every acceptable rewrite applied.
- `kept`, the segments left in their original wording, each with a reason: it was `rejected`, it was
  `not_returned`, or its rewrites were `conflicting`.
- `unmatched`, the rewrites whose id and source fit no segment. If there are any, suspect that the
  document has been edited.

### When a rewrite is rejected

A rewrite may reorder its placeholders freely, and move them into or out of a pair. Every
placeholder is *required*, except the pair of an `optional_inline` element. A rewrite is rejected if
it loses a required placeholder, invents or repeats one, crosses two pairs, closes a pair before
opening it, or has a stray brace. The package doesn't know which of your elements may hold which, so
it accepts a rewrite that puts one link inside another, though HTML doesn't allow that.

Marks that come back damaged, as in `Soyez {{1}}vite{{/1}}`, would be printed as words. So the
braces among a text's words are counted: each `{{`, `}}`, `｛` (U+FF5B) and `｝` (U+FF5D) counts as
one. A rewrite that has more of them than the text that was sent out may not leave out any pair,
even an optional one. If it does, it's rejected as having `lost` a pair that it left out. Other
look-alikes, such as `[1]`, aren't noticed.

A rewrite is also rejected if it leaves the passage or a required pair with nothing in it. A stretch
of text *holds something* if, at any depth, it has a single placeholder or a character that isn't
invisible. A pair's own two marks count for nothing. These characters are *invisible*:

- whitespace, including no-break and zero-width spaces
- control characters: U+0000 to U+001F, and U+007F to U+009F
- the soft hyphen, U+00AD
- direction marks: U+061C, U+200E, U+200F, U+202A to U+202E, and U+2066 to U+2069

Any other character counts, even one that shows nothing. An accepted rewrite keeps its invisible
characters as written. There are two ways to hold too little:

- `blank`: the whole text holds nothing. One that's empty or has only invisible characters is
  reported as this even if it loses placeholders, so you can tell "not translated yet" from a
  mistake. To delete a passage, delete it in the document. A rewrite can't do that.
- `emptied(n)`: required pair n held something when it was sent out, and now holds nothing, as in
  `Lisez{1}{/1}` for `Read {1}this{/1}`. An optional pair may come back empty.

The package can't tell a line break from an image, so either one fills a pair. So does any other
single placeholder, such as a footnote or a link's `title`.

`segment.problem_with(text)` checks a text ahead of time. An extracted segment's own text always
passes, and is always accepted, even if the passage is only a direction mark.

## Hints

A translator who sees `Press {1/}` can't tell a button's picture from a footnote. So a segment's
`hints` has a short text for each placeholder, in the order of their numbers:

```stet
import json
import scope/passages { Element, Role, element }

fn role_of(tag: Text) -> Role {
  match tag {
    "a" => :inline
    "img" => :embedded
    else => :block
  }
}

fn main() {
  icon = element<Text>("img", [:text("the Save icon")])
  link = element<Text>("a", [:text("your work")])
  document = Element<Text> { tag: "p", children: [:text("Press "), icon, :text(" to keep "), link] }

  for segment in passages.extract(document, role_of).segments {
    Console.print("{segment.text} {json.encode(segment.hints)}")
  }
}
```

It prints:

```text
Press {1/} to keep {2}your work{/2} ["the Save icon",""]
the Save icon []
```

A pair's hint is empty, since its words are in the segment. A single placeholder's is the text
inside its element, at any depth:

- The start and the end of an element within it each count as a space, unless that's an `inline` or
  `optional_inline` element with children.
- Protected text is left out. A protected element's own hint is empty, and inside another element it
  only counts as a space. Nothing shows where it was, so a hint can read "Set to .".
- Each run of spaces, tabs, carriage returns and line feeds becomes one space, and is dropped at
  either end.
- If that's longer than 40 code points, the hint is the first 40 and "…".

A hint is plain text, so its braces aren't doubled. It's only there to be read: captions and
footnotes are translated as segments of their own, and hints never affect which rewrites are
accepted, what's rebuilt or what's carried over. In JSON, they're a list of strings named `hints`. A
segment that was saved without that list loads with no hints, so don't count on one being there.

## Carrying translations over an edit

`earlier.carry_over(rewrites, edited)` takes the extraction that some rewrites were made for, and
that of an edited version. It never fails. Here's a whole round:

```stet
import scope/passages { Element, Extraction, Role, element }

fn role_of(_tag: Text) -> Role { :block }

fn extracted(paragraphs: [Text]) -> Extraction<Text> {
  children = paragraphs.map(text => element<Text>("p", [:text(text)]))
  passages.extract(Element<Text> { tag: "doc", children }, role_of)
}

fn main() {
  earlier = extracted(["Keep cool.", "Shake well.", "Serve."])
  french: List<Text> = ["Tenir au frais.", "Bien agiter.", "Servir."]
  rewrites = earlier.segments.map(segment => segment.rewritten(french[segment.id]))

  // The author adds a paragraph at the top, re-wraps a line and deletes the last paragraph.
  edited = extracted(["Welcome.", "Keep\ncool.", "Shake well."])
  carryover = earlier.carry_over(rewrites, edited)
  for id in carryover.to_proofread { Console.print("proofread segment {id}") }
  for rewrite in carryover.left_over { Console.print("left over: {rewrite.text}") }

  // Only what's missing goes to the translator. Save this list, to carry it to the next version.
  var all = carryover.carried
  for pending in carryover.to_translate {
    Console.print("{pending}")
    all.push(edited.segments[pending.id].rewritten("Bienvenue."))
  }

  rebuilt = edited.rebuild(all)
  for kept in rebuilt.kept { Console.print("{kept}") }
  for child in rebuilt.document.children {
    if child is :element(p) and p.children[0] is :text(text) { Console.print(text) }
  }
}
```

It prints:

```text
proofread segment 1
proofread segment 2
left over: Servir.
segment 0 needs translating: no earlier segment reads the same
Bienvenue.
Tenir au frais.
Bien agiter.
```

An earlier segment's *translation* is the rewrite that `rebuild` would accept for it, even one that
was returned unchanged. Two texts *read the same* if they're equal once each run of spaces, tabs,
carriage returns and line feeds becomes one space, and is dropped at either end. Other whitespace
has to match. Two segments read the same if their texts do and their placeholders' kinds are equal,
so changing a tag, a link's address or protected content costs no translation.

An edited segment's *candidates* are the earlier ones that read the same. A candidate scores a point
if the segments just before the two read the same or both are first, and another if those just after
do or both are last. Only those with the highest score *count*. But if the two versions read the
same from start to end, only the one at the same position counts. The result has four lists, and the
first three are in the edited version's order:

- `carried` has an ordinary rewrite for each segment whose candidates that count all have
  translations, if those read the same. It's the earliest one's, exactly as written, or the edited
  segment's own text if that one was returned unchanged. One translation may go to many segments.
- `to_translate` has each other segment's `id` and a `reason`. It's `new` if it has no candidate,
  `untranslated` if none that count has a translation, and otherwise `ambiguous`.
- `to_proofread` has the ids of the segments that were carried with a score below 2.
- `left_over` has the given rewrites, in the order given, except the translations of candidates that
  counted for a carried segment. It's the only list that their order affects.

Carrying has these limits:

- The same words between the same neighbors may have changed their meaning, as when a heading
  further up is reworded. Their translation is carried, and isn't listed to proofread.
- A change to protected content isn't listed to proofread either. If a protected "1" becomes "5",
  the translation is carried with its noun still in the singular.
- A change to line breaks alone isn't noticed, even in verse. The translation keeps its old ones.
- Spacing that's added where there was none is a change, even just inside a link, where an HTML
  formatter may put a line break. That passage is then `new`, and its translation is left over.

## What's proved, and what's tested

These are proved, for every document and whatever rewrites come back:

- Returning every segment unchanged rebuilds an equal tree, with nothing kept or unmatched.
- Protected content isn't exposed. Changing what's inside a protected element changes no segment's
  text, placeholders or hints. Nor does changing any tag to another with the same role.
- Protected content isn't altered. Each protected element is in the rebuilt tree, with its tag and
  all that's inside it, exactly as many times as it was in the document. It moves if its
  placeholder does.
- There's a segment for each passage, in document order, with that passage's words and placeholders.
  Its text reads back as those, so words that look like a placeholder stay words.
- Each placeholder has exactly one hint, which is the one described above, and has at most 41 code
  points.
- Hints make no difference to which rewrites are accepted or carried over.
- A changed text is accepted exactly when it breaks no rule under "Segments and rewrites", and no
  different text came back for the same segment. So it's never accepted when it's blank, empties a
  required pair, or gains braces and leaves out a pair. If it's empty or has only invisible
  characters, its fault is given as `blank`.
- If every text that comes back is empty or all invisible, the rebuilt tree is an equal one.
- One segment's rewrites never decide whether another's are accepted.
- `kept` lists exactly the segments with no accepted rewrite, once each, in order and with a true
  reason. `unmatched` has exactly the rewrites whose id and source fit no segment.
- Every accepted rewrite replaces its own passage, even in a footnote of a rejected sentence, and
  each placeholder becomes the markup that it was sent out for. Nothing else in the tree changes.
- `carry_over`'s four lists have exactly the items described above, in order. So a translation only
  reaches a passage that reads the same as the one it was made for, and each edited segment either
  gets one rewrite or is listed once to translate, with a true reason.
- Rebuilding the edited version accepts every carried rewrite. Nothing is unmatched, and it keeps
  just the segments that are listed to translate.
- If nothing was edited, the carried rewrites rebuild the same tree as the given ones.
- `extract`, `rebuild` and `carry_over` end, and don't panic unless the stack or memory runs out.

These are only tested:

- Anchors name the right sentence and placeholder, and don't depend on protected content.
- A changed passage has no empty or neighboring text nodes.
- An element that held something still does in the rebuilt tree, unless it's optional. What's proved
  is the same rule for a segment's text and its required pairs.
- `problem_with` finds no fault in an extracted segment's own text.
- Reordering the rewrites changes nothing but the order of `left_over`.
- Segments and rewrites can be sent as JSON, and a segment that was saved without hints still loads.
- Each problem and reason has the right message.

The tests also compare the segments, the reports and the rebuilt tree with a plain model, on random
documents whose rewrites are reordered, faulty, blank, missing, repeated, conflicting or stale. That
each single placeholder is put back exactly once is checked on every call, as well as proved.
Carrying is compared with a model that scores every pair of segments, on random edits, and
test/readme.sh runs this page's examples.

The proofs stop short in these places:

- A rewrite's own passage is whichever one has its id and source. Nothing proves that it was made
  for this version of the document, so after an edit, use `carry_over`.
- Damaged marks can still be printed, if the rewrite has no more braces than were sent out, or uses
  other look-alikes, or has the real marks as well.
- A text that isn't blank may still show a reader nothing. A character that isn't listed above,
  such as a variation selector, is enough to fill a passage or a link. So is any single placeholder,
  even if all the words are gone.
- The package is generic, and the proofs are checked for a sample tag that can have any role
  (proved.stet), and for the tags in demo/ and test/. They can't say that your `role_of` protects
  the right elements, or that it doesn't panic.
- The proofs compare the code with a separate statement of each rule. A mistake in one of those
  would be missed unless it broke another claim or a test. The last section says where they are.

Your release proves some of the package's claims again, for your own tags and `role_of`. That may be
a function that would panic on a tag that you never use, as `roles[tag]` does. test/release.sh
releases such a program, and slow/release_any_role_of.sh tries other kinds.

## Speed and depth

In a native build, extracting and rebuilding 500,000 short paragraphs takes about two seconds, and
carrying between two versions of 200,000 segments takes under a second, even if all read the same.
Carrying's time grows in step with the size of what's given and what's returned. That's only tested,
as with one very long passage that's carried to many short ones.

The package sets no limit on depth. But extracting and rebuilding recurse over the document, so one
that's too deep for the stack panics, and a script has far less stack than a native program:

| Build | Levels tested | Limit as measured |
|-|-|-|
| Native | 10,000 | About 60,000 with a tag of a name and attributes, and 40,000 with one of 500 bytes |
| A JavaScript script (`--js`), run by node | 1,000 | About 1,500 levels of blocks, and 1,450 of footnotes |

A script's limit depends on what runs it, so a browser's may be lower. Near either limit, whether
`rebuild` panics can depend on which passages were changed. A rewrite's own nesting uses no stack
here, but it can make the rebuilt tree deeper, by a level for each of its pairs. That tree may then
be too deep to extract from.

## Working on the package

A change has to pass `stet prove --thorough`, and then `stet test --thorough --scripts`. Run
`sh slow/release_any_role_of.sh` as well, since those leave it out.

passages.stet has the public names and their claims, and proved.stet has the laws that span several
calls. Both are written in the terms that these files define, so read these to audit the rules:

| File in src/ | Defines |
|-|-|
| views.stet | What may be shown of a document, and where its passages end |
| numbering.stet | The segments that it gives |
| hinting.stet | Their hints |
| spacing.stet | How spacing is squeezed, in hints and in texts that are compared |
| grammar.stet | What a segment's text means |
| holding.stet | Which characters are invisible, and when a text or a pair holds something |
| braces.stet | How the braces among a text's words are counted |
| acceptance.stet | The rules that a rewrite has to keep, and when a problem is true of it |
| rewrites.stet | Which rewrites are accepted, and when a reason is true |
| placing.stet | What the rebuilt tree should be |
| protection.stet | How protected elements are counted |
| likeness.stet | When segments read the same, and which candidates count |
| entitlement.stet | What a segment's translation is, and what the four lists should have |

The rest of src/ has the types and the running code. Every lemma is in src/proofs/, with the terms
that only proofs need. Two of the lemmas are worth auditing too. `reads_as_its_passage` says that a
segment's text reads back as its passage, and `numbers_agree` says that each placeholder is put back
as the markup that it was sent out for.

A module's own tests are beside it, and those in tests/ use the package as a caller would. There,
the files named `random_…` make inputs, those named `…_model` say what should come of them, and
those named `…_properties` check what has to hold whatever a model says. The scripts in test/ try
large inputs, a JavaScript build, a release and this page.
