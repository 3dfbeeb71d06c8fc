# Reviews

## 2027-01-08, at 289c863

**No bug found.**

### What I tried
All of it went through callers that aren't committed.

- README.md's three examples, in a new project that added the package, and the demo.
- 200,000 random documents with a known answer, each rewrite given twice and in shuffled order. Every
  rebuilt tree was right, and every anchor named a single placeholder whose hint fit it.
- Words that look like placeholders, damaged marks, numbers past 64 bits, control characters and emoji
  in hints, blocks inside links, and notes inside notes.
- JSON with null, repeated, unknown and mistyped fields, and the largest and smallest ids.
- Carrying with ties, re-wrapped lines, changed captions and an empty version on either side.
- A million segments, 400,000 placeholders in one sentence, 50,000 paragraphs under 1 to 10,000
  levels of each kind of markup, and 20 MB of braces or spaces. Time grew in step with size, and no
  call took over 1.2 s. Two million conflicting rewrites of one segment were reported as such.

### Known gaps, for the owner to decide
README.md or NOTES.md allows each of these, so none is counted as a bug. I saw each one happen, and
those most likely to hurt come first. Trees are written `tag[children]`, where `a` is inline, `br` and
`note` are embedded, `code` is protected inline, and the rest are blocks.

1. **A link can lose all its visible words.** `p[Read |a[the terms|title[Tip]].]` accepts
   `Lisez les conditions{1}{2/}{/1}.`, which leaves a link with only its title, and nothing to click.
   A `br` fills a link in the same way. Should attributes and line breaks have a role of their own?
2. **A link's attribute can leave it.** The same document accepts `Lisez {1}les conditions{/1}{2/}.`,
   and the title becomes the paragraph's. The hint for `{2/}` is just "Tip", so the translator can't
   tell that it has to stay inside.
3. **Rebuilding an edited document can misplace a translation.** `p[Yes]p[Yes]` has the rewrites "Oui"
   and "Si". Given to `rebuild` for `p[New]p[Yes]p[Yes]`, "Si" lands on the first "Yes", and isn't
   reported, though "Oui" is unmatched. `carry_over` is safe, but nothing makes a caller use it.
4. **A carried translation can be stale, and not listed to proofread.** From
   `h[Door]p[State]p[Open]p[End]` to `h[Shop]p[State]p[Open]p[End]`, "Open" keeps the feminine
   "Ouverte". Nor is a passage listed when its protected content changed, as from `code[1]` to
   `code[5]`, or when it gained or lost a line break.
5. **A passage can lose all its words.** `p[Do not run |code[rm].]` accepts `{1/}`, which leaves just
   the command. A rewrite that's only a direction mark (U+200E) or a NUL is accepted too, and so is a
   link that holds only a soft hyphen.
6. **A link can end up inside another.** `p[Read |a[this] or |a[that].]` accepts
   `{1}ceci ou {2}cela{/2}{/1}`, which HTML doesn't allow.
7. **A hint doesn't show where protected text was left out.** `note[Set |code[debug] to |code[false].]`
   has the hint "Set to .". This belongs with the open question in NOTES.md. Leaving the text out is
   what SPEC.md asks, though the ticket says "at any depth".
8. **A very deep tree panics.** 50,000 levels worked, and 200,000 levels of blocks or notes didn't. A
   rewrite that nests 500,000 pairs is accepted, and then extracting from the rebuilt tree panics. No
   real document is likely to come near that.

## 2027-01-08, second review, at a4e73c3

**One bug: some correct programs that import the package can't be released.** I found no wrong
segment, tree or carried translation.

### The bug: an ordinary `role_of` can make the caller's release fail
**Input.** In a new project, add the package and copy README.md's first example. Replace its
`role_of` with a lookup that has every tag in the document, and run `stet release`:

```stet
const roles: Map<Text, Role> = Map.of_pairs([("doc", :block), ("p", :block), ("b", :inline)])

fn role_of(tag: Text) -> Role { roles[tag] }
```

**The right answer** is a release. SPEC.md asks for a package that other programs import, with their
own classification. This program has no claims, `stet run` prints what README.md shows, and a program
that only calls this `role_of` releases. README.md says that the proofs don't cover whether `role_of`
panics, but not that one with an index in it may be refused.

**What happened.** It exits with 1 and builds nothing, even with an empty cache. `stet prove
--thorough` fails too, at a line that the caller doesn't own:

```text
deps/scope.passages/src/rebuilding.stet:33: not proved: its proof doesn't get past `role_of`, and Stet can't say why.
release: FAILED: the claim at deps/scope.passages/src/rebuilding.stet:33 isn't proved.
```

- `if tag[0] == 'b' { :inline } else { :block }` fails in the same way.
- With the lookup above, README.md's carrying example fails at passages.stet:39, and so does a
  program that only calls `extract`. A larger caller with `Role.all[tag.role]` failed at
  src/candidates.stet:113. Its message doesn't name `role_of`, so the caller has little to go on.
- `roles.get(tag) else panic("unknown tag")` releases, so there's a way around it.
- Stet says that this "may be a gap in Stet". I didn't work out whether the cure belongs here or there.

### What I tried
All of it went through callers that aren't committed, in projects that added the package.

- `stet prove` on about 40 small callers, with different tags and classifications, and `stet release`
  on some. `stet prove deps` passes.
- A separate model in Python, with segments and rewrites sent as JSON, against a native build and a
  JavaScript one. They agreed on every text, hint, anchor and rebuilt tree, and on carrying to the
  same version. That was for 51 real HTML pages (8,438 segments), 20,000 random documents, and every
  Unicode character as a paragraph of its own.
- Marks damaged as translation tools damage them, half a surrogate pair, re-wrapping inside a link,
  a deleted section with a twin, and long passages carried to many short ones.

### More known gaps, for the owner to decide
I saw each of these, and none breaks a stated rule. `em` is optional inline.

1. **Damaged marks of an optional pair are printed in the document.** `p[Be |em[quick]]` accepts
   `Soyez {{1}}vite{{/1}}`, and the reader sees "Soyez {1}vite{/1}", with nothing reported. So do
   full-width braces (`｛1｝`), which a Chinese or Japanese keyboard types. They count as words, and
   the pair as left out. Should a rewrite be refused if it gains words that look like a lost mark?
2. **Re-wrapping just inside a link costs the translation.** From `p[Read |a[this]]` to
   `p[Read |a[\nthis\n]]`, as an HTML formatter may write it, the segment is `new`.
3. **The JavaScript build's depth limit is much lower than README.md's native one.** Under node,
   1,000 levels worked, and 2,000 levels of blocks or notes panicked.
4. **Carrying can take quadratic time, on contrived input.** One passage of "a" and 4 MB of spaces,
   returned unchanged and carried to 80,000 paragraphs of "a", took 10 s. Half of each took 2.6 s.
