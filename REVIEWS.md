# Reviews

## 2027-01-08, at 289c863

**No bug found.**

### What I tried
All of it went through callers that aren't committed.

- README.md's three examples, in a new project that added the package, and the demo.
- 200,000 random documents with a known answer, each rewrite given twice and in shuffled order. Every
  rebuilt tree was right, and every anchor named a single placeholder whose hint fit it.
- Words that look like placeholders, damaged marks, numbers past 64 bits, control characters and emoji
  in hints, blocks inside links, and notes inside notes.
- JSON with null, repeated, unknown and mistyped fields, and the largest and smallest ids.
- Carrying with ties, re-wrapped lines, changed captions and an empty version on either side.
- A million segments, 400,000 placeholders in one sentence, 50,000 paragraphs under 1 to 10,000
  levels of each kind of markup, and 20 MB of braces or spaces. Time grew in step with size, and no
  call took over 1.2 s. Two million conflicting rewrites of one segment were reported as such.

### Known gaps, for the owner to decide
README.md or NOTES.md allows each of these, so none is counted as a bug. I saw each one happen, and
those most likely to hurt come first. Trees are written `tag[children]`, where `a` is inline, `br` and
`note` are embedded, `code` is protected inline, and the rest are blocks.

1. **A link can lose all its visible words.** `p[Read |a[the terms|title[Tip]].]` accepts
   `Lisez les conditions{1}{2/}{/1}.`, which leaves a link with only its title, and nothing to click.
   A `br` fills a link in the same way. Should attributes and line breaks have a role of their own?
2. **A link's attribute can leave it.** The same document accepts `Lisez {1}les conditions{/1}{2/}.`,
   and the title becomes the paragraph's. The hint for `{2/}` is just "Tip", so the translator can't
   tell that it has to stay inside.
3. **Rebuilding an edited document can misplace a translation.** `p[Yes]p[Yes]` has the rewrites "Oui"
   and "Si". Given to `rebuild` for `p[New]p[Yes]p[Yes]`, "Si" lands on the first "Yes", and isn't
   reported, though "Oui" is unmatched. `carry_over` is safe, but nothing makes a caller use it.
4. **A carried translation can be stale, and not listed to proofread.** From
   `h[Door]p[State]p[Open]p[End]` to `h[Shop]p[State]p[Open]p[End]`, "Open" keeps the feminine
   "Ouverte". Nor is a passage listed when its protected content changed, as from `code[1]` to
   `code[5]`, or when it gained or lost a line break.
5. **A passage can lose all its words.** `p[Do not run |code[rm].]` accepts `{1/}`, which leaves just
   the command. A rewrite that's only a direction mark (U+200E) or a NUL is accepted too, and so is a
   link that holds only a soft hyphen.
6. **A link can end up inside another.** `p[Read |a[this] or |a[that].]` accepts
   `{1}ceci ou {2}cela{/2}{/1}`, which HTML doesn't allow.
7. **A hint doesn't show where protected text was left out.** `note[Set |code[debug] to |code[false].]`
   has the hint "Set to .". This belongs with the open question in NOTES.md. Leaving the text out is
   what SPEC.md asks, though the ticket says "at any depth".
8. **A very deep tree panics.** 50,000 levels worked, and 200,000 levels of blocks or notes didn't. A
   rewrite that nests 500,000 pairs is accepted, and then extracting from the rebuilt tree panics. No
   real document is likely to come near that.
