# Notes

## Open questions
- Does `rebuild` have to notice that the document was edited after its segments went out? SPEC.md
  doesn't say. A rewrite is matched by its id and source text alone. So if the second of two "Yes"
  paragraphs is rewritten as "No", and a paragraph is added above both, the first becomes "No",
  unreported. A fingerprint of all the segments in each rewrite would stop that, but it would change
  the JSON, void every rewrite on any change of wording, and still miss two such paragraphs that were
  swapped. For now, the caller has to keep the version that was sent out.
- May a rewrite empty a pair, or move a placeholder out of the pair that it was in? SPEC.md doesn't
  list either as a fault, so both are applied, unreported. A link can come back with nothing to click,
  a linked image can lose its link, and a link's title can move to another link. Refusing them would
  also refuse some fair translations, such as one that moves a footnote out of a bold phrase.
- Should a blank rewrite be refused? SPEC.md rejects a segment only for its placeholders, and a copy
  editor may mean to delete a passage, so a blank one is applied if it loses no required
  placeholder. A caller whose file format uses "" for "not translated yet" has to leave those out.
- SPEC.md speaks of a "required" placeholder without saying which ones are. Here all of them are,
  except the pairs of kinds that the caller classifies as optional, such as emphasis.

## Rules that must always hold
1. If I return every segment unchanged, I get an equal tree back.
2. Nothing that I marked as protected shows up in a segment.
3. Nothing that I marked as protected is changed, lost or doubled, whatever comes back.
4. A rewrite that loses a required placeholder, invents one or crosses two pairs never reaches my
   document. One that only moves them around is accepted.
5. A bad rewrite costs me that one segment. All the others still apply, even its own footnotes.
6. I'm told of every segment that was left in its original wording, and why.
7. Words stay words: text that looks like a placeholder never turns into markup.

## Other rules
- A stretch with no words of its own, only whitespace and markup, isn't a segment.
- A segment's whitespace is the document's, with nothing trimmed or collapsed.
- Ids count from 0, and each segment's placeholders count from 1. `{01}` is read as `{1}`.
- The root holds passages whatever its role is, unless it's protected.
- A block inside inline markup doesn't end the passage. It's a single placeholder there.
- An inline element with no children is a required single placeholder, even if its role is optional.
- Everything inside a protected element is protected, whatever its own role is.
- A pair may come back with no words in it, and gives an empty element.
- Several rewrites of one segment count as one if their texts are equal. Otherwise none is applied.
- In a changed passage, neighboring text nodes are joined and empty ones are dropped.
- A rewrite with several faults is reported for one of them.
