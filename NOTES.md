# Notes

## Open questions
None.

## Rules that must always hold
1. If I return every segment unchanged, I get an equal tree back.
2. Nothing that I marked as protected shows up in a segment, not even in a hint.
3. Nothing that I marked as protected is changed, lost or doubled, whatever comes back.
4. A rewrite that loses a required placeholder, invents one or crosses two pairs never reaches my
   document. One that only moves them around is accepted, unless it empties a required pair.
5. A bad rewrite costs me that one segment. All the others still apply, even its own footnotes.
6. I'm told of every segment that was left in its original wording, and why.
7. Words stay words: text that looks like a placeholder never turns into markup.
8. No rewrite leaves a passage with nothing in it, or empties a required pair, such as a link, that
   had something in it. Leaving only invisible characters, as README.md lists them, is leaving
   nothing. A segment's own text is always accepted.
9. When I carry translations over to an edited version, each only reaches a passage that reads the
   same as the one it was made for, and rebuilding the edited version accepts every one of them.
10. Each edited segment gets exactly one carried rewrite, or is listed once as to translate, with a
    true reason.
11. If nothing was edited, the carried rewrites rebuild the same tree as the ones that I gave.
12. Every extracted segment has exactly one hint for each placeholder, and none is longer than 41
    characters.
13. Hints never affect which rewrites are accepted, what's rebuilt or what's carried over.
14. A rewrite that drops a pair and gains braces among its words never reaches my document.

## Other rules
- A stretch with no words of its own, only whitespace and markup, isn't a segment.
- A segment's whitespace is the document's, with nothing trimmed or collapsed.
- Ids count from 0, and each segment's placeholders count from 1. `{01}` is read as `{1}`.
- The root holds passages whatever its role is, unless it's protected.
- A block inside inline markup doesn't end the passage. It's a single placeholder there.
- An inline element with no children is a required single placeholder, even if its role is optional.
- Everything inside a protected element is protected, whatever its own role is.
- Every placeholder is required, except the optional pairs.
- A placeholder may move out of its pair, or into another.
- Whitespace is what `Str.is_blank` says it is. That includes no-break and zero-width spaces, but
  not soft hyphens or direction marks. Those are words when passages are found, though they're
  invisible when rewrites are judged.
- A stretch of text holds something if, at any depth, it has a single placeholder or a character
  that isn't invisible. A doubled brace is such a character. A pair's own marks count for nothing.
- A rewrite is blank if its whole text holds nothing. It empties a required pair that held something
  in the text that was sent out, and holds nothing in the rewrite.
- An optional pair may come back empty, and gives an empty element. So may a required pair that held
  nothing when it was sent out.
- If a caller builds a `Segment` whose own text has a stray brace, `problem_with` finds no pair
  emptied in it and counts no braces among its words, but checks every other rule. `extract` never
  gives such a segment.
- `problem_with` only excuses a segment's own text if its marks fit its placeholders and it has
  words, as with any that `extract` gives. Otherwise it's checked like any other text.
- Several rewrites of one segment count as one if their texts are equal. Otherwise they're
  conflicting, even if one of them is blank, and none is applied.
- In a changed passage, neighboring text nodes are joined and empty ones are dropped.
- A changed text that's empty or all invisible is always reported as blank, even if it loses
  placeholders. Any other rewrite with several faults is reported for one of them.
- In carrying, a form feed or a vertical tab is "other whitespace", and has to match exactly.
- Translations are compared as they're written, so one with `{01}` doesn't read the same as one
  with `{1}`.
- A translation was returned unchanged only if it's exactly its segment's text. One that just
  re-wraps the text is carried as written.
- A segment's neighbors are those in the list of segments, so a footnote can be one.
- If a translation was given several times, either all of its copies are left over or none is.
- In a hint, other whitespace, such as a no-break space or a form feed, stays as it is.
- A hint is cut after exactly 40 code points, even just after a space or before a combining accent.
- A segment's JSON always has `hints`, even if it's empty. Loading doesn't check their number or
  their length.
