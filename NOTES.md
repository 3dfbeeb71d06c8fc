# Notes

## Open questions
None.

## Rules that must always hold
1. If I return every segment unchanged, I get an equal tree back. A segment's own text is always
   accepted.
2. Nothing that I marked as protected shows up in a segment, not even in a hint, and none of it is
   changed, lost or doubled, whatever comes back.
3. A rewrite never reaches my document if it loses a required placeholder, invents one, crosses two
   pairs, or drops any pair while it gains braces among its words.
4. No rewrite leaves a passage with nothing in it, or empties a required pair, such as a link, that
   had something in it. Leaving only invisible characters, as README.md lists them, is leaving
   nothing. Short of that, a rewrite that only moves its placeholders around is accepted.
5. A bad rewrite costs me that one segment. All the others still apply, even its own footnotes.
6. I'm told of every segment that was left in its original wording, and why.
7. Words stay words: text that looks like a placeholder never turns into markup.
8. When I carry translations over to an edited version, each only reaches a passage that reads the
   same as the one it was made for, and rebuilding the edited version accepts every one of them.
9. Each edited segment gets exactly one carried rewrite, or is listed once as to translate, with a
   true reason.
10. If nothing was edited, the carried rewrites rebuild the same tree as the ones that I gave.
11. Every extracted segment has exactly one hint for each placeholder, and none is longer than 40
    characters and a "…".
12. Hints never affect which rewrites are accepted, what's rebuilt or what's carried over.

## Other rules
- A stretch with no words of its own, only whitespace and markup, isn't a segment. Whitespace is
  what `Str.is_blank` says it is. Soft hyphens and direction marks aren't whitespace, so they're
  words when passages are found, though they're invisible when rewrites are judged.
- A segment's whitespace is the document's, with nothing trimmed or collapsed.
- Ids count from 0, and each segment's placeholders count from 1.
- `{01}` is read as `{1}`. But translations are compared as they're written, so in carrying, one
  with `{01}` doesn't read the same as one with `{1}`.
- The root holds passages whatever its role is, unless it's protected.
- A block inside inline markup doesn't end the passage. It's a single placeholder there.
- An inline element with no children is a required single placeholder, even if its role is optional.
- Several rewrites of one segment count as one if their texts are equal, and in carrying, either all
  of those copies are left over or none is. Otherwise they're conflicting, even if one of them is
  blank, and none is applied.
- A rewrite with several faults is reported for just one of them.
- If a caller builds a `Segment` by hand, `problem_with` only excuses its own text if its marks fit
  its placeholders and it has words. If that text has a stray brace, it counts as having no pair to
  empty and no braces among its words, and every other rule is still checked.
- A translation was returned unchanged only if it's exactly its segment's text. One that just
  re-wraps the text is carried as written.
- A segment's neighbors are those in the list of segments, so a footnote can be one.
- A segment's JSON always has `hints`, even if it's empty. Loading doesn't check their number or
  their length.
