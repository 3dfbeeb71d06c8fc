# passages

A Stet package that extracts whole passages from a document tree, with numbered placeholders for
inline markup, and rebuilds the tree from rewritten passages whose placeholders may have moved.

Add it with `stet add DIR scope/passages`, where DIR is this folder.

```stet
import scope/passages { Element, Role, element }

fn role_of(tag: Text) -> Role { if tag == "b" { :inline } else { :block } }

fn main() {
  bold = element<Text>("b", [:text("red")])
  document = Element<Text> { tag: "p", children: [:text("The "), bold, :text(" car")] }

  extraction = passages.extract(document, role_of)
  segment = extraction.segments[0]
  Console.print(segment.text)  // The {1}red{/1} car

  rebuilt = extraction.rebuild([segment.rewritten(`La voiture {1}rouge{/1}`)])
  if rebuilt.document.children[0] is :text(text) { Console.print(text) }  // La voiture

  // Say which segments were left in their original wording, and why. Here there are none.
  for kept in rebuilt.kept { Console.print("{kept}") }
}
```

demo/main.stet is a longer example, with a footnote, protected code and a faulty translation.

## Trees and roles

A `Node` is text or an `Element`, which has a tag and children. The tag is any type of yours, such
as a name with attributes, and is never shown or changed. To have an attribute such as `alt`
translated, make it a child of its element. Your function gives each tag a `Role`:

| Role | For example | In a passage, it's | Its content |
|-|-|-|-|
| `block` | a paragraph | the end of the passage | makes its own segments |
| `inline` | a link | a pair, `{1}…{/1}` | is part of the passage |
| `optional_inline` | emphasis | a pair that a rewrite may leave out | is part of the passage |
| `embedded` | a footnote, an image | a single placeholder, `{1/}` | makes its own segments |
| `protected_inline` | a command's name | a single placeholder | is never shown or changed |
| `protected_block` | a code listing | the end of the passage | is never shown or changed |

## Segments and rewrites

`extract` gives the segments in document order. Each has an `id`, a `text`, the kinds of its
`placeholders`, and for a caption or a footnote, an `anchor` that says which sentence it's in. A
brace that's part of the words is doubled, as `{{` or `}}`.

A `Rewrite` has the segment's `id`, its `source` text and the new `text`, and `segment.rewritten`
makes one. Both types can be sent as JSON. The same document always gives the same segments, so
when rewrites come back days later, just extract again.

A rewrite may reorder and nest its placeholders freely. It's rejected if it loses a required one,
invents or repeats one, crosses two pairs, closes a pair before opening it, or has a stray brace.
`segment.problem_with(text)` checks a text ahead of time. `rebuild` never fails, and returns:

- `document`, with every acceptable rewrite applied.
- `kept`, the segments left in their original wording, each with a reason: it was `rejected`, it was
  `not_returned`, or its rewrites were `conflicting`.
- `unmatched`, the rewrites whose id and source fit no segment, as when the document has been edited.

## What's proved, and what's tested

Proved, for calls that return:

- Returning every segment unchanged rebuilds an equal tree, with nothing kept or unmatched.
- Once a new text has been split into words and placeholders, it's accepted exactly when it breaks
  none of the rules above for the placeholders that its segment lists.
- Whether a segment is accepted depends only on its own rewrites, and it's listed in `kept` exactly
  when it isn't.

The package is generic, and the proofs are checked for a sample tag that can have any role
(proved.stet). The rest is only tested, by examples and on random documents against a plain model:

- The segments' texts and placeholders, and splitting a text into words and placeholders.
- That an accepted rewrite is put in the right place, with the right markup, and which reason is
  reported for a rejected one.
- That the segments don't depend on protected content, and that it's in the rebuilt tree unchanged.
  That each single placeholder is put back exactly once is also checked on every call.

Extracting and rebuilding 500,000 short paragraphs takes about two seconds. Both recurse over the
document, so one that's too deep for the stack panics. That took over 100,000 levels in a native
build. A rewrite's own nesting uses no stack.
