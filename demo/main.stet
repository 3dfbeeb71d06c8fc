// Translates a small HTML document into French. One of the translations is faulty.

import codec
import passages { Element, Node, Rewrite, Role }

data Tag { name: Text, link: Text? = none }

fn role_of(tag: Tag) -> Role {
  match tag.name {
    "a" => :inline
    "em" => :optional_inline
    "aside" => :embedded
    "code" => :protected_inline
    "pre" => :protected_block
    else => :block
  }
}

fn element(name: Str, children: [Node<Tag>], link: Str? = none) -> Node<Tag> {
  passages.element(Tag { name, link }, children)
}

fn guide() -> Element<Tag> {
  footnote = element("aside", [:text("It's labeled "), element("code", [:text("PWR")]), :text(".")])
  Element {
    tag: Tag { name: "article" },
    children: [
      element("p", [
        :text("Press the "),
        element("em", [:text("red")]),
        :text(" "),
        element("a", [:text("button")], link: "/button"),
        footnote,
        :text("."),
      ]),
      element("p", [:text("Then run "), element("code", [:text("acme start")]), :text(".")]),
      element("pre", [:text("Started.")]),
    ],
  }
}

// This stands in for a translator. The last answer has lost its placeholder.
table translation(english: Text) -> Str? {
  `Press the {1}red{/1} {2}button{/2}{3/}.` => `Appuyez sur le {2}bouton{/2} {1}rouge{/1}{3/}.`
  `It's labeled {1/}.`                      => `Il porte la mention {1/}.`
  `Then run {1/}.`                          => "Puis lancez-le."
  else                                      => none
}

// Text in a tree is plain, so it's escaped on the way out, whoever wrote it.
fn escaped(text: Str) -> Text { codec.escape_markup(text, ascii_set(`&<>"`)) }

fn html(node: Node<Tag>) -> Text {
  match node {
    :text(text) => escaped(text)
    :element(Element { tag, children }) => {
      attributes = if tag.link is some(link) { " href=\"{escaped(link)}\"" } else { "" }
      "<{tag.name}{attributes}>{children.map(html).join("")}</{tag.name}>"
    }
  }
}

fn main() {
  extraction = passages.extract(guide(), role_of)

  var rewrites = List<Rewrite>()
  for segment in extraction.segments {
    Console.print("{segment.id}: {segment.text}")
    if translation(segment.text) is some(french) { rewrites.push(segment.rewritten(french)) }
  }

  rebuilt = extraction.rebuild(rewrites)
  Console.print("")
  for block in rebuilt.document.children { Console.print(html(block)) }

  Console.print("")
  for kept in rebuilt.kept { Console.print("{kept}") }
  for rewrite in rebuilt.unmatched { Console.print("no segment reads: {rewrite.source}") }
}
