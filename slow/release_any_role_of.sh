#!/bin/sh
# Releases a program that classifies tags in many ways. Each has a different kind of guard or panic,
# which the program's own tags never set off. Run this from the package's folder.
set -eu

. test/support/new_program.sh

cat > src/main.stet <<'END'
import scope/passages { Element, Role, element }

const roles: Map<Text, Role> = Map.of_pairs([("p", :block), ("b", :inline)])

fn by_key(tag: Text) -> Role { roles[tag] }

fn by_byte(tag: Text) -> Role { if tag[0] == 'b' { :inline } else { :block } }

fn by_slice(tag: Text) -> Role { if tag[..1] == "b" { :inline } else { :block } }

fn by_panic(tag: Text) -> Role { roles.get(tag) else panic("unknown tag") }

fn by_contract(tag: Text) -> Role {
  require tag.size > 0

  by_byte(tag)
}

fn by_loop(tag: Text) -> Role {
  var at = 0
  while tag[at] == ' ' { at += 1 }
  roles[tag[at..]]
}

fn by_recursion(tag: Text) -> Role {
  if tag[0] == ' ' { by_recursion(tag[1..]) } else { roles[tag] }
}

fn by_position(tag: Int) -> Role { Role.all[tag] }

fn by_arithmetic(tag: Int) -> Role { if u8(6 / (tag + 1)) == 3 { :inline } else { :block } }

fn translate<Tag: Owned + Copy>(paragraph: Tag, bold: Tag, role_of: pure fn(Tag) -> Role) {
  red = element<Tag>(bold, [:text("red")])
  document = Element<Tag> { tag: paragraph, children: [:text("The "), red, :text(" car")] }
  extraction = passages.extract(document, role_of)
  rewrite = extraction.segments[0].rewritten(`La voiture {1}rouge{/1}`)
  rebuilt = extraction.rebuild(extraction.carry_over([rewrite], extraction).carried)
  if passages.extract(rebuilt.document, role_of).segments[0].text != rewrite.text {
    panic("the rewrite wasn't applied")
  }
}

// A program's own proof may rely on the package's claims too.
fn untranslated(document: Element<Text>) -> Element<Text> {
  claim result == document

  passages.extract(document, by_key).rebuild([]).document
}

fn main() {
  translate<Text>("p", "b", by_key)
  translate<Text>("p", "b", by_byte)
  translate<Text>("p", "b", by_slice)
  translate<Text>("p", "b", by_panic)
  translate<Text>("p", "b", tag => by_contract(tag))
  translate<Text>("p", "b", by_loop)
  translate<Text>("p", "b", by_recursion)
  translate<Int>(0, 1, by_position)
  translate<Int>(0, 1, by_arithmetic)

  var learned = copy roles
  learned["i"] = :inline
  translate<Text>("p", "i", tag => learned[tag])

  _ = untranslated(Element<Text> { tag: "p", children: [:text("Hi")] })
}
END

stet release
out/main
