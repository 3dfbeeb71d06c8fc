#!/bin/sh
# A JavaScript build has far less stack than a native one. This tries the depth that README.md says
# is tested there.
set -eu

mkdir -p tmp
folder=$(mktemp -d tmp/script_XXXXXX)
trap 'rm -rf "$folder"' EXIT

cat > "$folder/deep.stet" <<'END'
import passages { Element, Node, Role, element }

fn role_of(role: Role) -> Role { role }

fn main() {
  for role in [Role.block, :embedded, :inline] {
    var nodes = List<Node<Role>>()
    for _ in 0..1_000 {
      nodes.push(:text("word"))
      outer = element(role, replace(edit nodes, []))
      nodes.push(outer)
    }

    extraction = passages.extract(Element<Role> { tag: :block, children: nodes }, role_of)
    for ending in ["", "!"] {
      rewrites = extraction.segments.map(segment => segment.rewritten(segment.text + ending))
      texts = passages.extract(extraction.rebuild(rewrites).document, role_of).segments
        .map(segment => segment.text)
      if texts != rewrites.map(rewrite => rewrite.text) { panic("a rewrite wasn't applied") }
    }
  }
}
END

stet run --js "$folder/deep.stet"
