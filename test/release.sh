#!/bin/sh
# Releases a program that has added the package. A release proves some of the package's claims again
# for the program's own `role_of`, so this can fail even if they're all proved here.
set -eu

. test/support/new_program.sh

# This is README.md's first example, but it looks each tag's role up in a table.
mkdir -p tmp
awk -v folder=tmp -f "$package/test/support/examples.awk" "$package/README.md"
grep -v '^fn role_of' tmp/example1.stet > src/main.stet
cat >> src/main.stet <<'END'

const roles: Map<Text, Role> = Map.of_pairs([("doc", :block), ("p", :block), ("b", :inline)])

fn role_of(tag: Text) -> Role { roles[tag] }
END

stet release
out/main > printed
diff tmp/example1.expected printed
