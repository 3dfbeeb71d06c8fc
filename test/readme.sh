#!/bin/sh
# Runs each example in README.md, and compares its output with the text block after it, if any.
set -eu

mkdir -p tmp
folder=$(mktemp -d tmp/readme_XXXXXX)
trap 'rm -rf "$folder"' EXIT

# Inside the package's own folder, it's imported without a scope.
awk -v folder="$folder" '
  /^```stet$/ { count += 1; file = folder "/example" count ".stet"; next }
  /^```text$/ { file = folder "/example" count ".expected"; next }
  /^```/ { file = ""; next }
  file != "" { sub(/^import scope\//, "import "); print > file }
' README.md

for example in "$folder"/*.stet; do
  name=${example%.stet}
  stet run "$example" > "$name.printed"
  if [ -f "$name.expected" ]; then diff "$name.expected" "$name.printed"; fi
done
