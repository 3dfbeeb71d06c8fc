#!/bin/sh
# Follows README.md as a new user would. It runs the commands that make a program, and then each
# example in that program, which has to print the text block after it.
set -eu

folder=$(mktemp -d)
trap 'rm -rf "$folder"' EXIT
awk -v folder="$folder" -f test/support/examples.awk README.md
ln -s "$PWD" "$folder/passages"
cd "$folder"
. ./setup.sh

for example in "$folder"/example*.stet; do
  cp "$example" src/main.stet
  stet run > printed
  diff "${example%.stet}.expected" printed
done
