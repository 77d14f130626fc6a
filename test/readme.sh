#!/bin/sh
# Runs each program in README.md, in a project that has added the package. Where a block of text
# follows a program, that has to be just what it prints.
set -eu

package=$PWD
scratch=$(mktemp -d)
trap 'rm -rf "$scratch"' EXIT

cd "$scratch"
awk '
  /^```stet$/ { file = "example" ++count ".txt"; next }
  /^```text$/ { file = "example" count ".out"; next }
  /^```$/     { file = "" }
  file        { print > file }
' "$package/README.md"

stet new user tool empty
cd user
stet add "$package" you/lookahead
for example in ../example*.txt; do
  cp "$example" src/main.stet
  stet build src/main.stet -o user
  ./user >"${example%.txt}.got"
done

for expected in ../example*.out; do
  diff "$expected" "${expected%.out}.got"
done
