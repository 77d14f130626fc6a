#!/bin/sh
# Runs each program in README.md, in a project that has added the package. A block of text has to
# follow each, and be just what it prints. It also checks what README.md says of the two
# declarations about panics.
set -eu

package=$PWD
scratch=$(mktemp -d)
trap 'rm -rf "$scratch"' EXIT

cd "$scratch"
awk '
  /^```stet$/ { file = "example" ++count ".txt"; next }
  /^```text$/ { file = "example" count ".out"; next }
  /^```$/     { file = "" }
  file        { print > file }
' "$package/README.md"

stet new user tool empty
cd user
stet add "$package" you/lookahead
for example in ../example*.txt; do
  cp "$example" src/main.stet
  stet run src/main.stet >output
  diff "${example%.txt}.out" output

  stet build src/main.stet -o user
  ./user >output
  diff "${example%.txt}.out" output
done

release_under() {
  { printf '%s\n\n' "$1"; cat "$2"; } >src/main.stet
  stet release >release.log 2>&1
}

for example in ../example*.txt; do
  release_under 'must only panic explicitly' "$example" || { cat release.log; exit 1; }
  if grep -q 'plan\.add' "$example"; then
    if release_under 'must not panic' "$example"; then
      echo "$example was released under 'must not panic', so README.md is out of date"
      exit 1
    fi
    grep -q '`add` may panic' release.log
  fi
done
