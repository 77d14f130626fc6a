#!/bin/sh
# Adds the package to a fresh program, as a user would, and runs millions of items through it.
# `stet add` can reject a package that `stet prove` passes, so only this shows that it's usable.
set -eu

package=$PWD
scratch=$(mktemp -d)
trap 'rm -rf "$scratch"' EXIT

cd "$scratch"
stet new user tool empty
cd user
stet add "$package" you/lookahead
cp "$package/test/importer/main.txt" src/main.stet
stet build src/main.stet -o user

# This takes a few seconds, and would take hours if a call's time grew with the square of the size.
timeout 120 ./user >output
diff - output <<END
one fall: 1 phases, from 9999999 for item 9999999
one rise: 1 phases, up to 9999999 for item 0
one hold: 1 phases, for item 9999999
zigzag: 9999999 phases
floors: 10000000 unmet
waits: [1s, 4s, 6s, 3s]
a long run:
  rising 0-100 for item 0
  holding 100-99999999 for item 100
  100000000 items
a long wait: 10000000 at once, and then 10000000 singly
many changes: 9999900 out, and 100 waiting
a long change: a value that was handed out can't fall to the new ceiling for item 9999999 in time
  1 out, and then 10000000
a long ramp:
  rising 0-9999999 for item 0
END
