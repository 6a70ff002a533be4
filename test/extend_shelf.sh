#!/bin/sh
# Extends a shelf as README.md says to, with chains of 64 cubes: it pastes the threading lists of one
# series into the file, and adds a solid. Each chain has to come back once, with the same rating.
# With --hardest at the fourth chain's difficulty, the four above it have to get notes instead.
set -eu

fail() { echo "$1"; head -40 after; exit 1; }

echo 'solid Tray' > shelf
for row in 1 2 3 4 5 6 7 8; do echo '########'; done >> shelf
"$PROGRAM" shelf > before

awk '/^Thread the cubes/ { print "chain C" ++count; is_listing = 1; next }
  /^$/ { is_listing = 0 }
  is_listing' before >> shelf
printf 'solid Slab\n### ###\n### ###\n### ###\n' >> shelf
"$PROGRAM" shelf -n 12 > after

awk '/PUZZLE/ { getline; print "C" ++count, $0 }' before > expected
awk '/PUZZLE .*: Tray, with / { name = $NF; getline; print name, $0 }' after > kept
[ "$(wc -l < expected)" -eq 8 ] || fail 'expected 8 chains on the first shelf'
cmp -s expected kept || fail 'expected each chain once, in order, with its old rating'
grep -q 'PUZZLE .*: Slab$' after || fail 'expected a new chain for the new solid'

hardest=$(awk 'NR == 4 { print $3 }' expected | tr -d ,)
code=0
"$PROGRAM" shelf --tries 20 --hardest "$hardest" > after 2> err || code=$?
[ "$code" = 1 ] || fail "expected exit code 1, but got $code"
[ "$(grep -c 'PUZZLE .*: Tray, with C[1-4]$' after)" = 4 ] || fail 'expected four sheets to stay'
[ "$(grep -c '^- C[5-8] folds into Tray, but' after)" = 4 ] || fail 'expected four notes'
[ "$(awk '/PUZZLE/ { getline; print $2 }' after | tr -d , | sort -n | tail -1)" = "$hardest" ] \
  || fail 'expected the series to end at --hardest'
