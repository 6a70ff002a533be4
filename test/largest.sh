#!/bin/sh
# Designs a series for a solid of 64 cubes with the default settings, and checks the printed sheets.
set -eu

row='#### #### #### ####'
printf 'solid Cube\n%s\n%s\n%s\n%s\n' "$row" "$row" "$row" "$row" > cube
"$PROGRAM" cube > out

fail() { echo "$1"; head -30 out; exit 1; }

[ "$(grep -c 'PUZZLE . OF 8: Cube' out)" = 8 ] || fail 'expected 8 puzzles'
[ "$(grep -c ' 64 end$' out)" = 8 ] || fail 'expected 64 cubes in each threading list'
[ "$(grep -c 'should be tried by hand' out)" = 9 ] || fail 'expected a warning on every sheet'
[ "$(grep -c '.\{81\}' out)" = 0 ] || fail 'expected every line to fit in 80 columns'

sed -n 's/^Difficulty \([0-9,]*\), from.*/\1/p' out | tr -d , > difficulties
[ "$(wc -l < difficulties)" -eq 8 ] || fail 'expected 8 difficulties'
awk 'NR > 1 && ($1 <= last || $1 > 2 * last) { exit 1 } { last = $1 }' difficulties \
  || fail 'expected each puzzle to be harder than the last, and at most twice as hard'
