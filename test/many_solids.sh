#!/bin/sh
# Reads 8,192 different solids of 64 cubes, and then the first one upside down. That takes well under
# a second. Comparing each solid with every earlier one, in every pose, would take many minutes.
set -eu

awk 'BEGIN {
  bar = "################################################"
  gaps = bar
  gsub(/#/, ".", gaps)
  for (number = 0; number < 8192; number++) {
    row = "###"
    for (bit = 1; bit < 8192; bit *= 2) row = row (int(number / bit) % 2 ? ".#" : "#.")
    row = substr(row gaps, 1, 48)
    if (number == 0) first = row
    printf "solid S%d\n%s\n%s\n%s\n", number, bar, gaps, row
  }
  printf "solid Last\n%s\n%s\n%s\n", first, gaps, bar
}' > solids

code=0
timeout 20 "$PROGRAM" solids > out 2> err || code=$?
[ "$code" = 2 ] || { echo "expected exit code 2 within 20 seconds, but got $code"; exit 1; }
[ ! -s out ] || { echo 'expected no sheets'; exit 1; }
grep -q 'line 32769: .* same shape as S0,' err || { echo "wrong mistake: $(cat err)"; exit 1; }
