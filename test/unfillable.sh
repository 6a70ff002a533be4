#!/bin/sh
# It takes one search of a second or two to show that this solid can't be filled. Making that search
# for each of the 1,000 tries would take many minutes.
set -eu

cat > dumbbell <<'END'
solid Dumbbell
###..###  ########  ###..###
###..###  ###..###  ###..###
###..###  ###..###  ###..###
END

code=0
timeout 45 "$PROGRAM" dumbbell --effort 100000000 > out 2> err || code=$?
[ "$code" = 1 ] || { echo "expected exit code 1 within 45 seconds, but got $code"; exit 1; }
grep -q 'every path through it gets stuck' err || { echo "wrong reason: $(cat err)"; exit 1; }
