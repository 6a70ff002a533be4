#!/bin/sh
# It takes one search of a second or two to show that a dumbbell can't be filled. Making that search,
# or a shorter one, for each of the 1,000 tries would take minutes.
set -eu

# Takes a file, an effort and the reason that has to be given.
expect_left_out() {
  code=0
  timeout 45 "$PROGRAM" "$1" --effort "$2" > out 2> err || code=$?
  [ "$code" = 1 ] || { echo "$1, $2: expected exit code 1 within 45 seconds, but got $code"; exit 1; }
  grep -q "$3" err || { echo "$1, $2: wrong reason: $(cat err)"; exit 1; }
}

cat > dumbbell <<'END'
solid Dumbbell
###..###  ########  ###..###
###..###  ###..###  ###..###
###..###  ###..###  ###..###
END

cat > upright <<'END'
solid Dumbbell
###  ###  ###
###  ###  ###
###  ###  ###
.#.  ...  ...
.#.  ...  ...
###  ###  ###
###  ###  ###
###  ###  ###
END

stuck='Dumbbell is left out: no chain can fill it, since every path through it gets stuck'
expect_left_out dumbbell 100000000 "$stuck"
expect_left_out upright 10000000 "$stuck"
expect_left_out upright 1000000 "$stuck"

# No search of this length can settle this one, but that's no reason to make a thousand of them.
cat > flags <<'END'
solid Three flags
##.####.##  ...####...  ...####...
##########  ...####...  ...####...
...####...  ...####...  ...####...
...####...  ...####...  ...####...
...#......  ..........  ..........
...##.....  ..........  ..........
...##.....  ..........  ..........
END

expect_left_out flags 100000000 'no chain was found, but one may exist'
