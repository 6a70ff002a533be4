#!/bin/sh
# Designs a series from five large solids, which takes the searches to sizes that the tests in src/
# can't reach. The sheets have to be just those that the plain, unvectorized searches printed.
set -eu

cat > solids <<'END'
solid Block
####  ####  ####
####  ####  ####
####  ####  ####

solid Staircase
####  ###.  ##..  #...
####  ###.  ##..  #...
####  ###.  ##..  #...
####  ###.  ##..  #...

solid Pyramid
######  ......  ......
######  .####.  ......
######  .####.  ..##..
######  .####.  ..##..
######  .####.  ......
######  ......  ......

solid Arch
##..##  ##..##  ######  ######
##..##  ##..##  ######  ######
##..##  ##..##  ######  ######

solid Big cube
####  ####  ####  ####
####  ####  ####  ####
####  ####  ####  ####
####  ####  ####  ####
END

"$PROGRAM" solids -n 20 > out
[ "$(cksum < out)" = '3481361935 41818' ] || { echo 'the sheets have changed'; head -45 out; exit 1; }
