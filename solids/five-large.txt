// Five solids of 36 to 64 cubes. README.md's times are for a series of 20 from these.

solid Block
####  ####  ####
####  ####  ####
####  ####  ####

solid Staircase
####  ###.  ##..  #...
####  ###.  ##..  #...
####  ###.  ##..  #...
####  ###.  ##..  #...

solid Pyramid
######  ......  ......
######  .####.  ......
######  .####.  ..##..
######  .####.  ..##..
######  .####.  ......
######  ......  ......

solid Arch
##..##  ##..##  ######  ######
##..##  ##..##  ######  ######
##..##  ##..##  ######  ######

solid Big cube
####  ####  ####  ####
####  ####  ####  ####
####  ####  ####  ####
####  ####  ####  ####
