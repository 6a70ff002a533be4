solid Staircase
####  ###.  ##..  #...
####  ###.  ##..  #...
####  ###.  ##..  #...
####  ###.  ##..  #...

solid Pyramid
######  ......  ......
######  .####.  ......
######  .####.  ..##..
######  .####.  ..##..
######  .####.  ......
######  ......  ......

solid Big cube
####  ####  ####  ####
####  ####  ####  ####
####  ####  ####  ####
####  ####  ####  ####
