// Each solid's layers are side by side, with the bottom one first.

solid Brick
###  ###
###  ###

solid Steps
###  ##.  #..
###  ##.  #..

solid Armchair
###  ###  ###
###  #.#  ...
###  #.#  ...

solid Cube
###  ###  ###
###  ###  ###
###  ###  ###
