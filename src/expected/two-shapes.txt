FOLDING CHAINS OF CUBES, FROM EASY TO HARD

No.  Solid   Cubes  Wrong turns  Foldings  Difficulty   Step
  1  Zigzag      4            1         1           1
  2  Ell         4            7         1           7  +600%

A wrong turn fits in the solid, but leads to no folding. Difficulty is the wrong
turns for each folding. Rotated, mirrored and end-for-end copies count once.

DRILLING LIST FOR THE WHOLE SERIES
End       4  Drill right through, and widen one opening to hide a knot.
Straight  1  Drill right through, from one face to the opposite one.
Elbow     3  Drill to the center from two faces that share an edge.

NOTES
- Puzzle 2 is a big step, of over 100%. No chain was found to go before it, but
  more --tries or another solid may give one.
- Ell: 1 chain found and rated.
- Zigzag: 1 chain found and rated.

Clearance while folding hasn't been checked and should be tried by hand:
cubes that fit in the finished solid may block each other on the way there.

PUZZLE 1 OF 2: Zigzag
Difficulty 1, from 1 wrong turn and 1 folding.

DRILLING LIST
End       2  Drill right through, and widen one opening to hide a knot.
Straight  0  Drill right through, from one face to the opposite one.
Elbow     2  Drill to the center from two faces that share an edge.

THREADING LIST
Thread the cubes in this order. The cord is 4 cubes long, plus two knots.
 1 end          2 elbow        3 elbow        4 end

LAYER DRAWINGS
Seen from above, bottom layer first. Lines show the cord within a layer.
After a cube marked ^ it goes up a layer, and after one marked v it goes down.

Layer 1
 1--- 2    .
      |
 .    3--- 4

Clearance while folding hasn't been checked and should be tried by hand:
cubes that fit in the finished solid may block each other on the way there.

PUZZLE 2 OF 2: Ell
Difficulty 7, from 7 wrong turns and 1 folding.

DRILLING LIST
End       2  Drill right through, and widen one opening to hide a knot.
Straight  1  Drill right through, from one face to the opposite one.
Elbow     1  Drill to the center from two faces that share an edge.

THREADING LIST
Thread the cubes in this order. The cord is 4 cubes long, plus two knots.
 1 end          2 straight     3 elbow        4 end

LAYER DRAWINGS
Seen from above, bottom layer first. Lines show the cord within a layer.
After a cube marked ^ it goes up a layer, and after one marked v it goes down.

Layer 1
 3--- 2--- 1
 |
 4    .    .

Clearance while folding hasn't been checked and should be tried by hand:
cubes that fit in the finished solid may block each other on the way there.
