FOLDING CHAINS OF CUBES, FROM EASY TO HARD

No.  Solid   Cubes  Wrong turns  Foldings  Difficulty  Step
  1  Square      4            0         1           0

A wrong turn fits in the solid, but leads to no folding. Difficulty is the wrong
turns for each folding. Rotated, mirrored and end-for-end copies count once.

DRILLING LIST FOR THE WHOLE SERIES
End       2  Drill right through, and widen one opening to hide a knot.
Straight  0  Drill right through, from one face to the opposite one.
Elbow     2  Drill to the center from two faces that share an edge.

NOTES
- Square: 1 chain found and rated.

Clearance while folding hasn't been checked and should be tried by hand:
cubes that fit in the finished solid may block each other on the way there.

PUZZLE 1 OF 1: Square
Difficulty 0, from 0 wrong turns and 1 folding.

DRILLING LIST
End       2  Drill right through, and widen one opening to hide a knot.
Straight  0  Drill right through, from one face to the opposite one.
Elbow     2  Drill to the center from two faces that share an edge.

THREADING LIST
Thread the cubes in this order. The cord is 4 cubes long, plus two knots.
 1 end          2 elbow        3 elbow        4 end

LAYER DRAWINGS
Seen from above, bottom layer first. Lines show the cord within a layer.
After a cube marked ^ it goes up a layer, and after one marked v it goes down.

Layer 1
 2--- 1
 |
 3--- 4

Clearance while folding hasn't been checked and should be tried by hand:
cubes that fit in the finished solid may block each other on the way there.
