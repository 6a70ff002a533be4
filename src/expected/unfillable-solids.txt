FOLDING CHAINS OF CUBES, FROM EASY TO HARD

No.  Solid  Cubes  Wrong turns  Foldings  Difficulty  Step
  1  Rod        3            1         1           1

A wrong turn fits in the solid, but leads to no folding. Difficulty is the wrong
turns for each folding. Rotated, mirrored and end-for-end copies count once.

DRILLING LIST FOR THE WHOLE SERIES
End       2  Drill right through, and widen one opening to hide a knot.
Straight  1  Drill right through, from one face to the opposite one.
Elbow     0  Drill to the center from two faces that share an edge.

NOTES
- Halves is left out: no chain can fill it, since its cubes aren't all joined
  face to face.
- Tee is left out: no chain can fill it, since on a chessboard's colors it has
  too many cubes of one.
- Pinwheel is left out: no chain can fill it, since every path through it gets
  stuck.
- The series has only 1 puzzle of the 2 asked for, since no more difficulties
  were found that --easiest allows.
- Rod: 1 chain found and rated.

Clearance while folding hasn't been checked and should be tried by hand:
cubes that fit in the finished solid may block each other on the way there.

PUZZLE 1 OF 1: Rod
Difficulty 1, from 1 wrong turn and 1 folding.

DRILLING LIST
End       2  Drill right through, and widen one opening to hide a knot.
Straight  1  Drill right through, from one face to the opposite one.
Elbow     0  Drill to the center from two faces that share an edge.

THREADING LIST
Thread the cubes in this order. The cord is 3 cubes long, plus two knots.
 1 end          2 straight     3 end

LAYER DRAWINGS
Seen from above, bottom layer first. Lines show the cord within a layer.
After a cube marked ^ it goes up a layer, and after one marked v it goes down.

Layer 1
 3--- 2--- 1

Clearance while folding hasn't been checked and should be tried by hand:
cubes that fit in the finished solid may block each other on the way there.
