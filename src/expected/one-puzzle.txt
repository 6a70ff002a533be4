FOLDING CHAINS OF CUBES, FROM EASY TO HARD

No.  Solid  Cubes  Wrong turns  Foldings  Difficulty  Step
  1  Steps     12           14         1          14

A wrong turn fits in the solid, but leads to no folding. Difficulty is the wrong
turns for each folding. Rotated, mirrored and end-for-end copies count once.

DRILLING LIST FOR THE WHOLE SERIES
End       2  Drill right through, and widen one opening to hide a knot.
Straight  2  Drill right through, from one face to the opposite one.
Elbow     8  Drill to the center from two faces that share an edge.

NOTES
- Steps: 12 chains found and rated.

Clearance while folding hasn't been checked and should be tried by hand:
cubes that fit in the finished solid may block each other on the way there.

PUZZLE 1 OF 1: Steps
Difficulty 14, from 14 wrong turns and 1 folding.

DRILLING LIST
End       2  Drill right through, and widen one opening to hide a knot.
Straight  2  Drill right through, from one face to the opposite one.
Elbow     8  Drill to the center from two faces that share an edge.

THREADING LIST
Thread the cubes in this order. The cord is 12 cubes long, plus two knots.
 1 end          2 straight     3 elbow        4 elbow        5 elbow
 6 elbow        7 elbow        8 elbow        9 elbow       10 elbow
11 straight    12 end

LAYER DRAWINGS
Seen from above, bottom layer first. Lines show the cord within a layer.
After a cube marked ^ it goes up a layer, and after one marked v it goes down.

Layer 1          Layer 2          Layer 3
 1--- 2--- 3      8^-- 7    .      9    .    .
           |           |           |
12    5^-- 4     11v   6    .     10v   .    .

Clearance while folding hasn't been checked and should be tried by hand:
cubes that fit in the finished solid may block each other on the way there.
