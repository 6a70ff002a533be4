FOLDING CHAINS OF CUBES, FROM EASY TO HARD

No.  Solid  Cubes  Wrong turns  Foldings  Difficulty  Step
  1  Steps     12           14         1          14
  2  Steps     12          134         6          23  +65%

A wrong turn fits in the solid, but leads to no folding. Difficulty is the wrong
turns for each folding. Rotated, mirrored and end-for-end copies count once.

DRILLING LIST FOR THE WHOLE SERIES
End        4  Drill right through, and widen one opening to hide a knot.
Straight   3  Drill right through, from one face to the opposite one.
Elbow     17  Drill to the center from two faces that share an edge.

NOTES
- Steps: 12 chains found and rated.
- Red folds into Steps, but its difficulty of 74 is above --hardest.

Clearance while folding hasn't been checked and should be tried by hand:
cubes that fit in the finished solid may block each other on the way there.

PUZZLE 1 OF 2: Steps
Difficulty 14, from 14 wrong turns and 1 folding.

DRILLING LIST
End       2  Drill right through, and widen one opening to hide a knot.
Straight  2  Drill right through, from one face to the opposite one.
Elbow     8  Drill to the center from two faces that share an edge.

THREADING LIST
Thread the cubes in this order. The cord is 12 cubes long, plus two knots.
 1 end          2 straight     3 elbow        4 elbow        5 elbow
 6 elbow        7 elbow        8 elbow        9 elbow       10 elbow
11 straight    12 end

LAYER DRAWINGS
Seen from above, bottom layer first. Lines show the cord within a layer.
After a cube marked ^ it goes up a layer, and after one marked v it goes down.

Layer 1          Layer 2          Layer 3
 1--- 2--- 3      8^-- 7    .      9    .    .
           |           |           |
12    5^-- 4     11v   6    .     10v   .    .

Clearance while folding hasn't been checked and should be tried by hand:
cubes that fit in the finished solid may block each other on the way there.

PUZZLE 2 OF 2: Steps
Difficulty 23, from 134 wrong turns and 6 foldings.

DRILLING LIST
End       2  Drill right through, and widen one opening to hide a knot.
Straight  1  Drill right through, from one face to the opposite one.
Elbow     9  Drill to the center from two faces that share an edge.

THREADING LIST
Thread the cubes in this order. The cord is 12 cubes long, plus two knots.
 1 end          2 elbow        3 elbow        4 elbow        5 elbow
 6 elbow        7 elbow        8 elbow        9 elbow       10 straight
11 elbow       12 end

LAYER DRAWINGS
Seen from above, bottom layer first. Lines show the cord within a layer.
After a cube marked ^ it goes up a layer, and after one marked v it goes down.

Layer 1          Layer 2          Layer 3
 8    5^-- 4      7v-- 6    .     12    .    .
 |         |                       |
 9^   2--- 3     10^   1v   .     11    .    .

Clearance while folding hasn't been checked and should be tried by hand:
cubes that fit in the finished solid may block each other on the way there.
