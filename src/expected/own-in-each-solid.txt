FOLDING CHAINS OF CUBES, FROM EASY TO HARD

No.  Solid             Cubes  Wrong turns  Foldings  Difficulty  Step
  1  Tray, with Red       12           52         1          52
  2  Brick, with Blue     12          131         2          66  +27%
  3  Steps, with Red      12           74         1          74  +13%
  4  Steps, with Blue     12          148         2          74   +0%

A wrong turn fits in the solid, but leads to no folding. Difficulty is the wrong
turns for each folding. Rotated, mirrored and end-for-end copies count once.

DRILLING LIST FOR THE WHOLE SERIES
End       0  Drill right through, and widen one opening to hide a knot.
Straight  0  Drill right through, from one face to the opposite one.
Elbow     0  Drill to the center from two faces that share an edge.

NOTES
- Red doesn't fold into Brick.
- Blue doesn't fold into Tray.

Clearance while folding hasn't been checked and should be tried by hand:
cubes that fit in the finished solid may block each other on the way there.

PUZZLE 1 OF 4: Tray, with Red
Difficulty 52, from 52 wrong turns and 1 folding.

DRILLING LIST
End       2  Drill right through, and widen one opening to hide a knot.
Straight  3  Drill right through, from one face to the opposite one.
Elbow     7  Drill to the center from two faces that share an edge.

THREADING LIST
Thread the cubes in this order. The cord is 12 cubes long, plus two knots.
 1 end          2 straight     3 elbow        4 elbow        5 straight
 6 elbow        7 straight     8 elbow        9 elbow       10 elbow
11 elbow       12 end

LAYER DRAWINGS
Seen from above, bottom layer first. Lines show the cord within a layer.
After a cube marked ^ it goes up a layer, and after one marked v it goes down.

Layer 1
 1    6--- 7--- 8
 |    |         |
 2    5   10--- 9
 |    |    |
 3--- 4   11---12

Clearance while folding hasn't been checked and should be tried by hand:
cubes that fit in the finished solid may block each other on the way there.

PUZZLE 2 OF 4: Brick, with Blue
Difficulty 66, from 131 wrong turns and 2 foldings.

DRILLING LIST
End       2  Drill right through, and widen one opening to hide a knot.
Straight  1  Drill right through, from one face to the opposite one.
Elbow     9  Drill to the center from two faces that share an edge.

THREADING LIST
Thread the cubes in this order. The cord is 12 cubes long, plus two knots.
 1 end          2 elbow        3 elbow        4 elbow        5 elbow
 6 elbow        7 elbow        8 elbow        9 straight    10 elbow
11 elbow       12 end

LAYER DRAWINGS
Seen from above, bottom layer first. Lines show the cord within a layer.
After a cube marked ^ it goes up a layer, and after one marked v it goes down.

Layer 1          Layer 2
 1--- 2    7^    10--- 9--- 8
      |    |      |
12    3^   6     11v   4--- 5v

Clearance while folding hasn't been checked and should be tried by hand:
cubes that fit in the finished solid may block each other on the way there.

PUZZLE 3 OF 4: Steps, with Red
Difficulty 74, from 74 wrong turns and 1 folding.

DRILLING LIST
End       2  Drill right through, and widen one opening to hide a knot.
Straight  3  Drill right through, from one face to the opposite one.
Elbow     7  Drill to the center from two faces that share an edge.

THREADING LIST
Thread the cubes in this order. The cord is 12 cubes long, plus two knots.
 1 end          2 straight     3 elbow        4 elbow        5 straight
 6 elbow        7 straight     8 elbow        9 elbow       10 elbow
11 elbow       12 end

LAYER DRAWINGS
Seen from above, bottom layer first. Lines show the cord within a layer.
After a cube marked ^ it goes up a layer, and after one marked v it goes down.

Layer 1          Layer 2          Layer 3
 1--- 2--- 3     10---11    .      9v   .    .
           |           |           |
 6^-- 5--- 4      7^  12    .      8    .    .

Clearance while folding hasn't been checked and should be tried by hand:
cubes that fit in the finished solid may block each other on the way there.

PUZZLE 4 OF 4: Steps, with Blue
Difficulty 74, from 148 wrong turns and 2 foldings.

DRILLING LIST
End       2  Drill right through, and widen one opening to hide a knot.
Straight  1  Drill right through, from one face to the opposite one.
Elbow     9  Drill to the center from two faces that share an edge.

THREADING LIST
Thread the cubes in this order. The cord is 12 cubes long, plus two knots.
 1 end          2 elbow        3 elbow        4 elbow        5 elbow
 6 elbow        7 elbow        8 elbow        9 straight    10 elbow
11 elbow       12 end

LAYER DRAWINGS
Seen from above, bottom layer first. Lines show the cord within a layer.
After a cube marked ^ it goes up a layer, and after one marked v it goes down.

Layer 1          Layer 2          Layer 3
 7--- 6    1     12    5v   .     11v   .    .
 |         |           |           |
 8^   3^-- 2      9^   4    .     10    .    .

Clearance while folding hasn't been checked and should be tried by hand:
cubes that fit in the finished solid may block each other on the way there.
