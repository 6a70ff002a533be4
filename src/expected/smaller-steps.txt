FOLDING CHAINS OF CUBES, FROM EASY TO HARD

No.  Solid  Cubes  Wrong turns  Foldings  Difficulty  Step
  1  Brick     12           75        14           6
  2  Brick     12           18         2           9  +50%
  3  Steps     12           14         1          14  +56%
  4  Brick     12          111         6          19  +36%
  5  Brick     12           24         1          24  +27%
  6  Brick     12           52         2          26   +9%

A wrong turn fits in the solid, but leads to no folding. Difficulty is the wrong
turns for each folding. Rotated, mirrored and end-for-end copies count once.

DRILLING LIST FOR THE WHOLE SERIES
End       12  Drill right through, and widen one opening to hide a knot.
Straight   9  Drill right through, from one face to the opposite one.
Elbow     51  Drill to the center from two faces that share an edge.

NOTES
- Brick: 17 chains found and rated.
- Steps: 12 chains found and rated.

Clearance while folding hasn't been checked and should be tried by hand:
cubes that fit in the finished solid may block each other on the way there.

PUZZLE 1 OF 6: Brick
Difficulty 6, from 75 wrong turns and 14 foldings.

DRILLING LIST
End        2  Drill right through, and widen one opening to hide a knot.
Straight   0  Drill right through, from one face to the opposite one.
Elbow     10  Drill to the center from two faces that share an edge.

THREADING LIST
Thread the cubes in this order. The cord is 12 cubes long, plus two knots.
 1 end          2 elbow        3 elbow        4 elbow        5 elbow
 6 elbow        7 elbow        8 elbow        9 elbow       10 elbow
11 elbow       12 end

LAYER DRAWINGS
Seen from above, bottom layer first. Lines show the cord within a layer.
After a cube marked ^ it goes up a layer, and after one marked v it goes down.

Layer 1          Layer 2
 4^-- 3   12      5    2v-- 1
           |      |
 7--- 8^  11      6v   9---10v

Clearance while folding hasn't been checked and should be tried by hand:
cubes that fit in the finished solid may block each other on the way there.

PUZZLE 2 OF 6: Brick
Difficulty 9, from 18 wrong turns and 2 foldings.

DRILLING LIST
End       2  Drill right through, and widen one opening to hide a knot.
Straight  2  Drill right through, from one face to the opposite one.
Elbow     8  Drill to the center from two faces that share an edge.

THREADING LIST
Thread the cubes in this order. The cord is 12 cubes long, plus two knots.
 1 end          2 elbow        3 straight     4 elbow        5 elbow
 6 elbow        7 elbow        8 elbow        9 elbow       10 straight
11 elbow       12 end

LAYER DRAWINGS
Seen from above, bottom layer first. Lines show the cord within a layer.
After a cube marked ^ it goes up a layer, and after one marked v it goes down.

Layer 1          Layer 2
 1^   6--- 5      2--- 3--- 4v
      |
12    7--- 8^    11v--10--- 9

Clearance while folding hasn't been checked and should be tried by hand:
cubes that fit in the finished solid may block each other on the way there.

PUZZLE 3 OF 6: Steps
Difficulty 14, from 14 wrong turns and 1 folding.

DRILLING LIST
End       2  Drill right through, and widen one opening to hide a knot.
Straight  2  Drill right through, from one face to the opposite one.
Elbow     8  Drill to the center from two faces that share an edge.

THREADING LIST
Thread the cubes in this order. The cord is 12 cubes long, plus two knots.
 1 end          2 straight     3 elbow        4 elbow        5 elbow
 6 elbow        7 elbow        8 elbow        9 elbow       10 elbow
11 straight    12 end

LAYER DRAWINGS
Seen from above, bottom layer first. Lines show the cord within a layer.
After a cube marked ^ it goes up a layer, and after one marked v it goes down.

Layer 1          Layer 2          Layer 3
 1--- 2--- 3      8^-- 7    .      9    .    .
           |           |           |
12    5^-- 4     11v   6    .     10v   .    .

Clearance while folding hasn't been checked and should be tried by hand:
cubes that fit in the finished solid may block each other on the way there.

PUZZLE 4 OF 6: Brick
Difficulty 19, from 111 wrong turns and 6 foldings.

DRILLING LIST
End       2  Drill right through, and widen one opening to hide a knot.
Straight  1  Drill right through, from one face to the opposite one.
Elbow     9  Drill to the center from two faces that share an edge.

THREADING LIST
Thread the cubes in this order. The cord is 12 cubes long, plus two knots.
 1 end          2 elbow        3 elbow        4 elbow        5 straight
 6 elbow        7 elbow        8 elbow        9 elbow       10 elbow
11 elbow       12 end

LAYER DRAWINGS
Seen from above, bottom layer first. Lines show the cord within a layer.
After a cube marked ^ it goes up a layer, and after one marked v it goes down.

Layer 1          Layer 2
 8^  11    2      9---10v   1v
 |    |    |
 7   12    3^     6v-- 5--- 4

Clearance while folding hasn't been checked and should be tried by hand:
cubes that fit in the finished solid may block each other on the way there.

PUZZLE 5 OF 6: Brick
Difficulty 24, from 24 wrong turns and 1 folding.

DRILLING LIST
End       2  Drill right through, and widen one opening to hide a knot.
Straight  2  Drill right through, from one face to the opposite one.
Elbow     8  Drill to the center from two faces that share an edge.

THREADING LIST
Thread the cubes in this order. The cord is 12 cubes long, plus two knots.
 1 end          2 elbow        3 elbow        4 straight     5 elbow
 6 elbow        7 elbow        8 elbow        9 straight    10 elbow
11 elbow       12 end

LAYER DRAWINGS
Seen from above, bottom layer first. Lines show the cord within a layer.
After a cube marked ^ it goes up a layer, and after one marked v it goes down.

Layer 1          Layer 2
 8--- 9---10^     7v  12---11
                  |
 5^-- 4--- 3      6    1--- 2v

Clearance while folding hasn't been checked and should be tried by hand:
cubes that fit in the finished solid may block each other on the way there.

PUZZLE 6 OF 6: Brick
Difficulty 26, from 52 wrong turns and 2 foldings.

DRILLING LIST
End       2  Drill right through, and widen one opening to hide a knot.
Straight  2  Drill right through, from one face to the opposite one.
Elbow     8  Drill to the center from two faces that share an edge.

THREADING LIST
Thread the cubes in this order. The cord is 12 cubes long, plus two knots.
 1 end          2 straight     3 elbow        4 elbow        5 elbow
 6 elbow        7 straight     8 elbow        9 elbow       10 elbow
11 elbow       12 end

LAYER DRAWINGS
Seen from above, bottom layer first. Lines show the cord within a layer.
After a cube marked ^ it goes up a layer, and after one marked v it goes down.

Layer 1          Layer 2
 9^  12    5     10---11v   4v
 |         |                |
 8--- 7--- 6      1--- 2--- 3

Clearance while folding hasn't been checked and should be tried by hand:
cubes that fit in the finished solid may block each other on the way there.
