FOLDING CHAINS OF CUBES, FROM EASY TO HARD

No.  Solid  Cubes  Wrong turns  Foldings  Difficulty  Step
  1  Brick     12           75        14           6
  2  Brick     12           18         2           9  +50%

A wrong turn fits in the solid, but leads to no folding. Difficulty is the wrong
turns for each folding. Rotated, mirrored and end-for-end copies count once.

DRILLING LIST FOR THE WHOLE SERIES
End        4  Drill right through, and widen one opening to hide a knot.
Straight   2  Drill right through, from one face to the opposite one.
Elbow     18  Drill to the center from two faces that share an edge.

NOTES
- The series has only 2 puzzles of the 3 asked for, since no more difficulties
  were found that --easiest and --hardest allow.
- Brick: 17 chains found and rated.

Clearance while folding hasn't been checked and should be tried by hand:
cubes that fit in the finished solid may block each other on the way there.

PUZZLE 1 OF 2: Brick
Difficulty 6, from 75 wrong turns and 14 foldings.

DRILLING LIST
End        2  Drill right through, and widen one opening to hide a knot.
Straight   0  Drill right through, from one face to the opposite one.
Elbow     10  Drill to the center from two faces that share an edge.

THREADING LIST
Thread the cubes in this order. The cord is 12 cubes long, plus two knots.
 1 end          2 elbow        3 elbow        4 elbow        5 elbow
 6 elbow        7 elbow        8 elbow        9 elbow       10 elbow
11 elbow       12 end

LAYER DRAWINGS
Seen from above, bottom layer first. Lines show the cord within a layer.
After a cube marked ^ it goes up a layer, and after one marked v it goes down.

Layer 1          Layer 2
 4^-- 3   12      5    2v-- 1
           |      |
 7--- 8^  11      6v   9---10v

Clearance while folding hasn't been checked and should be tried by hand:
cubes that fit in the finished solid may block each other on the way there.

PUZZLE 2 OF 2: Brick
Difficulty 9, from 18 wrong turns and 2 foldings.

DRILLING LIST
End       2  Drill right through, and widen one opening to hide a knot.
Straight  2  Drill right through, from one face to the opposite one.
Elbow     8  Drill to the center from two faces that share an edge.

THREADING LIST
Thread the cubes in this order. The cord is 12 cubes long, plus two knots.
 1 end          2 elbow        3 straight     4 elbow        5 elbow
 6 elbow        7 elbow        8 elbow        9 elbow       10 straight
11 elbow       12 end

LAYER DRAWINGS
Seen from above, bottom layer first. Lines show the cord within a layer.
After a cube marked ^ it goes up a layer, and after one marked v it goes down.

Layer 1          Layer 2
 1^   6--- 5      2--- 3--- 4v
      |
12    7--- 8^    11v--10--- 9

Clearance while folding hasn't been checked and should be tried by hand:
cubes that fit in the finished solid may block each other on the way there.
