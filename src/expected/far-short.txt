FOLDING CHAINS OF CUBES, FROM EASY TO HARD

No.  Solid  Cubes  Wrong turns  Foldings  Difficulty   Step
  1  Tray      16            3         1           3
  2  Cube      27          139        16           9  +200%
  3  Cube      27          185        16          12   +34%
  4  Tray      16           15         1          15   +25%

A wrong turn fits in the solid, but leads to no folding. Difficulty is the wrong
turns for each folding. Rotated, mirrored and end-for-end copies count once.

DRILLING LIST FOR THE WHOLE SERIES
End        8  Drill right through, and widen one opening to hide a knot.
Straight  35  Drill right through, from one face to the opposite one.
Elbow     43  Drill to the center from two faces that share an edge.

NOTES
- The series has only 4 puzzles of the 8 asked for, since no more difficulties
  were found that --easiest and --hardest allow.
- Puzzle 2 is a big step, of over 100%. No chain was found to go before it, but
  more --tries or another solid may give one.
- Tray: 36 chains found and rated.
- Cube: 791 chains found and rated.

Clearance while folding hasn't been checked and should be tried by hand:
cubes that fit in the finished solid may block each other on the way there.

PUZZLE 1 OF 4: Tray
Difficulty 3, from 3 wrong turns and 1 folding.

DRILLING LIST
End       2  Drill right through, and widen one opening to hide a knot.
Straight  8  Drill right through, from one face to the opposite one.
Elbow     6  Drill to the center from two faces that share an edge.

THREADING LIST
Thread the cubes in this order. The cord is 16 cubes long, plus two knots.
 1 end          2 straight     3 straight     4 elbow        5 elbow
 6 straight     7 straight     8 elbow        9 elbow       10 straight
11 straight    12 elbow       13 elbow       14 straight    15 straight
16 end

LAYER DRAWINGS
Seen from above, bottom layer first. Lines show the cord within a layer.
After a cube marked ^ it goes up a layer, and after one marked v it goes down.

Layer 1
16    9--- 8    1
 |    |    |    |
15   10    7    2
 |    |    |    |
14   11    6    3
 |    |    |    |
13---12    5--- 4

Clearance while folding hasn't been checked and should be tried by hand:
cubes that fit in the finished solid may block each other on the way there.

PUZZLE 2 OF 4: Cube
Difficulty 9, from 139 wrong turns and 16 foldings.

DRILLING LIST
End        2  Drill right through, and widen one opening to hide a knot.
Straight  10  Drill right through, from one face to the opposite one.
Elbow     15  Drill to the center from two faces that share an edge.

THREADING LIST
Thread the cubes in this order. The cord is 27 cubes long, plus two knots.
 1 end          2 straight     3 elbow        4 straight     5 elbow
 6 straight     7 elbow        8 elbow        9 elbow       10 straight
11 elbow       12 elbow       13 elbow       14 straight    15 elbow
16 straight    17 elbow       18 straight    19 elbow       20 elbow
21 straight    22 elbow       23 straight    24 elbow       25 straight
26 elbow       27 end

LAYER DRAWINGS
Seen from above, bottom layer first. Lines show the cord within a layer.
After a cube marked ^ it goes up a layer, and after one marked v it goes down.

Layer 1          Layer 2          Layer 3
 3--- 2--- 1     22---21---20     17---18---19v
 |                |                |
 4    9^-- 8     23   10^  27     16   11---12
 |         |      |         |      |         |
 5--- 6--- 7     24---25---26     15---14---13

Clearance while folding hasn't been checked and should be tried by hand:
cubes that fit in the finished solid may block each other on the way there.

PUZZLE 3 OF 4: Cube
Difficulty 12, from 185 wrong turns and 16 foldings.

DRILLING LIST
End        2  Drill right through, and widen one opening to hide a knot.
Straight   9  Drill right through, from one face to the opposite one.
Elbow     16  Drill to the center from two faces that share an edge.

THREADING LIST
Thread the cubes in this order. The cord is 27 cubes long, plus two knots.
 1 end          2 elbow        3 elbow        4 elbow        5 straight
 6 elbow        7 straight     8 elbow        9 straight    10 elbow
11 elbow       12 straight    13 elbow       14 straight    15 elbow
16 elbow       17 elbow       18 straight    19 elbow       20 elbow
21 elbow       22 straight    23 elbow       24 straight    25 elbow
26 straight    27 end

LAYER DRAWINGS
Seen from above, bottom layer first. Lines show the cord within a layer.
After a cube marked ^ it goes up a layer, and after one marked v it goes down.

Layer 1          Layer 2          Layer 3
25^--24---23     26^  19^  22v    27   20---21v
                       |
 8--- 9---10      7v  18    3^     6v-- 5--- 4
           |           |    |
13^--12---11     14^  17    2     15---16v   1v

Clearance while folding hasn't been checked and should be tried by hand:
cubes that fit in the finished solid may block each other on the way there.

PUZZLE 4 OF 4: Tray
Difficulty 15, from 15 wrong turns and 1 folding.

DRILLING LIST
End       2  Drill right through, and widen one opening to hide a knot.
Straight  8  Drill right through, from one face to the opposite one.
Elbow     6  Drill to the center from two faces that share an edge.

THREADING LIST
Thread the cubes in this order. The cord is 16 cubes long, plus two knots.
 1 end          2 straight     3 straight     4 elbow        5 elbow
 6 straight     7 straight     8 elbow        9 straight    10 elbow
11 straight    12 straight    13 elbow       14 elbow       15 straight
16 end

LAYER DRAWINGS
Seen from above, bottom layer first. Lines show the cord within a layer.
After a cube marked ^ it goes up a layer, and after one marked v it goes down.

Layer 1
10--- 9--- 8    1
 |         |    |
11   16    7    2
 |    |    |    |
12   15    6    3
 |    |    |    |
13---14    5--- 4

Clearance while folding hasn't been checked and should be tried by hand:
cubes that fit in the finished solid may block each other on the way there.
