FOLDING CHAINS OF CUBES, FROM EASY TO HARD

No.  Solid     Cubes  Wrong turns  Foldings  Difficulty  Step
  1  Cube         27          185        16          12
  2  Steps        12           14         1          14  +17%
  3  Brick        12           15         1          15   +8%
  4  Brick        12          111         6          19  +27%
  5  Steps        12          134         6          23  +22%
  6  Brick        12           52         2          26  +14%
  7  Cube         27          245         8          31  +20%
  8  Armchair     19          363        10          37  +20%
  9  Cube         27          136         3          46  +25%
 10  Cube         27          342         6          57  +24%
 11  Armchair     19          212         3          71  +25%
 12  Cube         27          176         2          88  +24%

A wrong turn fits in the solid, but leads to no folding. Difficulty is the wrong
turns for each folding. Rotated, mirrored and end-for-end copies count once.

DRILLING LIST FOR THE WHOLE SERIES
End        24  Drill right through, and widen one opening to hide a knot.
Straight   58  Drill right through, from one face to the opposite one.
Elbow     151  Drill to the center from two faces that share an edge.

NOTES
- Puzzle 4 is a big step, of over 25%. No chain was found to go before it, but
  more --tries or another solid may give one.
- Brick: 17 chains found and rated.
- Steps: 12 chains found and rated.
- Armchair: 108 chains found and rated.
- Cube: 791 chains found and rated.

Clearance while folding hasn't been checked and should be tried by hand:
cubes that fit in the finished solid may block each other on the way there.

PUZZLE 1 OF 12: Cube
Difficulty 12, from 185 wrong turns and 16 foldings.

DRILLING LIST
End        2  Drill right through, and widen one opening to hide a knot.
Straight   9  Drill right through, from one face to the opposite one.
Elbow     16  Drill to the center from two faces that share an edge.

THREADING LIST
Thread the cubes in this order. The cord is 27 cubes long, plus two knots.
 1 end          2 elbow        3 elbow        4 elbow        5 straight
 6 elbow        7 straight     8 elbow        9 straight    10 elbow
11 elbow       12 straight    13 elbow       14 straight    15 elbow
16 elbow       17 elbow       18 straight    19 elbow       20 elbow
21 elbow       22 straight    23 elbow       24 straight    25 elbow
26 straight    27 end

LAYER DRAWINGS
Seen from above, bottom layer first. Lines show the cord within a layer.
After a cube marked ^ it goes up a layer, and after one marked v it goes down.

Layer 1          Layer 2          Layer 3
25^--24---23     26^  19^  22v    27   20---21v
                       |
 8--- 9---10      7v  18    3^     6v-- 5--- 4
           |           |    |
13^--12---11     14^  17    2     15---16v   1v

Clearance while folding hasn't been checked and should be tried by hand:
cubes that fit in the finished solid may block each other on the way there.

PUZZLE 2 OF 12: Steps
Difficulty 14, from 14 wrong turns and 1 folding.

DRILLING LIST
End       2  Drill right through, and widen one opening to hide a knot.
Straight  2  Drill right through, from one face to the opposite one.
Elbow     8  Drill to the center from two faces that share an edge.

THREADING LIST
Thread the cubes in this order. The cord is 12 cubes long, plus two knots.
 1 end          2 straight     3 elbow        4 elbow        5 elbow
 6 elbow        7 elbow        8 elbow        9 elbow       10 elbow
11 straight    12 end

LAYER DRAWINGS
Seen from above, bottom layer first. Lines show the cord within a layer.
After a cube marked ^ it goes up a layer, and after one marked v it goes down.

Layer 1          Layer 2          Layer 3
 1--- 2--- 3      8^-- 7    .      9    .    .
           |           |           |
12    5^-- 4     11v   6    .     10v   .    .

Clearance while folding hasn't been checked and should be tried by hand:
cubes that fit in the finished solid may block each other on the way there.

PUZZLE 3 OF 12: Brick
Difficulty 15, from 15 wrong turns and 1 folding.

DRILLING LIST
End       2  Drill right through, and widen one opening to hide a knot.
Straight  2  Drill right through, from one face to the opposite one.
Elbow     8  Drill to the center from two faces that share an edge.

THREADING LIST
Thread the cubes in this order. The cord is 12 cubes long, plus two knots.
 1 end          2 straight     3 elbow        4 elbow        5 elbow
 6 elbow        7 elbow        8 elbow        9 elbow       10 elbow
11 straight    12 end

LAYER DRAWINGS
Seen from above, bottom layer first. Lines show the cord within a layer.
After a cube marked ^ it goes up a layer, and after one marked v it goes down.

Layer 1          Layer 2
 3--- 2--- 1     12---11---10
 |                          |
 4^   7--- 8^     5--- 6v   9

Clearance while folding hasn't been checked and should be tried by hand:
cubes that fit in the finished solid may block each other on the way there.

PUZZLE 4 OF 12: Brick
Difficulty 19, from 111 wrong turns and 6 foldings.

DRILLING LIST
End       2  Drill right through, and widen one opening to hide a knot.
Straight  1  Drill right through, from one face to the opposite one.
Elbow     9  Drill to the center from two faces that share an edge.

THREADING LIST
Thread the cubes in this order. The cord is 12 cubes long, plus two knots.
 1 end          2 elbow        3 elbow        4 elbow        5 straight
 6 elbow        7 elbow        8 elbow        9 elbow       10 elbow
11 elbow       12 end

LAYER DRAWINGS
Seen from above, bottom layer first. Lines show the cord within a layer.
After a cube marked ^ it goes up a layer, and after one marked v it goes down.

Layer 1          Layer 2
 8^  11    2      9---10v   1v
 |    |    |
 7   12    3^     6v-- 5--- 4

Clearance while folding hasn't been checked and should be tried by hand:
cubes that fit in the finished solid may block each other on the way there.

PUZZLE 5 OF 12: Steps
Difficulty 23, from 134 wrong turns and 6 foldings.

DRILLING LIST
End       2  Drill right through, and widen one opening to hide a knot.
Straight  1  Drill right through, from one face to the opposite one.
Elbow     9  Drill to the center from two faces that share an edge.

THREADING LIST
Thread the cubes in this order. The cord is 12 cubes long, plus two knots.
 1 end          2 elbow        3 elbow        4 elbow        5 elbow
 6 elbow        7 elbow        8 elbow        9 elbow       10 straight
11 elbow       12 end

LAYER DRAWINGS
Seen from above, bottom layer first. Lines show the cord within a layer.
After a cube marked ^ it goes up a layer, and after one marked v it goes down.

Layer 1          Layer 2          Layer 3
 8    5^-- 4      7v-- 6    .     12    .    .
 |         |                       |
 9^   2--- 3     10^   1v   .     11    .    .

Clearance while folding hasn't been checked and should be tried by hand:
cubes that fit in the finished solid may block each other on the way there.

PUZZLE 6 OF 12: Brick
Difficulty 26, from 52 wrong turns and 2 foldings.

DRILLING LIST
End       2  Drill right through, and widen one opening to hide a knot.
Straight  2  Drill right through, from one face to the opposite one.
Elbow     8  Drill to the center from two faces that share an edge.

THREADING LIST
Thread the cubes in this order. The cord is 12 cubes long, plus two knots.
 1 end          2 straight     3 elbow        4 elbow        5 elbow
 6 elbow        7 straight     8 elbow        9 elbow       10 elbow
11 elbow       12 end

LAYER DRAWINGS
Seen from above, bottom layer first. Lines show the cord within a layer.
After a cube marked ^ it goes up a layer, and after one marked v it goes down.

Layer 1          Layer 2
 9^  12    5     10---11v   4v
 |         |                |
 8--- 7--- 6      1--- 2--- 3

Clearance while folding hasn't been checked and should be tried by hand:
cubes that fit in the finished solid may block each other on the way there.

PUZZLE 7 OF 12: Cube
Difficulty 31, from 245 wrong turns and 8 foldings.

DRILLING LIST
End        2  Drill right through, and widen one opening to hide a knot.
Straight   9  Drill right through, from one face to the opposite one.
Elbow     16  Drill to the center from two faces that share an edge.

THREADING LIST
Thread the cubes in this order. The cord is 27 cubes long, plus two knots.
 1 end          2 straight     3 elbow        4 straight     5 elbow
 6 elbow        7 elbow        8 elbow        9 straight    10 elbow
11 straight    12 elbow       13 straight    14 elbow       15 elbow
16 elbow       17 elbow       18 straight    19 elbow       20 elbow
21 elbow       22 straight    23 elbow       24 straight    25 elbow
26 straight    27 end

LAYER DRAWINGS
Seen from above, bottom layer first. Lines show the cord within a layer.
After a cube marked ^ it goes up a layer, and after one marked v it goes down.

Layer 1          Layer 2          Layer 3
 5^   8   27      6--- 7v  26v    15---14   25v
 |    |                            |    |    |
 4    9   20     17---18---19v    16v  13   24
 |    |    |                            |    |
 3   10^  21^     2v  11^  22^     1v  12   23

Clearance while folding hasn't been checked and should be tried by hand:
cubes that fit in the finished solid may block each other on the way there.

PUZZLE 8 OF 12: Armchair
Difficulty 37, from 363 wrong turns and 10 foldings.

DRILLING LIST
End        2  Drill right through, and widen one opening to hide a knot.
Straight   3  Drill right through, from one face to the opposite one.
Elbow     14  Drill to the center from two faces that share an edge.

THREADING LIST
Thread the cubes in this order. The cord is 19 cubes long, plus two knots.
 1 end          2 straight     3 elbow        4 elbow        5 straight
 6 elbow        7 elbow        8 straight     9 elbow       10 elbow
11 elbow       12 elbow       13 elbow       14 elbow       15 elbow
16 elbow       17 elbow       18 elbow       19 end

LAYER DRAWINGS
Seen from above, bottom layer first. Lines show the cord within a layer.
After a cube marked ^ it goes up a layer, and after one marked v it goes down.

Layer 1          Layer 2          Layer 3
 9--- 8--- 7      4--- 5--- 6v     3v-- 2--- 1
 |
10^  15---16^    11    .   17      .    .    .
      |           |         |
13---14   19     12v   .   18v     .    .    .

Clearance while folding hasn't been checked and should be tried by hand:
cubes that fit in the finished solid may block each other on the way there.

PUZZLE 9 OF 12: Cube
Difficulty 46, from 136 wrong turns and 3 foldings.

DRILLING LIST
End        2  Drill right through, and widen one opening to hide a knot.
Straight   9  Drill right through, from one face to the opposite one.
Elbow     16  Drill to the center from two faces that share an edge.

THREADING LIST
Thread the cubes in this order. The cord is 27 cubes long, plus two knots.
 1 end          2 straight     3 elbow        4 straight     5 elbow
 6 elbow        7 elbow        8 elbow        9 straight    10 elbow
11 straight    12 elbow       13 elbow       14 elbow       15 elbow
16 straight    17 elbow       18 straight    19 elbow       20 straight
21 elbow       22 straight    23 elbow       24 elbow       25 elbow
26 straight    27 end

LAYER DRAWINGS
Seen from above, bottom layer first. Lines show the cord within a layer.
After a cube marked ^ it goes up a layer, and after one marked v it goes down.

Layer 1          Layer 2          Layer 3
19---18---17      8--- 9---10      5--- 4--- 3
 |         |      |         |      |         |
20   27   16      7   26v  11      6v  25v   2
 |         |                |           |    |
21^  14---15     22^  13v--12     23---24    1

Clearance while folding hasn't been checked and should be tried by hand:
cubes that fit in the finished solid may block each other on the way there.

PUZZLE 10 OF 12: Cube
Difficulty 57, from 342 wrong turns and 6 foldings.

DRILLING LIST
End        2  Drill right through, and widen one opening to hide a knot.
Straight   8  Drill right through, from one face to the opposite one.
Elbow     17  Drill to the center from two faces that share an edge.

THREADING LIST
Thread the cubes in this order. The cord is 27 cubes long, plus two knots.
 1 end          2 straight     3 elbow        4 elbow        5 elbow
 6 elbow        7 straight     8 elbow        9 elbow       10 elbow
11 elbow       12 straight    13 elbow       14 elbow       15 elbow
16 straight    17 elbow       18 straight    19 elbow       20 straight
21 elbow       22 elbow       23 straight    24 elbow       25 elbow
26 straight    27 end

LAYER DRAWINGS
Seen from above, bottom layer first. Lines show the cord within a layer.
After a cube marked ^ it goes up a layer, and after one marked v it goes down.

Layer 1          Layer 2          Layer 3
19---18---17      6--- 7--- 8      3--- 2--- 1
 |         |      |         |      |
20   13   16      5   12v   9^     4v  11v--10
 |    |    |
21^  14---15     22---23---24^    27---26---25

Clearance while folding hasn't been checked and should be tried by hand:
cubes that fit in the finished solid may block each other on the way there.

PUZZLE 11 OF 12: Armchair
Difficulty 71, from 212 wrong turns and 3 foldings.

DRILLING LIST
End        2  Drill right through, and widen one opening to hide a knot.
Straight   3  Drill right through, from one face to the opposite one.
Elbow     14  Drill to the center from two faces that share an edge.

THREADING LIST
Thread the cubes in this order. The cord is 19 cubes long, plus two knots.
 1 end          2 straight     3 elbow        4 elbow        5 elbow
 6 elbow        7 elbow        8 elbow        9 elbow       10 elbow
11 elbow       12 elbow       13 straight    14 elbow       15 elbow
16 elbow       17 straight    18 elbow       19 end

LAYER DRAWINGS
Seen from above, bottom layer first. Lines show the cord within a layer.
After a cube marked ^ it goes up a layer, and after one marked v it goes down.

Layer 1          Layer 2          Layer 3
 3   16^--15      2v  17^  14v     1v  18---19
 |                          |
 4^   9---10      5    .   13      .    .    .
      |    |      |         |
 7--- 8   11^     6v   .   12      .    .    .

Clearance while folding hasn't been checked and should be tried by hand:
cubes that fit in the finished solid may block each other on the way there.

PUZZLE 12 OF 12: Cube
Difficulty 88, from 176 wrong turns and 2 foldings.

DRILLING LIST
End        2  Drill right through, and widen one opening to hide a knot.
Straight   9  Drill right through, from one face to the opposite one.
Elbow     16  Drill to the center from two faces that share an edge.

THREADING LIST
Thread the cubes in this order. The cord is 27 cubes long, plus two knots.
 1 end          2 straight     3 elbow        4 elbow        5 elbow
 6 straight     7 elbow        8 straight     9 elbow       10 straight
11 elbow       12 elbow       13 straight    14 elbow       15 straight
16 elbow       17 elbow       18 elbow       19 elbow       20 straight
21 elbow       22 straight    23 elbow       24 straight    25 elbow
26 elbow       27 end

LAYER DRAWINGS
Seen from above, bottom layer first. Lines show the cord within a layer.
After a cube marked ^ it goes up a layer, and after one marked v it goes down.

Layer 1          Layer 2          Layer 3
 7--- 6--- 5     16---17^  26     19---18   25v
 |         |      |         |      |         |
 8    3--- 4     15    2v  27     20    1v  24
 |                |                |         |
 9---10---11^    14---13---12     21---22---23

Clearance while folding hasn't been checked and should be tried by hand:
cubes that fit in the finished solid may block each other on the way there.
