FOLDING CHAINS OF CUBES, FROM EASY TO HARD

No.  Solid  Cubes  Wrong turns  Foldings  Difficulty   Step
  1  Brick     12            1         1           1
  2  Block     24           11         2           6  +500%
  3  Brick     12           18         2           9   +50%
  4  Block     24          120         8          15   +67%

A wrong turn fits in the solid, but leads to no folding. Difficulty is the wrong
turns for each folding. Rotated, mirrored and end-for-end copies count once.

DRILLING LIST FOR THE WHOLE SERIES
End        8  Drill right through, and widen one opening to hide a knot.
Straight  28  Drill right through, from one face to the opposite one.
Elbow     36  Drill to the center from two faces that share an edge.

NOTES
- The series has only 4 puzzles of the 5 asked for, since no more difficulties
  were found that --easiest and --hardest allow.
- Puzzle 2 is a big step, of over 100%. No chain was found to go before it, but
  more --tries or another solid may give one.
- Brick: 17 chains found and rated.
- Block: 884 chains found and rated.

Clearance while folding hasn't been checked and should be tried by hand:
cubes that fit in the finished solid may block each other on the way there.

PUZZLE 1 OF 4: Brick
Difficulty 1, from 1 wrong turn and 1 folding.

DRILLING LIST
End       2  Drill right through, and widen one opening to hide a knot.
Straight  4  Drill right through, from one face to the opposite one.
Elbow     6  Drill to the center from two faces that share an edge.

THREADING LIST
Thread the cubes in this order. The cord is 12 cubes long, plus two knots.
 1 end          2 straight     3 elbow        4 elbow        5 straight
 6 elbow        7 elbow        8 straight     9 elbow       10 elbow
11 straight    12 end

LAYER DRAWINGS
Seen from above, bottom layer first. Lines show the cord within a layer.
After a cube marked ^ it goes up a layer, and after one marked v it goes down.

Layer 1          Layer 2
10---11---12      3--- 2--- 1
 |                |
 9--- 8--- 7      4--- 5--- 6v

Clearance while folding hasn't been checked and should be tried by hand:
cubes that fit in the finished solid may block each other on the way there.

PUZZLE 2 OF 4: Block
Difficulty 6, from 11 wrong turns and 2 foldings.

DRILLING LIST
End        2  Drill right through, and widen one opening to hide a knot.
Straight  12  Drill right through, from one face to the opposite one.
Elbow     10  Drill to the center from two faces that share an edge.

THREADING LIST
Thread the cubes in this order. The cord is 24 cubes long, plus two knots.
 1 end          2 straight     3 straight     4 elbow        5 straight
 6 elbow        7 straight     8 straight     9 elbow       10 elbow
11 straight    12 elbow       13 elbow       14 straight    15 elbow
16 elbow       17 straight    18 straight    19 elbow       20 straight
21 elbow       22 straight    23 straight    24 end

LAYER DRAWINGS
Seen from above, bottom layer first. Lines show the cord within a layer.
After a cube marked ^ it goes up a layer, and after one marked v it goes down.

Layer 1               Layer 2
 4--- 3--- 2--- 1     19---18---17---16
 |                     |              |
 5   12^--11---10     20   13---14---15
 |              |      |
 6--- 7--- 8--- 9     21---22---23---24

Clearance while folding hasn't been checked and should be tried by hand:
cubes that fit in the finished solid may block each other on the way there.

PUZZLE 3 OF 4: Brick
Difficulty 9, from 18 wrong turns and 2 foldings.

DRILLING LIST
End       2  Drill right through, and widen one opening to hide a knot.
Straight  2  Drill right through, from one face to the opposite one.
Elbow     8  Drill to the center from two faces that share an edge.

THREADING LIST
Thread the cubes in this order. The cord is 12 cubes long, plus two knots.
 1 end          2 elbow        3 straight     4 elbow        5 elbow
 6 elbow        7 elbow        8 elbow        9 elbow       10 straight
11 elbow       12 end

LAYER DRAWINGS
Seen from above, bottom layer first. Lines show the cord within a layer.
After a cube marked ^ it goes up a layer, and after one marked v it goes down.

Layer 1          Layer 2
 1^   6--- 5      2--- 3--- 4v
      |
12    7--- 8^    11v--10--- 9

Clearance while folding hasn't been checked and should be tried by hand:
cubes that fit in the finished solid may block each other on the way there.

PUZZLE 4 OF 4: Block
Difficulty 15, from 120 wrong turns and 8 foldings.

DRILLING LIST
End        2  Drill right through, and widen one opening to hide a knot.
Straight  10  Drill right through, from one face to the opposite one.
Elbow     12  Drill to the center from two faces that share an edge.

THREADING LIST
Thread the cubes in this order. The cord is 24 cubes long, plus two knots.
 1 end          2 straight     3 elbow        4 straight     5 elbow
 6 straight     7 elbow        8 elbow        9 elbow       10 elbow
11 straight    12 elbow       13 elbow       14 straight    15 straight
16 elbow       17 straight    18 elbow       19 straight    20 straight
21 elbow       22 elbow       23 straight    24 end

LAYER DRAWINGS
Seen from above, bottom layer first. Lines show the cord within a layer.
After a cube marked ^ it goes up a layer, and after one marked v it goes down.

Layer 1               Layer 2
21^--20---19---18     22    7--- 8    1
                |      |    |    |    |
12---11---10   17     23    6    9v   2
 |              |      |    |         |
13---14---15---16     24    5--- 4--- 3

Clearance while folding hasn't been checked and should be tried by hand:
cubes that fit in the finished solid may block each other on the way there.
