FOLDING CHAINS OF CUBES, FROM EASY TO HARD

No.  Solid                    Cubes  Wrong turns  Foldings  Difficulty  Step
  1  Cube, with Bought snake     27          137         1         137

A wrong turn fits in the solid, but leads to no folding. Difficulty is the wrong
turns for each folding. Rotated, mirrored and end-for-end copies count once.

DRILLING LIST FOR THE WHOLE SERIES
End       0  Drill right through, and widen one opening to hide a knot.
Straight  0  Drill right through, from one face to the opposite one.
Elbow     0  Drill to the center from two faces that share an edge.

NOTES

Clearance while folding hasn't been checked and should be tried by hand:
cubes that fit in the finished solid may block each other on the way there.

PUZZLE 1 OF 1: Cube, with Bought snake
Difficulty 137, from 137 wrong turns and 1 folding.

DRILLING LIST
End        2  Drill right through, and widen one opening to hide a knot.
Straight   9  Drill right through, from one face to the opposite one.
Elbow     16  Drill to the center from two faces that share an edge.

THREADING LIST
Thread the cubes in this order. The cord is 27 cubes long, plus two knots.
 1 end          2 straight     3 elbow        4 straight     5 elbow
 6 straight     7 elbow        8 straight     9 elbow       10 elbow
11 elbow       12 elbow       13 straight    14 elbow       15 straight
16 elbow       17 elbow       18 elbow       19 straight    20 elbow
21 elbow       22 straight    23 elbow       24 elbow       25 elbow
26 straight    27 end

LAYER DRAWINGS
Seen from above, bottom layer first. Lines show the cord within a layer.
After a cube marked ^ it goes up a layer, and after one marked v it goes down.

Layer 1          Layer 2          Layer 3
 1--- 2--- 3     16^--15---14     17   24---25
           |                |      |    |    |
20---21^   4     19v  22^  13     18v  23   26
           |                |                |
 7^-- 6--- 5      8^  11---12      9---10v  27

Clearance while folding hasn't been checked and should be tried by hand:
cubes that fit in the finished solid may block each other on the way there.
