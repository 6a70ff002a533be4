FOLDING CHAINS OF CUBES, FROM EASY TO HARD

No.  Solid  Cubes  Wrong turns  Foldings  Difficulty  Step
  1  Snake     10           19         1          19

A wrong turn fits in the solid, but leads to no folding. Difficulty is the wrong
turns for each folding. Rotated, mirrored and end-for-end copies count once.

DRILLING LIST FOR THE WHOLE SERIES
End       2  Drill right through, and widen one opening to hide a knot.
Straight  5  Drill right through, from one face to the opposite one.
Elbow     3  Drill to the center from two faces that share an edge.

NOTES
- Snake: 1 chain found and rated.

Clearance while folding hasn't been checked and should be tried by hand:
cubes that fit in the finished solid may block each other on the way there.

PUZZLE 1 OF 1: Snake
Difficulty 19, from 19 wrong turns and 1 folding.

DRILLING LIST
End       2  Drill right through, and widen one opening to hide a knot.
Straight  5  Drill right through, from one face to the opposite one.
Elbow     3  Drill to the center from two faces that share an edge.

THREADING LIST
Thread the cubes in this order. The cord is 10 cubes long, plus two knots.
 1 end          2 elbow        3 straight     4 straight     5 elbow
 6 straight     7 elbow        8 straight     9 straight    10 end

LAYER DRAWINGS
Seen from above, bottom layer first. Lines show the cord within a layer.
After a cube marked ^ it goes up a layer, and after one marked v it goes down.

Layer 1               Layer 2
10--- 9--- 8--- 7      .    .    .    6v

Layer 3               Layer 4
 2--- 3--- 4--- 5v     1v   .    .    .

Clearance while folding hasn't been checked and should be tried by hand:
cubes that fit in the finished solid may block each other on the way there.
