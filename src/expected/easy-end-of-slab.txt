FOLDING CHAINS OF CUBES, FROM EASY TO HARD

No.  Solid  Cubes  Wrong turns  Foldings  Difficulty  Step
  1  Slab      18           86         6          15
  2  Slab      18           97         6          17  +14%
  3  Slab      18           40         2          20  +18%
  4  Slab      18          104         4          26  +30%
  5  Slab      18        1,418        47          31  +20%
  6  Slab      18          395         9          44  +42%
  7  Slab      18          419         8          53  +21%
  8  Slab      18          191         3          64  +21%
  9  Slab      18          479         6          80  +25%
 10  Slab      18        1,796        18         100  +25%
 11  Slab      18          617         5         124  +24%
 12  Slab      18          620         4         155  +25%

A wrong turn fits in the solid, but leads to no folding. Difficulty is the wrong
turns for each folding. Rotated, mirrored and end-for-end copies count once.

DRILLING LIST FOR THE WHOLE SERIES
End        24  Drill right through, and widen one opening to hide a knot.
Straight   43  Drill right through, from one face to the opposite one.
Elbow     149  Drill to the center from two faces that share an edge.

NOTES
- Puzzle 4 is a big step, of over 25%. No chain was found to go before it, but
  more --tries or another solid may give one.
- Puzzle 6 is a big step, of over 25%. No chain was found to go before it, but
  more --tries or another solid may give one.
- Slab: 238 chains found and rated.

Clearance while folding hasn't been checked and should be tried by hand:
cubes that fit in the finished solid may block each other on the way there.

PUZZLE 1 OF 12: Slab
Difficulty 15, from 86 wrong turns and 6 foldings.

DRILLING LIST
End        2  Drill right through, and widen one opening to hide a knot.
Straight   4  Drill right through, from one face to the opposite one.
Elbow     12  Drill to the center from two faces that share an edge.

THREADING LIST
Thread the cubes in this order. The cord is 18 cubes long, plus two knots.
 1 end          2 straight     3 elbow        4 straight     5 elbow
 6 elbow        7 elbow        8 elbow        9 elbow       10 elbow
11 elbow       12 elbow       13 elbow       14 elbow       15 straight
16 elbow       17 straight    18 end

LAYER DRAWINGS
Seen from above, bottom layer first. Lines show the cord within a layer.
After a cube marked ^ it goes up a layer, and after one marked v it goes down.

Layer 1          Layer 2
16---17---18      3--- 2--- 1
 |                |
15   12---11      4    7--- 8
 |    |    |      |    |    |
14---13   10      5--- 6    9v

Clearance while folding hasn't been checked and should be tried by hand:
cubes that fit in the finished solid may block each other on the way there.

PUZZLE 2 OF 12: Slab
Difficulty 17, from 97 wrong turns and 6 foldings.

DRILLING LIST
End        2  Drill right through, and widen one opening to hide a knot.
Straight   5  Drill right through, from one face to the opposite one.
Elbow     11  Drill to the center from two faces that share an edge.

THREADING LIST
Thread the cubes in this order. The cord is 18 cubes long, plus two knots.
 1 end          2 elbow        3 straight     4 elbow        5 elbow
 6 straight     7 elbow        8 elbow        9 straight    10 elbow
11 elbow       12 straight    13 elbow       14 elbow       15 straight
16 elbow       17 elbow       18 end

LAYER DRAWINGS
Seen from above, bottom layer first. Lines show the cord within a layer.
After a cube marked ^ it goes up a layer, and after one marked v it goes down.

Layer 1          Layer 2
 8--- 7    2     13---14    1v
 |    |    |      |    |
 9    6    3     12   15   18
 |    |    |      |    |    |
10^   5--- 4     11   16---17

Clearance while folding hasn't been checked and should be tried by hand:
cubes that fit in the finished solid may block each other on the way there.

PUZZLE 3 OF 12: Slab
Difficulty 20, from 40 wrong turns and 2 foldings.

DRILLING LIST
End        2  Drill right through, and widen one opening to hide a knot.
Straight   6  Drill right through, from one face to the opposite one.
Elbow     10  Drill to the center from two faces that share an edge.

THREADING LIST
Thread the cubes in this order. The cord is 18 cubes long, plus two knots.
 1 end          2 elbow        3 elbow        4 straight     5 elbow
 6 straight     7 elbow        8 straight     9 elbow       10 elbow
11 straight    12 elbow       13 straight    14 elbow       15 straight
16 elbow       17 elbow       18 end

LAYER DRAWINGS
Seen from above, bottom layer first. Lines show the cord within a layer.
After a cube marked ^ it goes up a layer, and after one marked v it goes down.

Layer 1          Layer 2
14---13---12      5--- 6--- 7
 |         |      |         |
15   18   11      4    1    8
 |    |    |      |    |    |
16---17   10      3--- 2    9v

Clearance while folding hasn't been checked and should be tried by hand:
cubes that fit in the finished solid may block each other on the way there.

PUZZLE 4 OF 12: Slab
Difficulty 26, from 104 wrong turns and 4 foldings.

DRILLING LIST
End        2  Drill right through, and widen one opening to hide a knot.
Straight   5  Drill right through, from one face to the opposite one.
Elbow     11  Drill to the center from two faces that share an edge.

THREADING LIST
Thread the cubes in this order. The cord is 18 cubes long, plus two knots.
 1 end          2 straight     3 elbow        4 straight     5 elbow
 6 elbow        7 elbow        8 elbow        9 elbow       10 elbow
11 straight    12 elbow       13 straight    14 elbow       15 straight
16 elbow       17 elbow       18 end

LAYER DRAWINGS
Seen from above, bottom layer first. Lines show the cord within a layer.
After a cube marked ^ it goes up a layer, and after one marked v it goes down.

Layer 1          Layer 2
 3--- 4--- 5     12---11---10
 |         |      |         |
 2    7^-- 6     13    8--- 9
 |                |
 1   18---17     14---15---16v

Clearance while folding hasn't been checked and should be tried by hand:
cubes that fit in the finished solid may block each other on the way there.

PUZZLE 5 OF 12: Slab
Difficulty 31, from 1,418 wrong turns and 47 foldings.

DRILLING LIST
End        2  Drill right through, and widen one opening to hide a knot.
Straight   0  Drill right through, from one face to the opposite one.
Elbow     16  Drill to the center from two faces that share an edge.

THREADING LIST
Thread the cubes in this order. The cord is 18 cubes long, plus two knots.
 1 end          2 elbow        3 elbow        4 elbow        5 elbow
 6 elbow        7 elbow        8 elbow        9 elbow       10 elbow
11 elbow       12 elbow       13 elbow       14 elbow       15 elbow
16 elbow       17 elbow       18 end

LAYER DRAWINGS
Seen from above, bottom layer first. Lines show the cord within a layer.
After a cube marked ^ it goes up a layer, and after one marked v it goes down.

Layer 1          Layer 2
 7    4^-- 3      6v-- 5    2v
 |                          |
 8^  13^  18      9   14    1
      |    |      |    |
11---12   17     10v  15---16v

Clearance while folding hasn't been checked and should be tried by hand:
cubes that fit in the finished solid may block each other on the way there.

PUZZLE 6 OF 12: Slab
Difficulty 44, from 395 wrong turns and 9 foldings.

DRILLING LIST
End        2  Drill right through, and widen one opening to hide a knot.
Straight   2  Drill right through, from one face to the opposite one.
Elbow     14  Drill to the center from two faces that share an edge.

THREADING LIST
Thread the cubes in this order. The cord is 18 cubes long, plus two knots.
 1 end          2 elbow        3 straight     4 elbow        5 elbow
 6 elbow        7 elbow        8 elbow        9 elbow       10 elbow
11 elbow       12 elbow       13 elbow       14 elbow       15 elbow
16 straight    17 elbow       18 end

LAYER DRAWINGS
Seen from above, bottom layer first. Lines show the cord within a layer.
After a cube marked ^ it goes up a layer, and after one marked v it goes down.

Layer 1          Layer 2
 5   18---17      4v-- 3--- 2
 |         |                |
 6^  11^  16      7   12    1
      |    |      |    |
 9---10   15      8v  13---14v

Clearance while folding hasn't been checked and should be tried by hand:
cubes that fit in the finished solid may block each other on the way there.

PUZZLE 7 OF 12: Slab
Difficulty 53, from 419 wrong turns and 8 foldings.

DRILLING LIST
End        2  Drill right through, and widen one opening to hide a knot.
Straight   5  Drill right through, from one face to the opposite one.
Elbow     11  Drill to the center from two faces that share an edge.

THREADING LIST
Thread the cubes in this order. The cord is 18 cubes long, plus two knots.
 1 end          2 elbow        3 elbow        4 elbow        5 elbow
 6 elbow        7 elbow        8 straight     9 elbow       10 straight
11 elbow       12 straight    13 elbow       14 elbow       15 straight
16 elbow       17 straight    18 end

LAYER DRAWINGS
Seen from above, bottom layer first. Lines show the cord within a layer.
After a cube marked ^ it goes up a layer, and after one marked v it goes down.

Layer 1          Layer 2
 6^   3   14      7    2v  13v
 |    |    |      |    |    |
 5--- 4   15      8    1   12
           |      |         |
18---17---16      9---10---11

Clearance while folding hasn't been checked and should be tried by hand:
cubes that fit in the finished solid may block each other on the way there.

PUZZLE 8 OF 12: Slab
Difficulty 64, from 191 wrong turns and 3 foldings.

DRILLING LIST
End        2  Drill right through, and widen one opening to hide a knot.
Straight   5  Drill right through, from one face to the opposite one.
Elbow     11  Drill to the center from two faces that share an edge.

THREADING LIST
Thread the cubes in this order. The cord is 18 cubes long, plus two knots.
 1 end          2 elbow        3 elbow        4 elbow        5 elbow
 6 straight     7 elbow        8 straight     9 elbow       10 elbow
11 straight    12 elbow       13 straight    14 elbow       15 straight
16 elbow       17 elbow       18 end

LAYER DRAWINGS
Seen from above, bottom layer first. Lines show the cord within a layer.
After a cube marked ^ it goes up a layer, and after one marked v it goes down.

Layer 1          Layer 2
 1--- 2    9^    16---17   10
      |    |      |    |    |
 4--- 3    8     15   18   11
 |         |      |         |
 5--- 6--- 7     14---13---12

Clearance while folding hasn't been checked and should be tried by hand:
cubes that fit in the finished solid may block each other on the way there.

PUZZLE 9 OF 12: Slab
Difficulty 80, from 479 wrong turns and 6 foldings.

DRILLING LIST
End        2  Drill right through, and widen one opening to hide a knot.
Straight   3  Drill right through, from one face to the opposite one.
Elbow     13  Drill to the center from two faces that share an edge.

THREADING LIST
Thread the cubes in this order. The cord is 18 cubes long, plus two knots.
 1 end          2 elbow        3 straight     4 elbow        5 elbow
 6 elbow        7 elbow        8 elbow        9 elbow       10 straight
11 elbow       12 straight    13 elbow       14 elbow       15 elbow
16 elbow       17 elbow       18 end

LAYER DRAWINGS
Seen from above, bottom layer first. Lines show the cord within a layer.
After a cube marked ^ it goes up a layer, and after one marked v it goes down.

Layer 1          Layer 2
 9---10---11      2--- 1   18
 |         |      |         |
 8--- 7   12      3   16---17
      |    |      |    |
 5--- 6   13^     4v  15---14

Clearance while folding hasn't been checked and should be tried by hand:
cubes that fit in the finished solid may block each other on the way there.

PUZZLE 10 OF 12: Slab
Difficulty 100, from 1,796 wrong turns and 18 foldings.

DRILLING LIST
End        2  Drill right through, and widen one opening to hide a knot.
Straight   1  Drill right through, from one face to the opposite one.
Elbow     15  Drill to the center from two faces that share an edge.

THREADING LIST
Thread the cubes in this order. The cord is 18 cubes long, plus two knots.
 1 end          2 elbow        3 elbow        4 elbow        5 elbow
 6 elbow        7 elbow        8 straight     9 elbow       10 elbow
11 elbow       12 elbow       13 elbow       14 elbow       15 elbow
16 elbow       17 elbow       18 end

LAYER DRAWINGS
Seen from above, bottom layer first. Lines show the cord within a layer.
After a cube marked ^ it goes up a layer, and after one marked v it goes down.

Layer 1          Layer 2
15---16^   9^    18---17   10
 |         |                |
14---13    8      1   12v--11
           |      |
 3--- 4^   7      2v   5--- 6v

Clearance while folding hasn't been checked and should be tried by hand:
cubes that fit in the finished solid may block each other on the way there.

PUZZLE 11 OF 12: Slab
Difficulty 124, from 617 wrong turns and 5 foldings.

DRILLING LIST
End        2  Drill right through, and widen one opening to hide a knot.
Straight   4  Drill right through, from one face to the opposite one.
Elbow     12  Drill to the center from two faces that share an edge.

THREADING LIST
Thread the cubes in this order. The cord is 18 cubes long, plus two knots.
 1 end          2 elbow        3 elbow        4 elbow        5 elbow
 6 elbow        7 elbow        8 straight     9 elbow       10 elbow
11 straight    12 elbow       13 elbow       14 straight    15 elbow
16 elbow       17 straight    18 end

LAYER DRAWINGS
Seen from above, bottom layer first. Lines show the cord within a layer.
After a cube marked ^ it goes up a layer, and after one marked v it goes down.

Layer 1          Layer 2
18---17---16      9---10   15v
                  |    |    |
 5--- 4    1      8   11   14
 |    |    |      |    |    |
 6^   3--- 2      7   12---13

Clearance while folding hasn't been checked and should be tried by hand:
cubes that fit in the finished solid may block each other on the way there.

PUZZLE 12 OF 12: Slab
Difficulty 155, from 620 wrong turns and 4 foldings.

DRILLING LIST
End        2  Drill right through, and widen one opening to hide a knot.
Straight   3  Drill right through, from one face to the opposite one.
Elbow     13  Drill to the center from two faces that share an edge.

THREADING LIST
Thread the cubes in this order. The cord is 18 cubes long, plus two knots.
 1 end          2 elbow        3 elbow        4 elbow        5 elbow
 6 elbow        7 straight     8 elbow        9 straight    10 elbow
11 elbow       12 straight    13 elbow       14 elbow       15 elbow
16 elbow       17 elbow       18 end

LAYER DRAWINGS
Seen from above, bottom layer first. Lines show the cord within a layer.
After a cube marked ^ it goes up a layer, and after one marked v it goes down.

Layer 1          Layer 2
10^-- 9--- 8     11    2--- 1
           |      |    |
15---16    7     12    3--- 4
 |    |    |      |         |
14   17^   6     13v  18    5v

Clearance while folding hasn't been checked and should be tried by hand:
cubes that fit in the finished solid may block each other on the way there.
