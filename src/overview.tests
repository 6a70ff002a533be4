import ./folding { Folding }
import ./rating { Rating }
import ./samples { filled_by, own_puzzle_of, places, puzzle_of, puzzle_with }

test "the overview gives the order, and owns up to a big step, a short series and a lost solid" {
  puzzles = [puzzle_of("Rod", 10), puzzle_of("Rod", 20), puzzle_of("Tall tower", 1041)]
  surveys = [
    Survey { solid_name: "Rod", found: 2, rated: 2 },
    Survey { solid_name: "Tall tower", found: 1500, rated: 9 },
  ]
  left_out = [LeftOut { solid_name: "Pair\u{7}", obstacle: :in_pieces }]
  expect write(Plan { puzzles, goal: Goal { length: 4, max_step: 100 }, surveys, left_out }) == """
    FOLDING CHAINS OF CUBES, FROM EASY TO HARD

    No.  Solid       Cubes  Wrong turns  Foldings  Difficulty     Step
      1  Rod             2           10         1          10
      2  Rod             2           20         1          20    +100%
      3  Tall tower      2        1,041         1       1,041  +5,105%

    A wrong turn fits in the solid, but leads to no folding. Difficulty is the wrong
    turns for each folding. Rotated, mirrored and end-for-end copies count once.

    DRILLING LIST FOR THE WHOLE SERIES
    End       6  Drill right through, and widen one opening to hide a knot.
    Straight  0  Drill right through, from one face to the opposite one.
    Elbow     0  Drill to the center from two faces that share an edge.

    NOTES
    - Pair\u{fffd} is left out: no chain can fill it, since its cubes aren't all joined
      face to face.
    - The series has only 3 puzzles of the 4 asked for, since no more difficulties
      were found that --easiest allows.
    - Puzzle 3 is a big step, of over 100%. No chain was found to go before it, but
      more --tries or another solid may give one.
    - Rod: 2 chains found and rated.
    - Tall tower: 1,500 chains found, and 9 rated. The rest need a larger --effort.

    Clearance while folding hasn't been checked and should be tried by hand:
    cubes that fit in the finished solid may block each other on the way there.

    """
}

test "a step is noted just when it's over the limit" {
  goal = Goal { length: 2, max_step: 50 }
  expect shortcomings([puzzle_of("a", 1000), puzzle_of("a", 1500)], goal, false).is_empty()
  expect shortcomings([puzzle_of("a", 1000), puzzle_of("a", 1501)], goal, false).size == 1
}

test "the series' drilling list adds up its different chains" {
  puzzles = ["000 001 002 003", "000 001 002 012 011 010", "000 001"].map(digits => {
    path = places(digits)
    folding = Folding.along(filled_by(path), path) else panic("no folding")
    puzzle_with(folding, Rating { foldings: 1, wrong_turns: 1 })
  })

  text = write(Plan { puzzles, goal: Goal { length: 3, max_step: 100 } })
  expect ["End       6 ", "Straight  4 ", "Elbow     2 "].all(row => text.contains(row))
}

test "the guide's own chain is named in the table, and isn't drilled again" {
  text = lists([puzzle_of("Rod", 1), own_puzzle_of("Rod", 2, "Red\u{1b}")])
  expect text.contains("  2  Rod, with Red") and not text.has(0x1b)
  expect text.contains("End       2 ")
}
