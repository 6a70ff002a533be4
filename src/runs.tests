import ./samples { block }

test "in a square of 3 by 3, a run of 2 goes from a corner to a corner" {
  runs = Runs.new(Board.new(block(1, 3, 3)), 2)
  expect runs.stops[0] == only(2) | only(6) and runs.stops[4] == 0
  expect runs.rays[0].filled[0] == 0b110 and runs.rays[0].filled[1] == off_the_board

  // A path that came along the top row has to turn down the side.
  expect runs.all_onward[stance_of(0, 1)] == only(3) | only(6)
  expect runs.onward[stance_of(0, 1)].count(cells => cells != off_the_board) == 1
}

test "a move can follow any stance but the one along its own axis" {
  runs = Runs.new(Board.new(block(3, 3, 3)), 1)
  for direction in 0..direction_count {
    moves = runs.moves_to[runs.rays[13].stops[direction]].filter(move => head_of(move.first) == 13)
    for came in 0..direction_count {
      count = moves.count(move => move.first <= stance_of(13, came) <= move.last)
      expect count == Int(came / 2 != direction / 2)
    }
  }
}
