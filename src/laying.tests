import random
import ./board { Board, direction_count, only }
import ./runs { axis_count, head_of }
import ./samples { block }

// Tells whether a run that follows an elbow fits, by stepping along it.
fn has_room(board: Board, stance: Stance, length: Size, free: Cells) -> Bool {
  for direction in 0..direction_count {
    if direction / 2 == stance % axis_count { continue }
    var cell = head_of(stance), laid = 0
    while board.neighbor(cell, direction) is some(next) and only(next) & free != 0 {
      (cell, laid) = (next, laid + 1)
    }

    if laid >= length { return true }
  }

  false
}

// From the middle of each of the last three solids, a run of 2 can go four ways around one axis.
test "laying a run keeps just the boards that have room for this run and the next" (seed: u64) {
  board = Board.new(each(block(4, 4, 4), block(2, 5, 5), block(5, 2, 5), block(5, 5, 2)))
  length = each(1, 2, 3)
  var rng = random.new(seed), jobs = List<Job>(), boards = List<Cells>()
  var expected = List<Cells>(), turns = 0
  for to in 0..axis_count * board.solid.size() {
    (start, laid) = (boards.size, only(head_of(to)))
    for _ in 0..rng.below(3 * lanes) {
      var free: Cells = 0
      for cell in 0..board.solid.size() {
        if rng.chance(0.7) { free |= only(cell) }
      }

      boards.push(free)
      if free & laid == 0 { continue }
      turns += 1
      if has_room(board, to, length, free & ~laid) { expected.push(free & ~laid) }
    }

    jobs.push(Job { start, end: boards.size, laid, to })
  }

  boards.grow_by(lanes, board.all)
  var out = List.filled(boards.size, Cells(0))
  next = Runs.new(board, length)
  done = lay(jobs, boards, edit out, next, boards.size)
  expect done.jobs == jobs.size and done.turns == turns and out[..done.size] == expected
}
