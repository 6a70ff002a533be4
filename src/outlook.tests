import random
import ./model
import ./samples { block, drawn, grown }
import ./solid { Place, Solid }

type SmallCount = Int where 2 <= it <= 14

// Follows a random path, and compares the verdicts after each cube.
fn expect_verdicts_as_in_model(solid: Solid, seed: u64, skipped: Size = 0) {
  board = Board.new(solid)
  var rng = random.new(seed), path = List<Place>(), free = board.all
  var choices = List
    .filled_by(solid.size(), cell => Cell(cell))
    .filter(cell => has(board.starts_by_parity(), cell))
  while rng.choice(choices) is some(head) {
    path.push(solid.places[head])
    free &= ~only(head)
    choices = List
      .filled_by(solid.size(), cell => Cell(cell))
      .filter(cell => has(board.beside(head) & free, cell))
    if path.size <= skipped { continue }

    is_stuck = model.whole_paths(solid, path).is_empty()
    var plenty = 1_000_000, little = rng.below(4)
    expect is_hopeless(board, head, free, edit plenty) == is_stuck
    expect is_stuck or not is_hopeless(board, head, free, edit little)
  }
}

test "a path is hopeless just when the model can't finish it" (seed: u64, size: SmallCount) {
  expect_verdicts_as_in_model(grown(seed, size, 3), seed)
}

test "well into a larger solid, a path is hopeless just when the model can't finish it" {
  set_time_limit(120s)
  expect_verdicts_as_in_model(each(block(3, 3, 3), block(1, 5, 6)), u64(each(0..20)), skipped: 12)
}

test "a solid's prospect is as in the model, or unclear for lack of patience" (
  seed: u64,
  size: SmallCount,
  little: u8,
) {
  solid = grown(seed, size, 3)
  expected = if model.whole_paths(solid).is_empty() { Prospect.hopeless } else { :fillable }
  expect prospect_of(Board.new(solid), 1_000_000) == expected
  expect [expected, :unclear].has(prospect_of(Board.new(solid), little % 16))
}

type LargeCount = Int where 40 <= it <= 64

test "a large solid that has a path is never called hopeless" (seed: u64, size: LargeCount) {
  solid = samples.filled_by(samples.winding(seed, size, 5))
  expect prospect_of(Board.new(solid), 100) is not :hopeless
}

test "two lobes are hopeless, though the board sees nothing wrong" {
  board = Board.new(drawn("....#....\n....#....\n#########\n##.....##"))
  var patience = 100
  expect board.is_open(board.all & ~only(0), 0, only(0), board.all)
  expect is_hopeless(board, 0, board.all & ~only(0), edit patience)
}

test "a solid that fills the word isn't called hopeless" {
  board = Board.new(each(block(4, 4, 4), block(1, 8, 8), block(1, 1, 64)))
  var patience = 100_000
  expect not is_hopeless(board, 63, board.all & ~only(63), edit patience) and patience > 0
}
