import random
import ./board { Board }
import ./model
import ./plain_search
import ./samples { block, drawn, puzzle_with }

test "a puzzle gives back the folding that it was made from" {
  solid = drawn("### .#.\n### .#.")
  for path in model.whole_paths(solid) {
    folding = Folding.along(solid, path) else panic("the model's path doesn't fill the solid")
    expect puzzle_with(folding, Rating { foldings: 1, wrong_turns: 0 }).folding() == folding
  }
}

test "a puzzle gives back a folding of 64 cubes, or one that's more than a byte from the margin" {
  solid = each(block(4, 4, 4), block(1, 8, 8), drawn("{".".repeat(300)}###\n".repeat(3)))
  (outcome, _) = plain_search.find(Board.new(solid), random.new(each(1, 2, 3)), 1_000_000)
  :found(folding) = outcome else panic("no chain was found")
  expect puzzle_with(folding, Rating { foldings: 1, wrong_turns: 0 }).folding() == folding
}
