import ./model
import ./samples { drawn, puzzle_with }

test "a puzzle gives back the folding that it was made from" {
  solid = drawn("### .#.\n### .#.")
  for path in model.whole_paths(solid) {
    folding = Folding.along(solid, path) else panic("the model's path doesn't fill the solid")
    expect puzzle_with(folding, Rating { foldings: 1, wrong_turns: 0 }).folding() == folding
  }
}
