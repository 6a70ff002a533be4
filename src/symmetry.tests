import ./model
import ./samples { Likeness, block, doubled, drawn, filled_by, winding }

test "familiar solids have their known numbers of symmetries, less the identity" {
  expect all_of(block(4, 4, 4)).size == 48 - 1
  expect all_of(block(2, 3, 3)).size == 16 - 1
  expect all_of(block(2, 3, 4)).size == 8 - 1
  expect all_of(drawn("### ...\n### .#.\n### ...")).size == 8 - 1
  expect all_of(drawn("### #..\n#.. ...")).size == 2 - 1
  expect all_of(drawn("### ..#\n#.. ...")).size == 2 - 1  // A half turn swaps its two legs.
  expect all_of(drawn("### .#.\n#.. ...")).is_empty()
}

test "a mirror that moves no cube of a flat solid doesn't count" {
  expect all_of(block(1, 3, 3)).size == 8 - 1
  expect all_of(block(1, 1, 3)) == [[2, 1, 0]]
}

test "gaps around the drawing make no difference" {
  expect all_of(drawn(".... ....\n.... ..##\n.... ..#.")) == all_of(drawn("##\n#."))
}

type HalfCount = Int where 1 <= it <= 32

// The model knows nothing of the grid's axes, and takes any motion that keeps every distance.
test "the symmetries are those that the model finds" (
  seed: u64,
  half: HalfCount,
  likeness: Likeness,
) {
  solid = filled_by(doubled(winding(seed, half, 4), 4, likeness))
  found = all_of(solid).map(symmetry => symmetry.map(cell => solid.places[cell]))
  expect not found.is_empty() and Set.of(found + [solid.places]) == Set.of(model.motions(solid))
}
