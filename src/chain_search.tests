import ./model
import ./samples { block, drawn, grown }
import ./solid { Solid }

type SmallCount = Int where 2 <= it <= 13

fn outcome_for(solid: Solid, seed: u64, max_steps: Size = 1_000_000) -> Outcome {
  find(Board.new(solid), random.new(seed), max_steps)
}

test "a solid is called impossible just when the model finds no path" (
  seed: u64,
  size: SmallCount,
) {
  solid = grown(seed, size, 3)
  paths = model.whole_paths(solid)
  match outcome_for(solid, seed) {
    :found(folding) =>
      expect paths.has(folding.path) and folding.chain == model.chain_along(folding.path)
    :impossible => expect paths.is_empty()
    :gave_up => panic("a small solid was given up on")
  }
}

test "a search that's cut short never says that a fillable solid is impossible" {
  expect outcome_for(block(3, 3, 3), each(1, 2, 3), each(0..60)) is not :impossible
  expect outcome_for(block(3, 3, 3), 1, 25) is :gave_up
}

test "three lobes can't be filled, though their colors balance and they have no dead end" {
  expect outcome_for(drawn("##.....##\n#########\n....#....\n....##...\n....##..."), 1)
    is :impossible
}

test "it fills a whole word" {
  expect outcome_for(each(block(4, 4, 4), block(1, 8, 8), block(1, 1, 64)), 1) is :found(_)
}

test "different seeds find every chain of a small solid" {
  solid = block(1, 3, 4)
  var chains = Set.of(model.whole_paths(solid).map(path => model.chain_along(path)))
  for seed in 0..2000 {
    :found(folding) = outcome_for(solid, u64(seed)) else panic("no chain was found")
    _ = chains.swap_remove(folding.chain)
  }

  expect chains.is_empty()
}
