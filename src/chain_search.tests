import ./board { Board }
import ./explorer { Sizes }
import ./model
import ./plain_search
import ./samples { block, drawn, grown, grown_snugly }
import ./solid { Solid }

type SmallCount = Int where 2 <= it <= 13

fn outcome_for(solid: Solid, seed: u64, max_steps: Size = 1_000_000) -> SearchResult {
  explorer = Explorer.new(Board.new(solid))
  var space = Workspace.new()
  Finder.new(explorer).find(edit space, random.new(seed), max_steps)
}

test "a solid is called impossible just when the model finds no path" (
  seed: u64,
  size: SmallCount,
) {
  solid = grown(seed, size, 3)
  paths = model.whole_paths(solid)
  match outcome_for(solid, seed) {
    :found(folding) =>
      expect paths.has(folding.path) and folding.chain == model.chain_along(folding.path)
    :impossible => expect paths.is_empty()
    :gave_up => panic("a small solid was given up on")
  }
}

test "a search that's cut short never says that a fillable solid is impossible" {
  expect outcome_for(block(3, 3, 3), each(1, 2, 3), each(0..60)) is not :impossible
  expect outcome_for(block(3, 3, 3), 1, 25) is :gave_up
}

test "three lobes can't be filled, though their colors balance and they have no dead end" {
  expect outcome_for(drawn("##.....##\n#########\n....#....\n....##...\n....##..."), 1)
    is :impossible
}

test "large solids are seen to be fillable, so they never wait for a long search" {
  solid = each(block(4, 4, 4), block(1, 8, 8), drawn("##..## ##..## ###### ######\n".repeat(3)))
  explorer = Explorer.new(Board.new(solid))
  expect Finder.new(explorer).prospect() is :fillable
}

test "the search fills a solid that takes up the whole word" {
  expect outcome_for(each(block(4, 4, 4), block(1, 8, 8), block(1, 1, 64)), 1) is :found(_)
}

test "different seeds find every chain of a small solid" {
  solid = block(1, 3, 4)
  var chains = Set.of(model.whole_paths(solid).map(path => model.chain_along(path)))
  for seed in 0..2000 {
    :found(folding) = outcome_for(solid, u64(seed)) else panic("no chain was found")
    _ = chains.swap_remove(folding.chain)
  }

  expect chains.is_empty()
}

// Looking ahead often takes a short search down the paths of a long one.
const all_habits = [
  Habits {},
  Habits { steps_between_looks: 1 },
  Habits { steps_between_looks: 7, patience: 3 },
]

// The two searches have to agree on the path, and on the very step at which the effort runs out.
fn expect_outcome_as_plain(solid: Solid, seed: u64, habits: Habits, max_steps: Size) {
  board = Board.new(solid)
  explorer = Explorer.new(board, Sizes { part: 600 })
  finder = Finder.new(explorer, habits)
  var space = Workspace.new()
  (expected, steps) = plain_search.find(board, random.new(seed), max_steps)
  expect finder.find(edit space, random.new(seed), steps) == expected
  expect finder.find(edit space, random.new(seed), max_steps) == expected
  if steps > 0 {
    expect finder.find(edit space, random.new(seed), steps - 1) is :gave_up
  }
}

type CubeCount = Int where 2 <= it <= 64
type Choice = Int where 0 <= it < 3

test "the search agrees with the plain one on irregular solids" (
  seed: u64,
  size: CubeCount,
  choice: Choice,
) {
  solid = grown_snugly(seed, size)
  expect_outcome_as_plain(solid, seed, all_habits[choice], 3000)
}

test "if one seed shows that a solid is impossible, any other does with the same effort" (
  seed: u64,
  other_seed: u64,
  size: CubeCount,
) {
  solid = grown(seed, size, 4)
  (:impossible, steps) = plain_search.find(Board.new(solid), random.new(seed), 3000) else return
  expect outcome_for(solid, other_seed, steps) is :impossible
}

test "the search agrees with the plain one on large solids, where it often gets lost" {
  set_time_limit(120s)
  solid = each(
    block(4, 4, 4),
    block(1, 8, 8),
    drawn("##..## ##..## ###### ######\n".repeat(3)),
    drawn(
      "###.###.###\n###########\n###.###.###\n....###....\n.....#.....\n....###....\n....###...."
    ),
  )
  expect_outcome_as_plain(solid, u64(each(1..9)), all_habits[each(0..3)], 20_000)
}
