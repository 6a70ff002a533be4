import ./folding { Folding }
import ./model
import ./plain_rating
import ./plain_search
import ./rating { Rating }
import ./samples { block, drawn, grown, spelled }

const usual = Settings { tries: 300, effort: 100_000, easiest: 0, seed: 1 }

fn difficulties(survey: Survey) -> List<Size> { survey.puzzles.map(puzzle => puzzle.difficulty()) }

// A Survey has no `==`, since its routes have a field that's only for proofs.
fn contents(survey: Survey) -> (Text, Size, Size, List<(Folding, Rating)>) {
  puzzles = survey.puzzles.map(puzzle => (puzzle.folding(), puzzle.rating))
  (survey.solid_name, survey.found, survey.rated, puzzles)
}

test "difficulty is wrong turns for each folding, rounded up" {
  pair = run(block(1, 1, 2), usual).puzzles[0]
  expect Puzzle.new(pair.solid, pair.route, Rating { foldings: 3, wrong_turns: 9 }).difficulty()
    == 3
  expect Puzzle.new(pair.solid, pair.route, Rating { foldings: 3, wrong_turns: 10 }).difficulty()
    == 4
}

test "over several batches, a small solid's chains are each found once and rated as in the model" {
  solid = block(1, 3, 4)
  var chain_count = 0, expected = Set<Size>()
  for chain, paths in model.whole_paths(solid).group_by(path => model.chain_along(path)) {
    if chain.runs() > chain.runs().reversed() { continue }
    chain_count += 1
    expected.add(model.count_wrong_turns(solid, chain).ceil_div(model.count_different(paths)))
  }

  survey = run(solid, Settings { ..usual, tries: tries_per_batch + 10 })
  expect survey.found == chain_count and survey.rated == chain_count
  expect difficulties(survey) == expected.keys().sorted()
}

test "a seed repeats its survey, and another gives a different one" {
  cube = block(3, 3, 3)
  few = Settings { ..usual, tries: 20 }
  expect contents(run(cube, few)) == contents(run(cube, few))
  expect contents(run(cube, few)) != contents(run(cube, Settings { ..few, seed: 2 }))
}

test "each puzzle has its own chain's rating, though some chains in between couldn't be rated" {
  cube = block(3, 3, 3)
  survey = run(cube, Settings { ..usual, effort: 600 })
  expect 2 * chains_per_workspace < survey.rated < survey.found - 2 * chains_per_workspace

  rater = plain_rating.Rater.new(Board.new(cube))
  for puzzle in survey.puzzles {
    expect rater.rate(puzzle.folding().chain, 600)?.0 == puzzle.rating
  }
}

test "chains below the easiest that's wanted are left out" {
  all = difficulties(run(block(2, 2, 3), usual))
  expect difficulties(run(block(2, 2, 3), Settings { ..usual, easiest: all[3] })) == all[3..]
}

test "chains above the hardest that's wanted are left out, but still counted" {
  plain = run(block(2, 2, 3), usual)
  all = difficulties(plain)
  capped = run(block(2, 2, 3), Settings { ..usual, hardest: each(all[3], all[4] - 1) })
  expect difficulties(capped) == all[..4]
  expect capped.found == plain.found and capped.rated == plain.rated
}

test "the guide's own chains are counted, but aren't offered as new" {
  solid = block(2, 2, 3)
  plain = run(solid, usual)
  is_reversed = each(false, true)
  offered = plain.puzzles.map(puzzle => puzzle.folding().chain)
  chains = offered.map(chain => OwnChain {
    name: "Red",
    chain: if is_reversed { chain.reversed() } else { chain },
  })

  survey = run(solid, usual, Stock { chains })
  expect survey.found == plain.found and survey.rated == plain.rated
  for puzzle in survey.puzzles {
    chain = puzzle.folding().chain
    expect not offered.has(chain) and not offered.has(chain.reversed())
  }
}

test "a longer chain with its elbows in the same places doesn't keep a new one out" {
  stock = Stock { chains: [OwnChain { name: "Red", chain: spelled("ESS") }] }
  expect run(drawn("###\n#.."), usual, stock).puzzles.size == 1
}

test "a solid with no puzzle fails with the reason" {
  expect run(drawn("##.##"), usual) fails :in_pieces
  expect run(drawn("###\n.#."), usual) fails :unbalanced
  expect run(drawn("####\n.##."), usual).found == 1
  expect run(drawn(".#..\n####\n..#."), usual) fails :no_path
  expect run(block(3, 3, 3), Settings { ..usual, effort: 20 }) fails :none_found
  expect run(block(3, 3, 3), Settings { ..usual, effort: 30 }) fails :none_rated
  expect run(block(2, 2, 2), Settings { ..usual, easiest: 1000 }) fails :all_too_easy
}

test "the reason names just the limits that barred a chain" {
  brick = block(2, 2, 3)
  expect difficulties(run(brick, usual))[..2] == [1, 6]
  expect run(brick, Settings { ..usual, hardest: 0 }) fails :all_too_hard
  expect run(brick, Settings { ..usual, easiest: 2, hardest: 5 }) fails :none_in_range
  expect run(brick, Settings { ..usual, easiest: 1000, hardest: 1000 }) fails :all_too_easy
}

type Reach = Int where 1 <= it <= 2

// A path through a slab with odd sides has both ends on its corners' color. The bar meets each slab
// on the other color, which only a long search can show to be hopeless. A whole batch of such
// searches would take this test far past its time limit.
test "more tries don't make it take longer to show that a solid can't be filled" (
  slab: Reach,
  bar: Reach,
  seed: Int,
) {
  rows = List.filled_by(5, row => {
    "#######" + (if row == 1 { "#" } else { "." }).repeat(2 * bar) + "#".repeat(2 * slab + 1)
  })

  settings = Settings { ..usual, tries: Size.largest(), effort: Size.largest(), seed }
  expect run(drawn(rows.join("\n")), settings) fails :no_path
}

type CubeCount = Int where 12 <= it <= 30

// Returns a solid that only a search can show to be unfillable, and the steps that it takes.
fn stuck_solid(seed: u64, size: CubeCount) -> (Solid, Int) {
  var rng = random.new(seed)
  loop {
    solid = grown(u64(rng.below(1 << 32)), size, 4)
    (outcome, steps) = plain_search.find(Board.new(solid), random.new(seed), 3000)
    if outcome is :impossible and steps > 1 { return (solid, steps) }
  }
}

test "tries that are each too short still show that a solid can't be filled, if there are enough" (
  seed: u64,
  size: CubeCount,
) {
  (solid, steps) = stuck_solid(seed, size)
  effort = each(1, steps / 2, steps - 1)
  expect run(solid, Settings { ..usual, tries: steps.ceil_div(effort), effort }) fails :no_path
  expect run(solid, Settings { ..usual, tries: Size.largest(), effort }) fails :no_path
}

test "a solid has just the chains that its tries find, even if the first gives up" (
  seed: u64,
  size: CubeCount,
  spare_steps: u8,
) {
  path = samples.winding(seed, size, 4)
  solid = samples.filled_by(path)
  settings = Settings { ..usual, tries: 20, effort: size + spare_steps % 32 }
  var chains = Set<u64>()
  for i in 0..settings.tries {
    (outcome, _) = plain_search.find(Board.new(solid), random.stream(1, i), settings.effort)
    if outcome is :found(folding) { chains.add(folding.chain.key()) }
  }

  survey = run(solid, settings) catch obstacle {
    expect obstacle == if chains.is_empty() { Obstacle.none_found } else { :none_rated }
    return
  }

  expect survey.found == chains.size
}

test "a solid whose prospect is unclear still gets the long search" {
  solid = drawn("""
    ........  ........  ........  ..###...  ..###...
    ####....  ####....  ........  ..###...  ..###...
    ####.###  ########  .....###  ..######  ..###...
    ####....  ####....  ........  ........  ........
    """)
  explorer = Explorer.new(Board.new(solid))
  expect Finder.new(explorer).prospect() is :unclear
  expect run(solid, usual) fails :no_path
  expect run(solid, Settings { ..usual, tries: 2 }) fails :none_found
}

test "a solid whose prospect is unclear keeps its chains, if it has any" {
  solid = drawn("""
    .#..  .#..  ....  ....  ....
    .###  .#..  ##..  ##..  ##..
    .#.#  .#..  ##..  ##..  ##..
    ....  .#..  .#..  ....  ....
    ....  .#..  .#..  ....  ....
    ....  ###.  ###.  ###.  ....
    ....  ###.  ###.  ###.  ....
    ....  ###.  ###.  ###.  ....
    ....  ###.  ###.  ###.  ....
    """)
  explorer = Explorer.new(Board.new(solid))
  expect Finder.new(explorer).prospect() is :unclear
  expect run(solid, Settings { ..usual, tries: 40 }).found == 5
}
