import random
import ./chain { Joint }
import ./explorer { Sizes }
import ./model
import ./plain_rating
import ./plain_search
import ./samples {
  Likeness, block, doubled, drawn, filled_by, grown, grown_snugly, spelled, winding,
}
import ./solid { Place, Solid }

const plenty = 1_000_000_000

type SmallCount = Int where 2 <= it <= 11

fn rating_of(solid: Solid, letters: Str, max_turns: Size = plenty) -> Rating? {
  explorer = Explorer.new(Board.new(solid))
  var space = Workspace.new()
  Rater.new(explorer).rate(edit space, spelled(letters), max_turns)
}

test "the ratings of small chains are as they were counted by hand" {
  expect rating_of(block(1, 1, 2), "") == Rating { foldings: 1, wrong_turns: 0 }

  // The only wrong turn is to start in the middle.
  expect rating_of(block(1, 1, 3), "S") == Rating { foldings: 1, wrong_turns: 1 }
  expect rating_of(block(1, 1, 3), "E") == Rating { foldings: 0, wrong_turns: 3 }
  expect rating_of(block(2, 2, 2), "EEEEEE")?.foldings == 3
}

test "the snake cube that toy shops sell has one folding" {
  expect rating_of(block(3, 3, 3), "SESESESEEEESESEEESEESEEES")?.foldings == 1
}

test "a run can be as long as the word" {
  expect rating_of(block(1, 1, 64), "S".repeat(62)) == Rating { foldings: 1, wrong_turns: 31 }
}

test "a search that's cut short gives no rating, and never a partial one" {
  full = rating_of(block(2, 2, 3), "SEEEEESEEE")
  ratings = List.filled_by(200, max_turns => rating_of(block(2, 2, 3), "SEEEEESEEE", max_turns))
  expect ratings[0] is none and ratings[199] is not none
  expect ratings.all(rating => rating is none or rating == full)
}

// Compares both counts with the model's, for every chain that fills the solid.
fn expect_ratings_as_in_model(solid: Solid) {
  explorer = Explorer.new(Board.new(solid))
  rater = Rater.new(explorer)
  var space = Workspace.new()
  for chain, paths in model.whole_paths(solid).group_by(path => model.chain_along(path)) {
    expect rater.rate(edit space, chain, plenty) == Rating {
      foldings: model.count_different(paths),
      wrong_turns: model.count_wrong_turns(solid, chain),
    }
  }
}

test "ratings agree with the model on irregular solids" (seed: u64, size: SmallCount) {
  expect_ratings_as_in_model(grown(seed, size, 3))
}

test "ratings agree with the model on symmetric solids" {
  expect_ratings_as_in_model(
    each(
      block(2, 2, 2),
      block(2, 2, 3),
      block(1, 4, 4),
      block(1, 3, 5),
      drawn("###\n#.#\n###"),
      drawn("## #.\n## ##"),
      drawn("### .#.\n### .#."),
      drawn("### #.#\n### #.#"),
    )
  )
}

// The model shares no board, symmetries or pruning with the rater. It's slower to count wrong
// turns, so those are only compared if there are few. Returns the rating, or none if the model gave
// up.
fn expect_path_rated_as_in_model(path: [Place], sizes: Sizes) -> Rating? {
  (solid, chain) = (filled_by(path), model.chain_along(path))
  foldings = try model.foldings_of(solid, chain, 1_000_000)
  explorer = Explorer.new(Board.new(solid), sizes)
  var space = Workspace.new()
  rating = Rater.new(explorer).rate(edit space, chain, plenty) else panic("it ran out of turns")
  expect rating.foldings == model.count_different(foldings)
  if rating.wrong_turns <= 2000 {
    expect rating.wrong_turns == model.count_wrong_turns(solid, chain)
  }

  rating
}

type LargeCount = Int where 12 <= it <= 64

test "ratings agree with the model on large irregular solids" (
  seed: u64,
  size: LargeCount,
  choice: Choice,
) {
  set_time_limit(120s)
  _ = expect_path_rated_as_in_model(winding(seed, size, 5), all_sizes[choice])
}

test "ratings agree with the model on large solids whose halves are alike" (
  seed: u64,
  size: LargeCount,
  likeness: Likeness,
  choice: Choice,
) {
  set_time_limit(120s)
  _ = expect_path_rated_as_in_model(
    doubled(winding(seed, size / 2, 4), 4, likeness),
    all_sizes[choice],
  )
}

test "the model doesn't give up on these windings of 64 cubes" {
  half = winding(1, 32, 4)
  path = each(
    winding(1, 64, 5),
    doubled(half, 4, :mirrored),
    doubled(half, 4, :half_turned),
    doubled(half, 4, :inverted),
  )
  expect expect_path_rated_as_in_model(path, Sizes {}) is not none
}

test "ratings agree with the model on large, regular solids, where a chain may have many foldings" {
  set_time_limit(120s)
  solids = [
    block(2, 2, 7),
    block(2, 3, 5),
    block(2, 4, 4),
    block(1, 8, 8),
    drawn("### ### ###\n#.# #.# #.#\n### ### ###"),
    drawn("#### ###. ##.. #...\n".repeat(2)),
  ]

  var with_many = 0
  for solid in solids {
    ratings = List.filled_by(10, seed => seed).filter_map(seed => {
      :found(folding) =
        plain_search.find(Board.new(solid), random.new(u64(seed)), 2000).0 else return none
      expect_path_rated_as_in_model(folding.path, all_sizes[seed % 3])
    })

    expect ratings.size >= 3
    with_many += ratings.count(rating => rating.foldings > 1)
  }

  expect with_many >= 10
}

test "a run that's too long for the solid fits nowhere" {
  expect rating_of(block(1, 2, 3), "SSSS") == Rating { foldings: 0, wrong_turns: 2 }
}

// Small parts and a sieve for every level take a small search down the paths of a large one.
const all_sizes = [Sizes {}, Sizes { part: 1, sifted: 1000 }, Sizes { part: 40, sifted: 1 }]

// The two raters have to agree on the counts, and on the very turn at which the effort runs out.
fn expect_rating_as_plain(solid: Solid, chain: Chain, sizes: Sizes, max_turns: Size) {
  board = Board.new(solid)
  explorer = Explorer.new(board, sizes)
  rater = Rater.new(explorer)
  var space = Workspace.new()
  (expected, turns) = plain_rating.Rater.new(board).rate(chain, max_turns) else {
    expect rater.rate(edit space, chain, max_turns) is none
    return
  }

  expect rater.rate(edit space, chain, turns - 1) is none
  expect rater.rate(edit space, chain, turns) == expected
}

fn expect_found_chain_rated_as_plain(solid: Solid, seed: u64, sizes: Sizes, max_turns: Size) {
  if plain_search.find(Board.new(solid), random.new(seed), 2000).0 is :found(folding) {
    expect_rating_as_plain(solid, folding.chain, sizes, max_turns)
  }
}

type CubeCount = Int where 2 <= it <= 64
type Choice = Int where 0 <= it < 3

test "ratings agree with the plain rater's on irregular solids" (
  seed: u64,
  size: CubeCount,
  choice: Choice,
) {
  solid = grown_snugly(seed, size)
  expect_found_chain_rated_as_plain(solid, seed, all_sizes[choice], 3000)
}

test "ratings agree with the plain rater's on any chain, even one that's the same both ways" (
  is_straight: [Bool; 16],
  is_mirrored: Bool,
  choice: Choice,
) {
  joints = List.filled_by(16, i => {
    if is_straight[if is_mirrored { min(i, 15 - i) } else { i }] and i % 3 != 1 {
      Joint.straight
    } else {
      :elbow
    }
  })

  expect_rating_as_plain(block(2, 3, 3), Chain { joints }, all_sizes[choice], plenty)
}

test "ratings agree with the plain rater's on large symmetric solids" {
  set_time_limit(120s)
  solid = each(
    block(3, 3, 4),
    block(4, 4, 4),
    block(1, 6, 7),
    block(2, 2, 8),
    block(2, 5, 5),
    drawn("#### ###. ##.. #...\n".repeat(4)),
    drawn("##..## ##..## ###### ######\n".repeat(3)),

    // Paths stay in the mirror plane for a long time here, and then leave it.
    drawn("..... ##### .....\n".repeat(3) + "##... ##### ##...\n".repeat(2)),
  )
  expect_found_chain_rated_as_plain(solid, each(1, 2, 3), all_sizes[each(0, 2)], 30_000)
}

// Collects the chain along each whole path that begins with this one, facing its lesser way.
fn collect_chains(cube: Board, edit path: List<Cell>, free: Cells, edit chains: Set<Chain>) {
  head = path[path.size - 1]
  if free == 0 {
    chain = model.chain_along(path.map(cell => cube.solid.places[cell]))
    chains.add(if chain.runs() <= chain.reversed().runs() { chain } else { chain.reversed() })
    return
  }

  for direction in 0..direction_count {
    next = cube.neighbor(head, direction) else continue
    left = free & ~only(next)
    if left == free or not cube.is_open(left, next, only(next), cube.ends_by_parity(path[0])) {
      continue
    }

    path.push(next)
    collect_chains(cube, edit path, left, edit chains)
    _ = path.pop()
  }
}

// These counts are well known, from Jaap Scherphuis's analysis of the snake cube.
test "the 3 by 3 by 3 cube has 11,487 chains and 51,704 foldings, and 3,658 chains fold one way" {
  set_time_limit(120s)
  cube = Board.new(block(3, 3, 3))

  // Every path is a copy of one that starts in one of these ways, at a corner or a face's center.
  var chains = Set<Chain>()
  for (first, second) in [(0, 1), (4, 1), (4, 13)] {
    var path: List<Cell> = [first, second]
    collect_chains(cube, edit path, cube.all & ~only(first) & ~only(second), edit chains)
  }

  explorer = Explorer.new(cube)
  rater = Rater.new(explorer)
  var space = Workspace.new()
  foldings = chains.filter_map(chain => rater.rate(edit space, chain, plenty)?.foldings)
  expect (foldings.size, foldings.sum(), foldings.count(count => count == 1))
    == (11_487, 51_704, 3658)
}

// `paths` are all the ways that the chain can lie, as the model has them.
fn expect_earliest_of(paths: [List<Place>], rater: Rater, chain: Chain) {
  var space = Workspace.new()
  (rating, folding) =
    rater.rate_and_fold(edit space, chain, plenty) else panic("it ran out of turns")
  expect rater.rate(edit space, chain, plenty) == rating
  expect folding?.path == paths.min()
}

// Tries every chain of the solid's size, whether or not it folds.
fn expect_folded_as_in_model(solid: Solid) {
  explorer = Explorer.new(Board.new(solid))
  rater = Rater.new(explorer)
  var by_chain = model.whole_paths(solid).group_by(path => model.chain_along(path))
  for elbows in 0..1 << (solid.size() - 2) {
    joints = List.filled_by(solid.size() - 2, i => Joint.all[(elbows >> i) & 1])
    expect_earliest_of(by_chain.get_or_insert(Chain { joints }, []), rater, Chain { joints })
  }
}

test "any chain gets its earliest folding in an irregular solid, if it has one" (
  seed: u64,
  size: SmallCount,
) {
  expect_folded_as_in_model(grown(seed, size, 3))
}

test "any chain gets its earliest folding in a symmetric solid, and none in an unfillable one" {
  expect_folded_as_in_model(
    each(
      block(1, 1, 2),
      block(5, 1, 1),
      block(2, 2, 2),
      block(2, 2, 3),
      block(3, 2, 2),
      block(3, 1, 4),
      drawn("###\n#.#\n###"),
      drawn("### ##. #..\n### ##. #.."),
      drawn("#.#"),
      drawn("##.##\n##.##"),
      drawn("###\n.#."),
    )
  )
}

test "a long chain gets its earliest folding, from either end or with one joint changed" (
  seed: u64,
  size: LargeCount,
  likeness: Likeness?,
  joint: u8,
) {
  set_time_limit(120s)
  path = if likeness is some(halves) {
    doubled(winding(seed, size / 2, 4), 4, halves)
  } else {
    winding(seed, size, 5)
  }

  (solid, wound) = (filled_by(path), model.chain_along(path))
  var joints = copy wound.joints
  at = Int(joint) % joints.size
  joints[at] = if joints[at] is :elbow { :straight } else { :elbow }

  explorer = Explorer.new(Board.new(solid))
  for chain in [wound, wound.reversed(), Chain { joints }] {
    paths = model.foldings_of(solid, chain, 300_000) else continue
    expect_earliest_of(paths, Rater.new(explorer), chain)
  }
}
