// Collects and rates many chains for one solid, on all cores.
import parallel
import random
import ./board { Board }
import ./chain { Chain, OwnChain }
import ./chain_search { Finder }
import ./explorer { Explorer, Workspace }
import ./folding { can_be_filled }
import ./paths
import ./puzzle { Puzzle, has_difficulty, none_harder }
import ./rating { Rater }
import ./route { Route }
import ./solid { Solid }

// Working in batches keeps a long survey from holding all of its foldings at once.
const tries_per_batch = 4096

// More chains would save little in setting up, and share the work less evenly among the cores.
const chains_per_workspace = 8

// The most partial paths to spend on showing that a solid can't be filled, if --effort is lower.
// That takes a few seconds.
const settling_effort = 100_000_000

pub data Settings {
  tries: Size,            // how many times to look for a chain
  effort: Size,           // the most partial paths to spend on finding one chain, or on rating one
  easiest: Size,          // the least difficulty that's wanted
  hardest: Size? = none,  // the greatest, if there's a limit
  seed: Int,
}

fn Settings.allows(self, puzzle: Puzzle) -> Bool {
  puzzle.difficulty() >= @easiest and not puzzle.is_harder_than(@hardest)
}

// The guide's own chains, and the puzzles that they gave.
pub data Stock {
  chains: List<OwnChain> = [],
  puzzles: List<Puzzle> = [],
  too_hard_in: Set<Text> = Set(),  // the solids in which --hardest barred a puzzle, by name
}

pub fn Stock.has_puzzle_in(self, solid: Solid) -> Bool {
  claim if result { can_be_filled(solid) }

  @puzzles.any(puzzle => puzzle.solid.value == solid)
}

pub spec fn Stock.has_chain(self, chain: Chain) -> Bool {
  opaque
  any own in @chains {
    own.chain.joints == chain.joints or own.chain.joints == chain.joints.reversed()
  }
}

fn Stock.has_chain_of(self, puzzle: Puzzle) -> Bool {
  claim result == @has_chain(puzzle.route.folding.chain)

  if @chains.is_empty() { return false }  // This saves unpacking the folding.
  chain = puzzle.folding().chain
  @chains.any(own => own.chain.is_like(chain))
}

pub table Obstacle | message: Str {
  in_pieces        | "no chain can fill it, since its cubes aren't all joined face to face"
  unbalanced       | "no chain can fill it, since on a chessboard's colors it has too many cubes of one"
  no_path          | "no chain can fill it, since every path through it gets stuck"
  none_found       | "no chain was found, but one may exist: try a larger --effort"
  none_rated       | "every chain that was found took too long to rate: try a larger --effort"
  all_too_easy     | "every chain that was rated is easier than --easiest"
  all_too_hard     | "every chain that was rated is harder than --hardest"
  none_in_range    | "every chain that was rated is easier than --easiest or harder than --hardest"
  no_own_puzzle    | "none of your chains gave a puzzle in it"
  own_too_hard     | "none of your chains gave a puzzle in it that --hardest allows"
}

// The others say that the solid can't be filled.
pub spec fn Obstacle.leaves_hope(self) -> Bool {
  self is :none_found | :none_rated | :all_too_easy | :all_too_hard | :none_in_range
    | :no_own_puzzle | :own_too_hard
}

claim every obstacle: Obstacle {
  obstacle.leaves_hope() == not obstacle.message.starts_with("no chain can fill it")
}

pub data Survey {
  solid_name: Text,
  has_searched: Bool = true,
  found: Size = 0,  // how many different chains, counting one that's turned end for end once
  rated: Size = 0,  // how many of those could be rated with the effort allowed
  puzzles: List<Puzzle> = [],  // a new one for each difficulty, from the easiest
}

// It has a puzzle, unless the guide has. They all fold into this solid, and all their chains are
// new.
pub spec fn Survey.is_of(self, solid: Solid, stock: Stock) -> Bool {
  @solid_name == solid.name
    and (not @puzzles.is_empty() or stock.has_puzzle_in(solid))
    and every puzzle in @puzzles { puzzle.solid.value == solid and is_new(puzzle, stock) }
}

pub spec fn is_new(puzzle: Puzzle, stock: Stock) -> Bool {
  not puzzle.is_own() and not stock.has_chain(puzzle.route.folding.chain)
}

pub fn run(solid: Solid, settings: Settings, stock: Stock = Stock {}) -> Survey {
  claim if succeeds { result.is_of(solid, stock) }
  claim if succeeds { none_harder(result.puzzles, settings.hardest) }
  claim if stock.has_puzzle_in(solid) { succeeds }

  // Nobody is told that a solid can't be filled when it can.
  claim if fails obstacle and can_be_filled(solid) { obstacle.leaves_hope() }

  if settings.tries == 0 {
    if stock.has_puzzle_in(solid) {
      return Survey { solid_name: solid.name, has_searched: false }
    }

    if stock.too_hard_in.has(solid.name) { fail Obstacle.own_too_hard }
    fail Obstacle.no_own_puzzle
  }

  proof paths.folding_has_a_start(solid)
  board = Board.new(solid)
  if not board.is_one_piece() { fail Obstacle.in_pieces }
  if board.starts_by_parity() == 0 { fail Obstacle.unbalanced }

  explorer = Explorer.new(board)
  collect(Frozen.of(copy solid), Finder.new(explorer), Rater.new(explorer), settings, stock)
}

fn collect(
  solid: Frozen<Solid>,
  finder: Finder,
  rater: Rater,
  settings: Settings,
  stock: Stock,
) -> Survey {
  proved require finder.solid() == solid.value and rater.solid() == solid.value
  claim if succeeds { result.is_of(solid.value, stock) }
  claim if succeeds { none_harder(result.puzzles, settings.hardest) }
  claim if stock.has_puzzle_in(solid.value) { succeeds }
  claim if fails obstacle and can_be_filled(solid.value) { obstacle.leaves_hope() }

  // Of the new chains that are rated and aren't too easy or too hard, one of each difficulty is
  // kept.
  claim if succeeds {
    every rate_batch returned batch {
      every puzzle in batch {
        puzzle.difficulty() < settings.easiest
          or puzzle.is_harder_than(settings.hardest)
          or stock.has_chain(puzzle.route.folding.chain)
          or has_difficulty(result.puzzles, puzzle.difficulty())
      }
    }
  }

  // A solid is never left out if one of its new chains was rated, and is within both limits.
  claim if fails obstacle and obstacle.leaves_hope() {
    every rate_batch returned batch {
      every puzzle in batch {
        puzzle.difficulty() < settings.easiest
          or puzzle.is_harder_than(settings.hardest)
          or stock.has_chain(puzzle.route.folding.chain)
      }
    }
  }

  // If one try shows that there's no path, they all do, and a batch doesn't stop at its first
  // failure. So make one try by itself first.
  first_try = find_one(finder, random.stream(settings.seed, 0), settings.effort)
  if first_try is none and not stock.has_puzzle_in(solid.value) { settle(finder, settings) }

  var seen_chains = Set<u64>(), rated: Size = 0, kept = Selection {}
  var has_too_easy = false, has_too_hard = stock.too_hard_in.has(solid.name)
  for first in 0..settings.tries by tries_per_batch {
    invariant none_harder(kept.puzzles, settings.hardest)
    invariant every puzzle in kept.puzzles {
      puzzle.solid.value == solid.value and is_new(puzzle, stock)
    }

    invariant every rate_batch returned batch {
      every puzzle in batch {
        puzzle.difficulty() < settings.easiest
          or puzzle.is_harder_than(settings.hardest)
          or stock.has_chain(puzzle.route.folding.chain)
          or kept.difficulties.has(puzzle.difficulty())
      }
    }

    var fresh = List<Found>()
    for outcome in take find_batch(finder, settings, first) {
      if outcome is some(found) and seen_chains.add(found.chain.key()) { fresh.push(found) }
    }

    puzzles = rate_batch(rater, solid, fresh, settings.effort)
    rated += puzzles.size
    kept.add(puzzles, settings, stock)
    if puzzles.any(puzzle => puzzle.difficulty() < settings.easiest) { has_too_easy = true }
    if puzzles.any(puzzle => puzzle.is_harder_than(settings.hardest)) { has_too_hard = true }
  }

  if kept.puzzles.is_empty() and not stock.has_puzzle_in(solid.value) {
    if seen_chains.is_empty() { fail Obstacle.none_found }
    if rated == 0 { fail Obstacle.none_rated }
    if not has_too_hard { fail Obstacle.all_too_easy }
    if not has_too_easy { fail Obstacle.all_too_hard }
    fail Obstacle.none_in_range
  }

  Survey { solid_name: solid.name, found: seen_chains.size, rated, puzzles: kept.from_easiest() }
}

// Fails if it finds that no try could succeed. Tries that give up all cover much the same ground,
// so this puts their effort into one search, which may get to the end.
fn settle(finder: Finder, settings: Settings) {
  claim if fails obstacle and can_be_filled(finder.solid()) { obstacle.leaves_hope() }

  prospect = finder.prospect()
  if prospect is :fillable { return }

  effort = Size(min(i128(settings.tries) * settings.effort, settling_effort))
  if effort > settings.effort {
    // The long search has just one core, so first see whether a few tries can find a chain.
    few = Settings { ..settings, tries: effort / settings.effort / 2 }
    if prospect is :unclear and find_batch(finder, few, 0).any(found => found is not none) {
      return
    }

    _ = find_one(finder, random.stream(settings.seed, 0), effort)
  }

  if prospect is :hopeless { fail Obstacle.none_found }
}

// The first new puzzle of each difficulty.
type Selection { puzzles: List<Puzzle> = [], difficulties: Set<Int> = Set() }
  claim every difficulty in @difficulties { has_difficulty(@puzzles, difficulty) }

fn Selection.add(edit self, batch: [Puzzle], settings: Settings, stock: Stock) {
  claim every puzzle in @puzzles {
    (old @puzzles).has(puzzle)
      or (batch.has(puzzle)
        and settings.allows(puzzle)
        and not stock.has_chain(puzzle.route.folding.chain))
  }

  claim every difficulty in old @difficulties { @difficulties.has(difficulty) }
  claim every puzzle in batch {
    puzzle.difficulty() < settings.easiest
      or puzzle.is_harder_than(settings.hardest)
      or stock.has_chain(puzzle.route.folding.chain)
      or @difficulties.has(puzzle.difficulty())
  }

  for puzzle in batch {
    if not settings.allows(puzzle) or @difficulties.has(puzzle.difficulty()) { continue }
    if stock.has_chain_of(puzzle) { continue }
    _ = @difficulties.add(puzzle.difficulty())
    @puzzles.push(puzzle)
  }
}

fn Selection.from_easiest(self) -> List<Puzzle> {
  claim result.size == @puzzles.size
  claim every puzzle in result { @puzzles.has(puzzle) }
  claim every difficulty in @difficulties { has_difficulty(result, difficulty) }

  @puzzles.sorted_by(puzzle => puzzle.difficulty())
}

type Found { chain: Chain, route: Route }
  claim @chain == @route.folding.chain

// Each try has a generator of its own, so the result doesn't depend on the number of cores.
fn find_batch(finder: Finder, settings: Settings, first: Size) -> List<Found?> {
  claim if fails obstacle { obstacle is :no_path and not can_be_filled(finder.solid()) }
  claim if succeeds {
    every outcome in result {
      if outcome is some(found) { found.route.folding.solid == finder.solid() }
    }
  }

  parallel.filled_by(min(tries_per_batch, settings.tries - first), i => {
    find_one(finder, random.stream(settings.seed, first + i), settings.effort)
  })
}

fn find_one(finder: Finder, take rng: random.Rng, effort: Size) -> Found? {
  claim if fails obstacle { obstacle is :no_path and not can_be_filled(finder.solid()) }
  claim if succeeds and result is some(found) { found.route.folding.solid == finder.solid() }

  var space = Workspace.new()
  match finder.find(edit space, rng, effort) {
    :found(folding) => Found { chain: folding.chain, route: Route.new(folding) }
    :gave_up => none
    :impossible => fail Obstacle.no_path
  }
}

// Leaves out the chains that take too much effort to rate.
fn rate_batch(rater: Rater, solid: Frozen<Solid>, batch: [Found], effort: Size) -> List<Puzzle> {
  proved require rater.solid() == solid.value
  proved require every found in batch { found.route.folding.solid == solid.value }
  claim every puzzle in result { puzzle.solid.value == solid.value and not puzzle.is_own() }

  parallel
    .map(batch.chunks(chains_per_workspace).list(), few => rate_few(rater, solid, few, effort))
    .flatten()
}

fn rate_few(rater: Rater, solid: Frozen<Solid>, few: [Found], effort: Size) -> List<Puzzle> {
  proved require rater.solid() == solid.value
  proved require every found in few { found.route.folding.solid == solid.value }
  claim every puzzle in result { puzzle.solid.value == solid.value and not puzzle.is_own() }

  // A folding gets the rating of its own chain, in its own solid.
  claim before Puzzle.new(_, route, rating) {
    last Rater.rate(judge, _, rated, _) returned some(rating)
      and judge.solid() == route.folding.solid
      and rated == route.folding.chain
  }

  var space = Workspace.new(), puzzles = List<Puzzle>()
  for found in few {
    rating = rater.rate(edit space, found.chain, effort) else continue
    puzzles.push(Puzzle.new(solid, found.route, rating))
  }

  puzzles
}
