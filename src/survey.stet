// Collects and rates many chains for one solid, on all cores.
import parallel
import random
import ./board { Board }
import ./chain { Chain, OwnChain }
import ./chain_search { Finder }
import ./explorer { Explorer, Workspace }
import ./folding { can_be_filled }
import ./paths
import ./puzzle { Puzzle, has_difficulty, none_harder }
import ./rating { Rater }
import ./route { Route }
import ./solid { Solid }

// Working in batches keeps a long survey from holding all of its foldings at once.
const tries_per_batch = 4096

// More chains would save little in setting up, and share the work less evenly among the cores.
const chains_per_workspace = 8

// The most partial paths to spend on showing that a solid can't be filled, if --effort is lower.
// That takes a few seconds.
const settling_effort = 100_000_000

pub data Settings {
  tries: Size,            // how many times to look for a chain
  effort: Size,           // the most partial paths to spend on finding one chain, or on rating one
  easiest: Size,          // the least difficulty that's wanted
  hardest: Size? = none,  // the greatest, if there's a limit
  seed: Int,
}

fn Settings.allows(self, puzzle: Puzzle) -> Bool {
  puzzle.difficulty() >= @easiest and not puzzle.is_harder_than(@hardest)
}

// The guide's own chains, and the puzzles that they gave.
pub data Stock {
  chains: List<OwnChain> = [],
  puzzles: List<Puzzle> = [],
  too_hard_in: Set<Text> = Set(),  // the solids in which --hardest barred a puzzle, by name
}

pub fn Stock.has_puzzle_in(self, solid: Solid) -> Bool {
  claim if result { can_be_filled(solid) }

  @puzzles.any(puzzle => puzzle.solid.value == solid)
}

pub spec fn Stock.has_chain(self, chain: Chain) -> Bool {
  opaque
  any own in @chains {
    own.chain.joints == chain.joints or own.chain.joints == chain.joints.reversed()
  }
}

fn Stock.has_chain_of(self, puzzle: Puzzle) -> Bool {
  claim result == @has_chain(puzzle.route.folding.chain)

  if @chains.is_empty() { return false }  // This saves unpacking the folding.
  chain = puzzle.folding().chain
  @chains.any(own => own.chain.is_like(chain))
}

pub table Obstacle | message: Str {
  in_pieces        | "no chain can fill it, since its cubes aren't all joined face to face"
  unbalanced       | "no chain can fill it, since on a chessboard's colors it has too many cubes of one"
  no_path          | "no chain can fill it, since every path through it gets stuck"
  none_found       | "no chain was found, but one may exist: try a larger --effort"
  none_rated       | "every chain that was found took too long to rate: try a larger --effort"
  all_too_easy     | "every chain that was rated is easier than --easiest"
  all_too_hard     | "every chain that was rated is harder than --hardest"
  none_in_range    | "every chain that was rated is easier than --easiest or harder than --hardest"
  no_own_puzzle    | "none of your chains gave a puzzle in it"
  own_too_hard     | "none of your chains gave a puzzle in it that --hardest allows"
}

// The others say that the solid can't be filled.
pub spec fn Obstacle.leaves_hope(self) -> Bool {
  self is :none_found | :none_rated | :all_too_easy | :all_too_hard | :none_in_range
    | :no_own_puzzle | :own_too_hard
}

claim every obstacle: Obstacle {
  obstacle.leaves_hope() == not obstacle.message.starts_with("no chain can fill it")
}

pub data Survey {
  solid_name: Text,
  has_searched: Bool = true,
  found: Size = 0,  // how many different chains, counting one that's turned end for end once
  rated: Size = 0,  // how many of those could be rated with the effort allowed
  puzzles: List<Puzzle> = [],  // a new one for each difficulty, from the easiest
}

// It has a puzzle, unless the guide has. They all fold into this solid, and all their chains are
// new.
pub spec fn Survey.is_of(self, solid: Solid, stock: Stock) -> Bool {
  @solid_name == solid.name
    and (not @puzzles.is_empty() or stock.has_puzzle_in(solid))
    and every puzzle in @puzzles { puzzle.solid.value == solid and is_new(puzzle, stock) }
}

pub spec fn is_new(puzzle: Puzzle, stock: Stock) -> Bool {
  not puzzle.is_own() and not stock.has_chain(puzzle.route.folding.chain)
}

// It's too easy, too hard, or has one of the guide's chains.
spec fn is_unwanted(puzzle: Puzzle, settings: Settings, stock: Stock) -> Bool {
  puzzle.difficulty() < settings.easiest
    or puzzle.is_harder_than(settings.hardest)
    or stock.has_chain(puzzle.route.folding.chain)
}

// Each puzzle that's been rated is unwanted, or is as hard as one of these.
spec fn covers_all_rated(kept: [Puzzle], settings: Settings, stock: Stock) -> Bool {
  every rate_batch returned batch {
    every puzzle in batch {
      is_unwanted(puzzle, settings, stock) or has_difficulty(kept, puzzle.difficulty())
    }
  }
}

// Fails with an Obstacle if the solid has no puzzle, either new or of the guide's.
pub fn run(solid: Solid, settings: Settings, stock: Stock = Stock {}) -> Survey {
  claim if succeeds { result.is_of(solid, stock) }
  claim if succeeds { none_harder(result.puzzles, settings.hardest) }
  claim if stock.has_puzzle_in(solid) { succeeds }

  // Nobody is told that a solid can't be filled when it can.
  claim if fails obstacle and can_be_filled(solid) { obstacle.leaves_hope() }

  // Of the new chains that are rated and are within both limits, one of each difficulty is kept. A
  // solid is never left out if there's such a chain.
  claim if succeeds { covers_all_rated(result.puzzles, settings, stock) }
  claim if fails obstacle and obstacle.leaves_hope() { covers_all_rated([], settings, stock) }

  has_own_puzzle = stock.has_puzzle_in(solid)
  ending = search(solid, settings, stock)
  match ending {
    :no_tries if has_own_puzzle => Survey { solid_name: solid.name, has_searched: false }
    :tried(tally) if has_own_puzzle or not tally.kept.puzzles.is_empty() => Survey {
      solid_name: solid.name,
      found: tally.found,
      rated: tally.rated,
      puzzles: tally.kept.from_easiest(),
    }
    else => fail obstacle_for(ending, is_own_too_hard: stock.too_hard_in.has(solid.name))
  }
}

// How the search of a solid ended.
type Ending =
  | no_tries  // None were asked for.
  | in_pieces
  | unbalanced
  | stuck         // One search went down every path, and none filled the solid.
  | hopeless      // Every try would give up, though it isn't proved that there's no path.
  | tried(Tally)  // Every try was made.

// What came of a solid's tries.
type Tally {
  found: Size = 0,
  rated: Size = 0,
  has_too_easy: Bool = false,
  has_too_hard: Bool = false,
  kept: Selection = Selection {},
}

// Chooses the reason for leaving out a solid that has no puzzle. The first arm that fits gives it.
fn obstacle_for(ending: Ending, is_own_too_hard: Bool) -> Obstacle {
  claim result.leaves_hope() == not ending.rules_out_chains()

  match ending {
    :no_tries if is_own_too_hard => :own_too_hard
    :no_tries => :no_own_puzzle
    :in_pieces => :in_pieces
    :unbalanced => :unbalanced
    :stuck => :no_path
    :hopeless => :none_found
    :tried(tally) if tally.found == 0 => :none_found
    :tried(tally) if tally.rated == 0 => :none_rated
    :tried(tally) if not (tally.has_too_hard or is_own_too_hard) => :all_too_easy
    :tried(tally) if not tally.has_too_easy => :all_too_hard
    :tried(_) => :none_in_range
  }
}

spec fn Ending.rules_out_chains(self) -> Bool { self is :in_pieces | :unbalanced | :stuck }

// Makes the solid's tries, unless something cheaper shows that they'd find nothing.
fn search(solid: Solid, settings: Settings, stock: Stock) -> Ending {
  claim if result.rules_out_chains() { not can_be_filled(solid) }
  claim if result is :hopeless { not stock.has_puzzle_in(solid) }
  claim if result is :no_tries | :hopeless { rate_batch never called }
  claim if result is :tried(tally) { tally.kept.is_of(solid, settings, stock) }
  claim if result is :tried(tally) { covers_all_rated(tally.kept.puzzles, settings, stock) }

  if settings.tries == 0 { return :no_tries }

  proof paths.folding_has_a_start(solid)
  board = Board.new(solid)
  if not board.is_one_piece() { return :in_pieces }
  if board.starts_by_parity() == 0 { return :unbalanced }

  // If one try shows that there's no path, they all do, and a batch doesn't stop at the first to
  // show it. So make one try by itself first.
  explorer = Explorer.new(board)
  finder = Finder.new(explorer)
  first_try = make_try(finder, random.stream(settings.seed, 0), settings.effort)
  if first_try is :impossible { return :stuck }
  if first_try is :gave_up and not stock.has_puzzle_in(solid) {
    if settle(finder, settings) is some(ending) { return ending }
  }

  collect(Frozen.of(copy solid), finder, Rater.new(explorer), settings, stock)
}

// Returns how the search ends if no try could succeed, or none if the tries are worth making. Tries
// that give up all cover much the same ground, so this puts their effort into one long search,
// which may get to the end.
fn settle(finder: Finder, settings: Settings) -> Ending? {
  claim result is none | some(:stuck | :hopeless)
  claim if result is some(:stuck) { not can_be_filled(finder.solid()) }

  prospect = finder.prospect()
  if prospect is :fillable { return none }

  long_effort = Size(min(i128(settings.tries) * settings.effort, settling_effort))
  if long_effort > settings.effort {
    if prospect is :unclear and few_tries_get_anywhere(finder, settings, long_effort) {
      return none
    }

    // If it finds a chain, that isn't used, since a solid only has those that its own tries find.
    long_try = make_try(finder, random.stream(settings.seed, 0), long_effort)
    if long_try is :impossible { return some(:stuck) }
  }

  if prospect is :hopeless { some(:hopeless) } else { none }
}

// The long search has just one core, and is wasted on a solid that has a chain. So the first few
// tries go before it, on all cores. Together they get half of its effort, so even on one core they
// add no more than half to the wait if they all give up.
fn few_tries_get_anywhere(finder: Finder, settings: Settings, long_effort: Size) -> Bool {
  few = Settings { ..settings, tries: long_effort / settings.effort / 2 }
  try_batch(finder, few, 0).any(each_try => each_try is not :gave_up)
}

// Makes every try, and rates each different chain that they find.
fn collect(
  solid: Frozen<Solid>,
  finder: Finder,
  rater: Rater,
  settings: Settings,
  stock: Stock,
) -> Ending {
  proved require finder.solid() == solid.value and rater.solid() == solid.value
  claim result is :tried(_) or (result is :stuck and not can_be_filled(solid.value))
  claim if result is :tried(tally) { tally.kept.is_of(solid.value, settings, stock) }
  claim if result is :tried(tally) { covers_all_rated(tally.kept.puzzles, settings, stock) }

  var tally = Tally {}, seen_chains = Set<u64>()
  for first in 0..settings.tries by tries_per_batch {
    invariant tally.kept.is_of(solid.value, settings, stock)
    invariant every rate_batch returned batch { tally.kept.covers(batch, settings, stock) }

    tries = try_batch(finder, settings, first)
    if tries.any(each_try => each_try is :impossible) { return :stuck }

    fresh = drop_repeats(tries, edit seen_chains)
    tally.add(fresh.size, rate_batch(rater, solid, fresh, settings.effort), settings, stock)
  }

  :tried(tally)
}

// Returns the chains that haven't been seen before, either way round.
fn drop_repeats(take tries: List<Try>, edit seen_chains: Set<u64>) -> List<Found> {
  claim every found in result { (old tries).has(:found(found)) }

  var fresh = List<Found>()
  for each_try in take tries {
    if each_try is :found(found) and seen_chains.add(found.chain.key()) { fresh.push(found) }
  }

  fresh
}

fn Tally.add(edit self, found: Size, rated: [Puzzle], settings: Settings, stock: Stock) {
  @found += found
  @rated += rated.size
  if rated.any(puzzle => puzzle.difficulty() < settings.easiest) { @has_too_easy = true }
  if rated.any(puzzle => puzzle.is_harder_than(settings.hardest)) { @has_too_hard = true }
  @kept.add(rated, settings, stock)
}

// The first new puzzle of each difficulty.
type Selection { puzzles: List<Puzzle> = [], difficulties: Set<Int> = Set() }
  claim every difficulty in @difficulties { has_difficulty(@puzzles, difficulty) }

// They all fold into this solid, have new chains and aren't too hard.
spec fn Selection.is_of(self, solid: Solid, settings: Settings, stock: Stock) -> Bool {
  none_harder(@puzzles, settings.hardest)
    and every puzzle in @puzzles { puzzle.solid.value == solid and is_new(puzzle, stock) }
}

// It has the difficulty of each puzzle in the batch that's wanted.
spec fn Selection.covers(self, batch: [Puzzle], settings: Settings, stock: Stock) -> Bool {
  every puzzle in batch {
    is_unwanted(puzzle, settings, stock) or @difficulties.has(puzzle.difficulty())
  }
}

fn Selection.add(edit self, batch: [Puzzle], settings: Settings, stock: Stock) {
  claim every puzzle in @puzzles {
    (old @puzzles).has(puzzle) or (batch.has(puzzle) and not is_unwanted(puzzle, settings, stock))
  }

  claim every difficulty in old @difficulties { @difficulties.has(difficulty) }
  claim @covers(batch, settings, stock)

  for puzzle in batch {
    if not settings.allows(puzzle) or @difficulties.has(puzzle.difficulty()) { continue }
    if stock.has_chain_of(puzzle) { continue }
    _ = @difficulties.add(puzzle.difficulty())
    @puzzles.push(puzzle)
  }
}

fn Selection.from_easiest(self) -> List<Puzzle> {
  claim result.size == @puzzles.size
  claim every puzzle in result { @puzzles.has(puzzle) }
  claim every difficulty in @difficulties { has_difficulty(result, difficulty) }

  @puzzles.sorted_by(puzzle => puzzle.difficulty())
}

// What came of one search for a chain. Its folding is packed, since a batch holds thousands.
type Try = found(Found) | gave_up | impossible

type Found { chain: Chain, route: Route }
  claim @chain == @route.folding.chain

spec fn Try.is_true_of(self, solid: Solid) -> Bool {
  match self {
    :found(found) => found.route.folding.solid == solid
    :gave_up => true
    :impossible => not can_be_filled(solid)
  }
}

// Each try has a generator of its own, so the result doesn't depend on the number of cores.
fn try_batch(finder: Finder, settings: Settings, first: Size) -> List<Try> {
  claim every each_try in result { each_try.is_true_of(finder.solid()) }

  parallel.filled_by(min(tries_per_batch, settings.tries - first), i => {
    make_try(finder, random.stream(settings.seed, first + i), settings.effort)
  })
}

fn make_try(finder: Finder, take rng: random.Rng, effort: Size) -> Try {
  claim result.is_true_of(finder.solid())

  var space = Workspace.new()
  match finder.find(edit space, rng, effort) {
    :found(folding) => :found(Found { chain: folding.chain, route: Route.new(folding) })
    :gave_up => :gave_up
    :impossible => :impossible
  }
}

// Leaves out the chains that take too much effort to rate.
fn rate_batch(rater: Rater, solid: Frozen<Solid>, batch: [Found], effort: Size) -> List<Puzzle> {
  proved require rater.solid() == solid.value
  proved require every found in batch { found.route.folding.solid == solid.value }
  claim every puzzle in result { puzzle.solid.value == solid.value and not puzzle.is_own() }

  parallel
    .map(batch.chunks(chains_per_workspace).list(), few => rate_few(rater, solid, few, effort))
    .flatten()
}

fn rate_few(rater: Rater, solid: Frozen<Solid>, few: [Found], effort: Size) -> List<Puzzle> {
  proved require rater.solid() == solid.value
  proved require every found in few { found.route.folding.solid == solid.value }
  claim every puzzle in result { puzzle.solid.value == solid.value and not puzzle.is_own() }

  // A folding gets the rating of its own chain, in its own solid.
  claim before Puzzle.new(_, route, rating) {
    last Rater.rate(judge, _, rated, _) returned some(rating)
      and judge.solid() == route.folding.solid
      and rated == route.folding.chain
  }

  var space = Workspace.new(), puzzles = List<Puzzle>()
  for found in few {
    rating = rater.rate(edit space, found.chain, effort) else continue
    puzzles.push(Puzzle.new(solid, found.route, rating))
  }

  puzzles
}
