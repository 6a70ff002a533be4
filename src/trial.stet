// Tries each of the guide's own chains in every solid that has as many cubes.
import parallel
import ./board { Board }
import ./chain { OwnChain }
import ./explorer { Explorer, Workspace }
import ./puzzle { Puzzle }
import ./rating { Rater }
import ./route { Route }
import ./solid { Solid }

pub type Reason =
  | no_folding(solid_name: Text)
  | not_rated(solid_name: Text)
  | too_hard(solid_name: Text, difficulty: Size)
  | no_solid(cubes: Int)

pub data Miss { chain_name: Text, reason: Reason }

pub fn Miss.message(self) -> Text {
  match @reason {
    :no_folding(solid_name) => "{@chain_name} doesn't fold into {solid_name}."
    :not_rated(solid_name) =>
      "{@chain_name} wasn't rated in {solid_name}, but may fold into it: try a larger --effort."
    :too_hard(solid_name, difficulty) => "{@chain_name} folds into {solid_name}, but its difficulty of {difficulty.with_commas()} is above --hardest."
    :no_solid(cubes) => "{@chain_name} has {cubes} cubes, and no solid has that many."
  }
}

pub type Outcome = puzzle(Puzzle) | miss(Miss)

// What came of one chain.
pub data Trial { outcomes: List<Outcome> }

// There's one outcome for each solid of the chain's size, in order, or else one that says there's
// no such solid.
pub spec fn Trial.is_of(self, own: OwnChain, solids: [Solid]) -> Bool {
  opaque
  same_size = solids.filter(solid => solid.size() == own.chain.cube_count())
  if same_size.is_empty() {
    return @outcomes is [:miss(miss)]
      and miss.chain_name == own.name
      and miss.reason == :no_solid(own.chain.cube_count())
  }

  @outcomes.size == same_size.size
    and every i, solid in same_size { @outcomes[i].is_of(own, solid) }
}

spec fn Trial.keeps_to(self, solids: [Solid], hardest: Size?) -> Bool {
  every outcome in @outcomes {
    if outcome is :puzzle(puzzle) {
      solids.has(puzzle.solid.value) and not puzzle.is_harder_than(hardest)
    }
  }
}

spec fn Outcome.is_of(self, own: OwnChain, solid: Solid) -> Bool {
  match self {
    :puzzle(puzzle) => puzzle.chain_name == own.name
      and puzzle.route.folding.chain == own.chain
      and puzzle.solid.value == solid
    :miss(miss) => miss.chain_name == own.name
      and miss.reason is :no_folding(name) | :not_rated(name) | :too_hard(name, _)
      and name == solid.name
  }
}

pub fn run_all(chains: [OwnChain], solids: [Solid], effort: Size, hardest: Size?) -> List<Trial> {
  claim result.size == chains.size and every i, own in chains { result[i].is_of(own, solids) }
  claim every trial in result { trial.keeps_to(solids, hardest) }

  parallel.map(chains, own => run(own, solids, effort, hardest))
}

fn run(own: OwnChain, solids: [Solid], effort: Size, hardest: Size?) -> Trial {
  claim result.is_of(own, solids) and result.keeps_to(solids, hardest)

  same_size = solids.filter(solid => solid.size() == own.chain.cube_count())
  if same_size.is_empty() {
    return Trial { outcomes: [miss_of(own, :no_solid(own.chain.cube_count()))] }
  }

  Trial { outcomes: parallel.map(same_size, solid => fold_into(own, solid, effort, hardest)) }
}

fn fold_into(own: OwnChain, solid: Solid, effort: Size, hardest: Size?) -> Outcome {
  claim result.is_of(own, solid)
  claim if result is :puzzle(puzzle) { not puzzle.is_harder_than(hardest) }

  // The outcome is the rater's, for this chain in this solid. A chain is only said not to fold if
  // the rater finished, and counted no folding. It's only called too hard if it is.
  claim last Rater.rate_and_fold(rater, _, rated, max_turns) returned answer
    and rater.solid() == solid
    and rated == own.chain
    and max_turns == effort
    and match result {
      :puzzle(puzzle) => answer is some((rating, some(folding)))
        and puzzle.rating == rating
        and puzzle.route.folding == folding
      :miss(Miss { reason: :no_folding(_), .. }) =>
        answer is some((rating, _)) and rating.foldings == 0
      :miss(Miss { reason: :too_hard(_, difficulty), .. }) => answer is some((rating, some(_)))
        and (difficulty - 1) * rating.foldings < rating.wrong_turns <= difficulty * rating.foldings
        and hardest is some(most)
        and difficulty > most
      :miss(_) => answer is none
    }

  explorer = Explorer.new(Board.new(solid))
  var space = Workspace.new()
  match Rater.new(explorer).rate_and_fold(edit space, own.chain, effort) {
    none => miss_of(own, :not_rated(solid.name))
    some((_, none)) => miss_of(own, :no_folding(solid.name))
    some((rating, some(folding))) => {
      puzzle = Puzzle.new(Frozen.of(copy solid), Route.new(folding), rating, own.name)
      if puzzle.is_harder_than(hardest) {
        return miss_of(own, :too_hard(solid.name, puzzle.difficulty()))
      }

      :puzzle(puzzle)
    }
  }
}

fn miss_of(own: OwnChain, take reason: Reason) -> Outcome {
  :miss(Miss { chain_name: own.name, reason })
}

pub fn puzzles_of(trials: [Trial]) -> List<Puzzle> {
  claim result.size == trials.sum(trial => trial.outcomes.count(outcome => outcome is :puzzle(_)))
  claim every puzzle: Puzzle {
    result.has(puzzle) == any trial in trials { trial.outcomes.has(:puzzle(puzzle)) }
  }

  trials.flat_map(trial => trial.puzzles())
}

pub fn misses_of(trials: [Trial]) -> List<Miss> {
  claim result.size == trials.sum(trial => trial.outcomes.count(outcome => outcome is :miss(_)))
  claim every miss: Miss {
    result.has(miss) == any trial in trials { trial.outcomes.has(:miss(miss)) }
  }

  trials.flat_map(trial => trial.misses())
}

// Returns the names of the solids in which a chain was too hard.
pub fn solids_too_hard(misses: [Miss]) -> Set<Text> {
  var names = Set<Text>()
  for miss in misses {
    if miss.reason is :too_hard(solid_name, _) { _ = names.add(solid_name) }
  }

  names
}

pub fn Trial.has_puzzle(self) -> Bool { @outcomes.any(outcome => outcome is :puzzle(_)) }

fn Trial.puzzles(self) -> List<Puzzle> {
  @outcomes.filter_map(outcome => if outcome is :puzzle(puzzle) { some(copy puzzle) } else { none })
}

pub fn Trial.misses(self) -> List<Miss> {
  claim every outcome in @outcomes {
    if outcome is :miss(miss) { result.has(miss) }
  }

  @outcomes.filter_map(outcome => if outcome is :miss(miss) { some(copy miss) } else { none })
}
