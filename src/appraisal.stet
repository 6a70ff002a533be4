// Appraises each of the guide's own chains, by rating it in every solid that has as many cubes.
import parallel
import ./board { Board }
import ./chain { OwnChain }
import ./explorer { Explorer, Workspace }
import ./puzzle { Puzzle }
import ./rating { Rater }
import ./route { Route }
import ./solid { Solid }

pub type Reason =
  | no_folding(solid_name: Text)
  | not_rated(solid_name: Text)
  | too_hard(solid_name: Text, difficulty: Size)
  | no_solid(cubes: Int)

pub data Miss { chain_name: Text, reason: Reason }

pub fn Miss.message(self) -> Text {
  match @reason {
    :no_folding(solid_name) => "{@chain_name} doesn't fold into {solid_name}."
    :not_rated(solid_name) =>
      "{@chain_name} wasn't rated in {solid_name}, but may fold into it: try a larger --effort."
    :too_hard(solid_name, difficulty) => "{@chain_name} folds into {solid_name}, but its difficulty of {difficulty.with_commas()} is above --hardest."
    :no_solid(cubes) => "{@chain_name} has {cubes} cubes, and no solid has that many."
  }
}

// What came of one chain in one solid.
pub type Verdict = puzzle(Puzzle) | miss(Miss)

// What came of one chain in all the solids.
pub data Appraisal { verdicts: List<Verdict> }

// There's one verdict for each solid of the chain's size, in order, or else one that says there's
// no such solid.
pub spec fn Appraisal.is_of(self, own: OwnChain, solids: [Solid]) -> Bool {
  opaque
  same_size = solids.filter(solid => solid.size() == own.chain.cube_count())
  if same_size.is_empty() {
    return @verdicts is [:miss(miss)]
      and miss.chain_name == own.name
      and miss.reason == :no_solid(own.chain.cube_count())
  }

  @verdicts.size == same_size.size
    and every i, solid in same_size { @verdicts[i].is_of(own, solid) }
}

spec fn Appraisal.keeps_to(self, solids: [Solid], hardest: Size?) -> Bool {
  every verdict in @verdicts {
    if verdict is :puzzle(puzzle) {
      solids.has(puzzle.solid.value) and not puzzle.is_harder_than(hardest)
    }
  }
}

spec fn Verdict.is_of(self, own: OwnChain, solid: Solid) -> Bool {
  match self {
    :puzzle(puzzle) => puzzle.chain_name == own.name
      and puzzle.route.folding.chain == own.chain
      and puzzle.solid.value == solid
    :miss(miss) => miss.chain_name == own.name
      and miss.reason is :no_folding(name) | :not_rated(name) | :too_hard(name, _)
      and name == solid.name
  }
}

pub fn run_all(
  chains: [OwnChain],
  solids: [Solid],
  effort: Size,
  hardest: Size?,
) -> List<Appraisal> {
  claim result.size == chains.size and every i, own in chains { result[i].is_of(own, solids) }
  claim every appraisal in result { appraisal.keeps_to(solids, hardest) }

  parallel.map(chains, own => run(own, solids, effort, hardest))
}

fn run(own: OwnChain, solids: [Solid], effort: Size, hardest: Size?) -> Appraisal {
  claim result.is_of(own, solids) and result.keeps_to(solids, hardest)

  same_size = solids.filter(solid => solid.size() == own.chain.cube_count())
  if same_size.is_empty() {
    return Appraisal { verdicts: [miss_of(own, :no_solid(own.chain.cube_count()))] }
  }

  Appraisal { verdicts: parallel.map(same_size, solid => fold_into(own, solid, effort, hardest)) }
}

fn fold_into(own: OwnChain, solid: Solid, effort: Size, hardest: Size?) -> Verdict {
  claim result.is_of(own, solid)
  claim if result is :puzzle(puzzle) { not puzzle.is_harder_than(hardest) }

  // The verdict is the rater's, for this chain in this solid. A chain is only said not to fold if
  // the rater finished, and counted no folding. It's only called too hard if it is.
  claim last Rater.rate_and_fold(rater, _, rated, max_turns) returned answer
    and rater.solid() == solid
    and rated == own.chain
    and max_turns == effort
    and match result {
      :puzzle(puzzle) => answer is some((rating, some(folding)))
        and puzzle.rating == rating
        and puzzle.route.folding == folding
      :miss(Miss { reason: :no_folding(_), .. }) =>
        answer is some((rating, _)) and rating.foldings == 0
      :miss(Miss { reason: :too_hard(_, difficulty), .. }) => answer is some((rating, some(_)))
        and (difficulty - 1) * rating.foldings < rating.wrong_turns <= difficulty * rating.foldings
        and hardest is some(most)
        and difficulty > most
      :miss(_) => answer is none
    }

  explorer = Explorer.new(Board.new(solid))
  var space = Workspace.new()
  match Rater.new(explorer).rate_and_fold(edit space, own.chain, effort) {
    none => miss_of(own, :not_rated(solid.name))
    some((_, none)) => miss_of(own, :no_folding(solid.name))
    some((rating, some(folding))) => {
      puzzle = Puzzle.new(Frozen.of(copy solid), Route.new(folding), rating, own.name)
      if puzzle.is_harder_than(hardest) {
        return miss_of(own, :too_hard(solid.name, puzzle.difficulty()))
      }

      :puzzle(puzzle)
    }
  }
}

fn miss_of(own: OwnChain, take reason: Reason) -> Verdict {
  :miss(Miss { chain_name: own.name, reason })
}

pub fn puzzles_of(appraisals: [Appraisal]) -> List<Puzzle> {
  claim result.size
    == appraisals.sum(appraisal => appraisal.verdicts.count(verdict => verdict is :puzzle(_)))
  claim every puzzle: Puzzle {
    result.has(puzzle) == any appraisal in appraisals { appraisal.verdicts.has(:puzzle(puzzle)) }
  }

  appraisals.flat_map(appraisal => appraisal.puzzles())
}

pub fn misses_of(appraisals: [Appraisal]) -> List<Miss> {
  claim result.size
    == appraisals.sum(appraisal => appraisal.verdicts.count(verdict => verdict is :miss(_)))
  claim every miss: Miss {
    result.has(miss) == any appraisal in appraisals { appraisal.verdicts.has(:miss(miss)) }
  }

  appraisals.flat_map(appraisal => appraisal.misses())
}

// Returns the names of the solids in which a chain was too hard.
pub fn solids_too_hard(misses: [Miss]) -> Set<Text> {
  var names = Set<Text>()
  for miss in misses {
    if miss.reason is :too_hard(solid_name, _) { _ = names.add(solid_name) }
  }

  names
}

pub fn Appraisal.has_puzzle(self) -> Bool { @verdicts.any(verdict => verdict is :puzzle(_)) }

fn Appraisal.puzzles(self) -> List<Puzzle> {
  @verdicts.filter_map(verdict => if verdict is :puzzle(puzzle) { some(copy puzzle) } else { none })
}

pub fn Appraisal.misses(self) -> List<Miss> {
  claim every verdict in @verdicts {
    if verdict is :miss(miss) { result.has(miss) }
  }

  @verdicts.filter_map(verdict => if verdict is :miss(miss) { some(copy miss) } else { none })
}
