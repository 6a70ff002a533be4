// Finds chains that fill a solid, by looking for random paths through all of its cubes.
import random
import ./board { Cell, only }
import ./explorer { Explorer, Turn, Workspace }
import ./folding { Folding, can_be_filled }
import ./outlook { Prospect }
import ./paths { can_start_at }
import ./runs { Runs, stance_of }
import ./solid { Solid }
import ./walk { Terrain, Walk }

// How many guesses to make for each pair of ends. More would leave hardly fewer solids unclear.
const patience_for_ends = 1000

pub type SearchResult = found(Folding) | impossible | gave_up

// These only change the speed.
pub data Habits {
  steps_between_looks: Size = 1000,  // the least that a walk goes before it looks ahead again
  patience: Size = 1000,             // how many guesses one look may make
} where steps_between_looks >= 1

// The tables for one solid, which all of its searches share.
pub type Finder { explorer: read Explorer, terrain: Terrain, steps: Runs, habits: Habits }
  claim @terrain.solid() == @explorer.board.solid

pub fn Finder.new(explorer: Explorer, habits: Habits = Habits {}) -> Finder {
  claim result.solid() == explorer.board.solid

  Finder {
    explorer,
    terrain: Terrain.new(explorer.board),
    steps: Runs.single_steps(explorer.board),
    habits,
  }
}

pub spec fn Finder.solid(self) -> Solid { @explorer.board.solid }

// The generator only changes the order in which paths are tried. So a search that tries them all
// within `max_steps`, and finds none, shows that no chain at all fills the solid.
pub fn Finder.find(
  self,
  edit space: Workspace,
  take rng: random.Rng,
  max_steps: Size,
) -> SearchResult {
  claim if result is :found(folding) { folding.solid == @solid() }
  claim if result is :impossible { not can_be_filled(@solid()) }

  board = @explorer.board

  // Chains with long straight runs tend to be easy, so vary that from one search to the next.
  straightness = rng.float()
  starts = shuffled_cells(board.solid, edit rng)

  var walk = Walk.new(@terrain, rng, straightness), steps: Size = 0
  var next_look = @habits.steps_between_looks
  for tried, start in starts {
    invariant every i in 0..tried { not can_start_at(board.solid, starts[i]) }

    if not board.is_open_start(start) { continue }
    walk.start_at(start)
    loop {
      invariant if can_start_at(board.solid, start) { walk.has_hope() }

      pause = min(next_look, max_steps)
      steps += walk.go_on(pause - steps)
      if walk.trail().is_empty() { break }
      if walk.trail().size == board.solid.size() {
        path = walk.trail().reversed().map(stop => board.solid.places[stop.head])
        return :found(Folding.along(board.solid, path) else panic("a path didn't fill its solid"))
      }

      if steps == max_steps { return :gave_up }

      // Most of the time would go on walks that are sure to run out of steps.
      wasted = @count_wasted_steps(edit space, walk, max_steps - steps) else return :gave_up
      next_look = steps + wasted + max(@habits.steps_between_looks, steps / 4)
    }
  }

  proof paths.folding_has_a_start(board.solid)
  :impossible
}

// Tells whether a search could find a path, in well under a second. That isn't proved, so it's
// no ground for saying that a solid can't be filled.
pub fn Finder.prospect(self) -> Prospect { outlook.prospect_of(@explorer.board, patience_for_ends) }

fn shuffled_cells(solid: Solid, edit rng: random.Rng) -> List<Cell> {
  claim every cell in 0..solid.places.size {
    any each in result { each == cell }
  }

  var cells = List.filled_by(solid.size(), cell => Cell(cell))
  rng.shuffle(edit cells)
  cells
}

// Returns a number of steps that the walk is sure to take, in whatever order, before it can find a
// path, or none if that's more than `most`. They're the steps that back it out of a hopeless part.
fn Finder.count_wasted_steps(self, edit space: Workspace, walk: Walk, most: Size) -> Size? {
  board = @explorer.board
  var turns = List<Turn>(), patience: Int = @habits.patience
  for run, stop in reverse walk.trail() {
    var next_turns = List<Turn>(), untried = stop.untried
    while untried != 0 {
      next: Cell = untried.trailing_zeros()
      free = stop.free & ~only(next)
      if not outlook.is_hopeless(board, next, free, edit patience) { break }
      next_turns.push(Turn { run, stance: stance_of(next, 0), free })
      untried &= untried - 1
    }

    if untried != 0 { break }
    turns.append(next_turns)
  }

  runs = List.filled_by(board.solid.size() - 1, _ => @step())
  @explorer.explore(edit space, runs, turns, most)?.turns
}

fn Finder.step(self) -> read Runs { @steps }
