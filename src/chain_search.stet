// Finds chains that fill a solid, by looking for random paths through all of its cubes.
import random
import ./board { Board, Cell, Cells, only }
import ./explorer { Explorer, Turn, Workspace }
import ./folding { Folding }
import ./outlook
import ./runs { Runs, stance_of }
import ./solid { max_cubes }

pub type Outcome = found(Folding) | impossible | gave_up

// These only change the speed.
pub data Habits {
  steps_between_looks: Size = 1000,  // the least that a walk goes before it looks ahead again
  patience: Size = 1000,             // how many guesses one look may make
} where steps_between_looks >= 1

// The tables for one solid, which all of its searches share.
pub type Finder { explorer: read Explorer, steps: Runs, habits: Habits }

pub fn Finder.new(explorer: Explorer, habits: Habits = Habits {}) -> Finder {
  Finder { explorer, steps: Runs.single_steps(explorer.board), habits }
}

// The generator only changes the order in which paths are tried. So a search that tries them all
// within `max_steps`, and finds none, shows that no chain at all fills the solid.
pub fn Finder.find(self, edit space: Workspace, take rng: random.Rng, max_steps: Size) -> Outcome {
  board = @explorer.board

  // Chains with long straight runs tend to be easy, so vary that from one search to the next.
  straightness = rng.float()
  var starts = List.filled_by(board.solid.size(), cell => Cell(cell))
  rng.shuffle(edit starts)

  var walk = Walk { board, rng, straightness }, steps: Size = 0
  var next_look = @habits.steps_between_looks
  for start in starts {
    if not board.is_open_start(start) { continue }
    walk.start_at(start)
    loop {
      pause = min(next_look, max_steps)
      steps += walk.go_on(pause - steps)
      if walk.is_stuck() { break }
      if walk.is_finished() {
        path = walk.trail[..walk.length].reversed().map(stop => board.solid.places[stop.head])
        return :found(Folding.along(board.solid, path) else panic("a path didn't fill its solid"))
      }

      if steps == max_steps { return :gave_up }

      // Most of the time would go on walks that are sure to run out of steps.
      wasted = @count_wasted_steps(edit space, walk, max_steps - steps) else return :gave_up
      next_look = steps + wasted + max(@habits.steps_between_looks, steps / 4)
    }
  }

  :impossible
}

// Returns a number of steps that the walk is sure to take, in whatever order, before it can find a
// path, or none if that's more than `most`. They're the steps that back it out of a hopeless part.
fn Finder.count_wasted_steps(self, edit space: Workspace, walk: Walk, most: Size) -> Size? {
  board = @explorer.board
  var turns = List<Turn>(), patience: Int = @habits.patience
  for run, stop in reverse walk.trail[..walk.length] {
    var next_turns = List<Turn>(), untried = stop.untried
    while untried != 0 {
      next: Cell = untried.trailing_zeros()
      free = stop.free & ~only(next)
      if not outlook.is_hopeless(board, next, free, edit patience) { break }
      next_turns.push(Turn { run, stance: stance_of(next, 0), free })
      untried &= untried - 1
    }

    if untried != 0 { break }
    turns.append(next_turns)
  }

  runs = List.filled_by(board.solid.size() - 1, _ => @step())
  @explorer.explore(edit space, runs, turns, most)?.turns
}

fn Finder.step(self) -> read Runs { @steps }

// A cube of the path so far.
data Stop {
  head: Cell = 0,
  free: Cells = 0,
  untried: Cells = 0,  // where the next cube may still go
  ahead: Cells = 0,    // the cell that's straight on, if there is one
}

// A depth-first search in a random order, which can pause.
type Walk {
  board: read Board,
  rng: random.Rng,
  straightness: F64,  // the chance of trying to go straight on before trying anything else
  ends: Cells = 0,
  trail: [Stop; max_cubes] = [Stop {}; max_cubes],
  length: Size = 0,
}

fn Walk.start_at(edit self, head: Cell) {
  free = @board.all & ~only(head)
  @ends = @board.ends_by_parity(head)
  @trail[0] = Stop { head, free, untried: @board.beside(head) }
  @length = 1
}

fn Walk.is_stuck(self) -> Bool { @length == 0 }

fn Walk.is_finished(self) -> Bool { @length == @board.solid.size() }

// Walks until it's finished or stuck, or has taken this many steps, and returns how many it took.
fn Walk.go_on(edit self, max_steps: Size) -> Size {
  var steps = 0
  loop {
    while @trail[@length - 1].untried == 0 {
      @length -= 1
      if @length == 0 { return steps }
    }

    if steps == max_steps { return steps }
    steps += 1
    stop = @trail[@length - 1]
    next = if stop.ahead & stop.untried != 0 and @rng.chance(@straightness) {
      stop.ahead.trailing_zeros()
    } else {
      @random_cell(stop.untried)
    }

    free = stop.free & ~only(next)
    head = stop.head
    @trail[@length - 1].untried &= ~only(next)
    if @board.is_open(free, next, only(next), @ends) {
      ahead = @board.straight_on(head, next).map(cell => only(cell)) else 0
      @trail[@length] = Stop { head: next, free, untried: @board.beside(next) & free, ahead }
      @length += 1
      if free == 0 { return steps }
    }
  }
}

fn Walk.random_cell(edit self, cells: Cells) -> Cell {
  var left = cells
  for _ in 0..@rng.below(cells.count_ones()) { left &= left - 1 }
  left.trailing_zeros()
}
