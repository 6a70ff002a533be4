// The search for chains as it was before it was tuned. It takes every step, and asks the board
// about each one.
import random
import ./board { Board, Cell, Cells, direction_count, has, only }
import ./chain_search { SearchResult }
import ./folding { Folding }

// Returns the outcome, and how many steps it took.
pub fn find(board: Board, take rng: random.Rng, max_steps: Size) -> (SearchResult, Int) {
  // Chains with long straight runs tend to be easy, so vary that from one search to the next.
  straightness = rng.float()
  var starts = List.filled_by(board.solid.size(), cell => Cell(cell))
  rng.shuffle(edit starts)

  var walk = Walk { board, rng, straightness, steps_left: max_steps }
  for start in starts {
    if not board.is_open_start(start) { continue }
    walk.ends = board.ends_by_parity(start)
    if walk.finish(start, board.all & ~only(start), none) {
      path = walk.backward_path.map(cell => board.solid.places[cell])
      folding = Folding.along(board.solid, path) else panic("a path didn't fill its solid")
      return (:found(folding), max_steps - walk.steps_left)
    }
  }

  if walk.steps_left < 0 {
    (:gave_up, max_steps)
  } else {
    (:impossible, max_steps - walk.steps_left)
  }
}

type Walk {
  board: read Board,
  rng: random.Rng,
  straightness: F64,  // the chance of trying to go straight on before trying anything else
  steps_left: Int,
  ends: Cells = 0,
  backward_path: List<Cell> = [],  // It's filled in as a successful search returns.
}

// Tells whether a path that has come to `head` can go on to fill the free cells. `ahead` is the
// cell that's straight on from there.
fn Walk.finish(edit self, head: Cell, free: Cells, ahead: Cell?) -> Bool {
  is_finished = free == 0 or @try_each_step(head, free, ahead)
  if is_finished { @backward_path.push(head) }
  is_finished
}

fn Walk.try_each_step(edit self, head: Cell, free: Cells, ahead: Cell?) -> Bool {
  var untried = @board.around(only(head)) & free
  while untried != 0 {
    @steps_left -= 1
    if @steps_left < 0 { return false }

    next = if ahead is some(cell) and has(untried, cell) and @rng.chance(@straightness) {
      cell
    } else {
      @random_cell(untried)
    }

    untried &= ~only(next)
    still_free = free & ~only(next)
    if @board.is_open(still_free, next, only(next), @ends)
        and @finish(next, still_free, straight_on(@board, head, next)) {
      return true
    }
  }

  false
}

fn Walk.random_cell(edit self, cells: Cells) -> Cell {
  var left = cells
  for _ in 0..@rng.below(cells.count_ones()) { left &= left - 1 }
  left.trailing_zeros()
}

// Returns the cell that a line from one cell through its neighbor comes to next.
fn straight_on(board: Board, from: Cell, through: Cell) -> Cell? {
  for direction in 0..direction_count {
    if board.neighbor(from, direction) == through { return board.neighbor(through, direction) }
  }

  panic("the cells aren't neighbors")
}
