// The rater as it was before it was tuned. It follows one path at a time, and shares only the board
// and the list of symmetries with the fast one. Unlike the model, it's quick enough for large
// solids.
import ./board { Board, Cell, Cells, direction_count, only }
import ./chain { Chain }
import ./rating { Rating }
import ./solid { max_cubes }
import ./symmetry { Symmetry }

// The cells that a run fills in each direction from some cell, and where it stops.
data Rays { filled: [Cells; direction_count], stops: [u8; direction_count] }

// No run can fill this, since the cell that it starts from is never free.
const off_the_board = u64.max_value()

// Bit i stands for the solid's symmetry i.
type Symmetries = u64

// The tables for one solid, which all of its chains share.
pub type Rater { board: Board, rays_by_length: List<[Rays; max_cubes]>, symmetries: List<Symmetry> }

pub fn Rater.new(board: Board) -> Rater {
  size = board.solid.size()
  no_rays = Rays { filled: [off_the_board; direction_count], stops: [0; direction_count] }
  var rays_by_length = List.filled(size, [no_rays; max_cubes])
  for from in 0..size {
    for direction in 0..direction_count {
      var filled: Cells = 0, stop: Cell = from
      while board.neighbor(stop, direction) is some(next) {
        stop = next
        filled |= only(stop)
        edit rays = rays_by_length[filled.count_ones()][from]
        rays.filled[direction] = filled
        rays.stops[direction] = u8(stop)
      }
    }
  }

  Rater { board, rays_by_length, symmetries: symmetry.all_of(board.solid) }
}

// Returns the rating and how many turns it took, or none if that's more than `max_turns`.
pub fn Rater.rate(self, chain: Chain, max_turns: Size) -> (Rating, Int)? {
  require chain.cube_count() == @board.solid.size()

  var forward = Search.new(self, chain, max_turns)
  from_first = try forward.run()
  if chain.is_same_both_ways() { return (from_first, max_turns - forward.turns_left) }

  // A child may pick the chain up by either end, and one end can be far harder than the other.
  var backward = Search.new(self, chain.reversed(), forward.turns_left)
  from_last = try backward.run()
  if from_last.foldings != from_first.foldings {
    panic("a chain's two ends gave different foldings")
  }

  wrong_turns = from_first.wrong_turns + from_last.wrong_turns
  (Rating { ..from_first, wrong_turns }, max_turns - backward.turns_left)
}

// A search from one end of a chain. Of the paths that are copies of each other, it only follows the
// one whose corners come first in numerical order.
type Search {
  rater: read Rater,
  runs: List<Int>,
  is_same_both_ways: Bool,
  turns_left: Int,
  ends: Cells = 0,                              // where the last cube can be, given the first
  corners: [Cell; max_cubes] = [0; max_cubes],  // the first cube, and then the last of each run
  foldings: Size = 0,
  wrong_turns: Size = 0,
}

fn Search.new(rater: Rater, chain: Chain, max_turns: Int) -> Search {
  Search {
    rater,
    runs: chain.runs(),
    is_same_both_ways: chain.is_same_both_ways(),
    turns_left: max_turns,
  }
}

fn Search.run(edit self) -> Rating? {
  board = @rater.board
  every_symmetry = (u64(1) << @rater.symmetries.size) - 1
  for start in 0..board.solid.size() {
    symmetries = @rater.symmetries_left(every_symmetry, start) else continue
    @turns_left -= 1
    @corners[0] = start
    @ends = board.ends_by_parity(start)
    is_right = board.is_open_start(start) and @lay_run(0, board.all & ~only(start), 0, symmetries)
    if not is_right { @wrong_turns += 1 }
  }

  if @turns_left < 0 { none } else { Rating { foldings: @foldings, wrong_turns: @wrong_turns } }
}

// Tries each way to lay the run with this index, and tells whether any led to a folding. `barred`
// has a bit for the direction of the run before, which an elbow can't keep to. `symmetries` are
// those that leave the path so far where it is.
fn Search.lay_run(edit self, index: Int, free: Cells, barred: u32, symmetries: Symmetries) -> Bool {
  rater = @rater
  rays = rater.rays_by_length[@runs[index]][@corners[index]]

  // Which ways fit is hard to predict, so they're collected without a branch.
  var ways: u32 = 0
  for direction in 0..direction_count {
    ways |= u32((rays.filled[direction] & ~free) == 0) << direction
  }

  ways &= ~barred

  var has_folding = false
  while ways != 0 and @turns_left >= 0 {
    direction = ways.trailing_zeros()
    ways &= ways - 1
    head = Cell(rays.stops[direction])
    left = if symmetries == 0 { 0 } else { rater.symmetries_left(symmetries, head) else continue }

    @turns_left -= 1
    @corners[index + 1] = head
    laid = rays.filled[direction]
    still_free = free & ~laid
    if still_free == 0 {
      if not @is_end_for_end_copy() { @foldings += 1 }
      has_folding = true
    } else if rater.board.is_open(still_free, head, laid, @ends)
        and @lay_run(index + 1, still_free, 1 << direction, left) {
      has_folding = true
    } else {
      @wrong_turns += 1
    }
  }

  has_folding
}

// Returns those of the symmetries that leave the cell where it is, or none if one moves it to a
// lower cell, since the search follows that copy instead.
fn Rater.symmetries_left(self, symmetries: Symmetries, cell: Cell) -> Symmetries? {
  var left: Symmetries = 0
  for i, symmetry in @symmetries {
    if (symmetries >> i) & 1 == 0 { continue }
    if symmetry[cell] < cell { return none }
    if symmetry[cell] == cell { left |= u64(1) << i }
  }

  left
}

// A chain that's the same both ways can follow each folding backward too. Tells whether the
// finished path is the later of the two.
fn Search.is_end_for_end_copy(self) -> Bool {
  if not @is_same_both_ways { return false }

  forward = @corners[..@runs.size + 1]
  backward = forward.reversed()
  backward[..] < forward
    or @rater.symmetries.any(symmetry => backward.map(cell => symmetry[cell])[..] < forward)
}
