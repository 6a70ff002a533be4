// Tables of the ways in which a run can lie in a solid.
import ./board { Board, Cell, Cells, Direction, direction_count, only }
import ./solid { max_cubes }

// Directions 0 and 1 are opposite ways along axis 0, and so on.
pub const axis_count = 3

// A path's stance is its head, and the axis along which it came there.
pub const stance_count = axis_count * max_cubes
pub type Stance = Int where 0 <= it < stance_count

pub inline fn stance_of(head: Cell, direction: Direction) -> Stance {
  axis_count * head + direction / 2
}

pub inline fn head_of(stance: Stance) -> Cell { stance / axis_count }

// No run can fill this, since the cell that it starts from is never free.
const off_the_board = u64.max_value()

// The cells that a run fills in each direction from some cell, and where it stops.
pub data Rays {
  filled: [Cells; direction_count] = [off_the_board; direction_count],
  stops: [u8; direction_count] = [0; direction_count],
}

// Laying these cells takes a path to the stance `to`, from any stance from `first` to `last`.
pub data Move { laid: Cells, first: Stance, last: Stance, to: Stance }

// There's one from each direction, but two along the middle axis, whose stance splits the range.
pub const most_moves_to_a_cell = direction_count + 2

// The table for runs of one length.
pub type Runs {
  pub readonly length: Size,

  // For each cell, the runs that start there, and the cells on which they stop.
  pub readonly rays: [Rays; max_cubes] = [Rays {}; max_cubes],
  pub readonly stops: [Cells; max_cubes] = [0; max_cubes],

  // For each cell, the moves that stop there, in order of stance.
  pub readonly moves_to: List<List<Move>>,

  // For each stance, the cells of each run that can follow an elbow, and of all of them together.
  pub readonly onward: [[Cells; 4]; stance_count] = [[off_the_board; 4]; stance_count],
  pub readonly all_onward: [Cells; stance_count] = [0; stance_count],
}

// Each of these runs follows an elbow, so it can't keep to the axis of the one before.
pub fn Runs.new(board: Board, length: Size) -> Runs {
  var runs = Runs { length, moves_to: List.filled(board.solid.size(), List<Move>()) }
  for direction in 0..direction_count {
    for from in 0..board.solid.size() {
      (laid, stop) = ray(board, from, direction, length) else continue
      runs.rays[from].filled[direction] = laid
      runs.rays[from].stops[direction] = u8(stop)
      runs.stops[from] |= only(stop)

      (first, barred, last) = (stance_of(from, 0), stance_of(from, direction), stance_of(from, 5))
      to = stance_of(stop, direction)
      if first < barred { runs.add(Move { laid, first, last: barred - 1, to }) }
      if barred < last { runs.add(Move { laid, first: barred + 1, last, to }) }
    }
  }

  runs
}

// Returns the table for single steps that may go straight on as well as turn. The axes make no
// difference then, so each cell uses only its first stance. It has no `rays` or `onward`.
pub fn Runs.single_steps(board: Board) -> Runs {
  var runs = Runs { length: 1, moves_to: List.filled(board.solid.size(), List<Move>()) }
  for cell in 0..board.solid.size() {
    to = stance_of(cell, 0)
    runs.stops[cell] = board.beside(cell)
    runs.all_onward[to] = board.beside(cell)
    for direction in 0..direction_count {
      from = stance_of(board.neighbor(cell, direction) else continue, 0)
      runs.moves_to[cell].push(Move { laid: only(cell), first: from, last: from, to })
    }
  }

  runs
}

fn Runs.add(edit self, move: Move) {
  @moves_to[head_of(move.to)].push(move)
  for stance in move.first..=move.last {
    unused = @onward[stance].find(off_the_board) else panic("an elbow has four ways to bend")
    @onward[stance][unused] = move.laid
    @all_onward[stance] |= move.laid
  }
}

// Returns the cells that a run fills and the one where it stops, or none if it leaves the solid.
fn ray(board: Board, from: Cell, direction: Direction, length: Size) -> (Cells, Cell)? {
  var filled: Cells = 0, stop: Cell = from
  for _ in 0..length {
    stop = try board.neighbor(stop, direction)
    filled |= only(stop)
  }

  (filled, stop)
}
