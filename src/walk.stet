// A depth-first search for a path through a solid, in a random order, which can pause.
//
// It prunes just as Board.is_open does, but only looks at what its last step has changed.
import random
import ./board { Board, Cell, Cells, direction_count, only }
import ./solid { max_cubes }

// The tables for one solid, which all of its walks share.
pub type Terrain {
  board: read Board,
  surroundings: [Surroundings; max_cubes],
  straight_on: [[u8; max_cubes]; max_cubes],  // A line from a cell through the next comes to this.
  around_byte: [[Cells; 256]; 8],             // the cells that touch those in each byte of a word
}

// A cell's neighbors, and the cells that touch each of those.
data Surroundings {
  cells: [Cells; direction_count] = [0; direction_count],
  besides: [Cells; direction_count] = [0; direction_count],
}

pub fn Terrain.new(board: Board) -> Terrain {
  var terrain = Terrain {
    board,
    surroundings: [Surroundings {}; max_cubes],
    straight_on: [[0; max_cubes]; max_cubes],
    around_byte: [[0; 256]; 8],
  }

  for cell in 0..board.solid.size() {
    for direction in 0..direction_count {
      next = board.neighbor(cell, direction) else continue
      terrain.surroundings[cell].cells[direction] = only(next)
      terrain.surroundings[cell].besides[direction] = board.beside(next)

      // Where the line leaves the solid, the cell that it came from will do, since that's filled.
      terrain.straight_on[cell][next] = u8(board.neighbor(next, direction) else cell)
    }
  }

  for byte, edit table in terrain.around_byte {
    for bits in 1..256 {
      table[bits] = table[bits & (bits - 1)] | board.beside(8 * byte + bits.trailing_zeros())
    }
  }

  terrain
}

// Returns the free cells beside the head that have fewer than two free neighbors.
inline fn Terrain.tight_beside(self, head: Cell, free: Cells) -> Cells {
  near = @surroundings[head]
  var tight: Cells = 0
  for direction in 0..direction_count {
    ways = near.besides[direction] & free
    tight |= near.cells[direction] & (0 -% u64(ways & (ways -% 1) == 0))
  }

  tight & free
}

// Floods outward from the lowest of the cells, until it has reached them all or can't spread.
inline fn Terrain.are_joined(self, cells: Cells, within: Cells) -> Bool {
  var reached = cells & (0 -% cells)
  while cells & ~reached != 0 {
    var around: Cells = 0
    for byte in 0..8 { around |= @around_byte[byte][u8.wrap(reached >> (8 * byte))] }
    wider = reached | (around & within)
    if wider == reached { return false }
    reached = wider
  }

  true
}

// A cube of the path so far.
pub data Stop {
  head: Cell = 0,
  free: Cells = 0,
  untried: Cells = 0,  // where the next cube may still go
  ahead: Cell = 0,     // the cell that's straight on, or a filled one if there's none
  tight: Cells = 0,    // Each of these is a dead end, unless the next cube goes there.
}

pub type Walk {
  terrain: read Terrain,
  rng: random.Rng,
  straightness: F64,  // the chance of trying to go straight on before trying anything else
  ends: Cells = 0,
  stops: [Stop; max_cubes] = [Stop {}; max_cubes],
  length: Size = 0,
}

pub fn Walk.new(terrain: Terrain, take rng: random.Rng, straightness: F64) -> Walk {
  Walk { terrain, rng, straightness }
}

pub fn Walk.start_at(edit self, head: Cell) {
  board = @terrain.board
  free = board.all & ~only(head)
  tight = free & ~board.touching_two_of(free)
  @ends = board.ends_by_parity(head)
  @stops[0] = Stop { head, free, untried: board.beside(head), ahead: head, tight }
  @length = 1
}

pub fn Walk.trail(self) -> [Stop] { @stops[..@length] }

// Walks until the trail is empty or fills the solid, or for `max_steps`. Returns the steps taken.
pub fn Walk.go_on(edit self, max_steps: Size) -> Size {
  terrain = @terrain
  var rng = copy @rng, depth = @length - 1, steps = 0
  var stop = copy @stops[depth]
  loop {
    if stop.untried == 0 {
      depth -= 1
      if depth < 0 { break }
      stop = @stops[depth]
      continue
    }

    if steps == max_steps { break }
    steps += 1
    head: Cell = if (stop.untried >> stop.ahead) & 1 == 1 and rng.chance(@straightness) {
      stop.ahead
    } else {
      nth_cell(stop.untried, rng.below(stop.untried.count_ones()))
    }

    stop.untried &= ~only(head)
    dead_ends = stop.tight & ~only(head)
    if (dead_ends & (dead_ends -% 1)) | (dead_ends & ~@ends) != 0 { continue }

    free = stop.free & ~only(head)
    untried = terrain.board.beside(head) & free
    if not terrain.are_joined(untried, within: free) { continue }

    @stops[depth] = stop
    depth += 1
    ahead = Cell(terrain.straight_on[stop.head][head])
    stop = Stop { head, free, untried, ahead, tight: dead_ends | terrain.tight_beside(head, free) }
    if free == 0 { break }
  }

  if depth >= 0 { @stops[depth] = stop }
  (@rng, @length) = (rng, depth + 1)
  steps
}

// Counts from 0. It always takes five passes, since a loop of n would often be mispredicted.
inline fn nth_cell(cells: Cells, n: Int) -> Cell {
  var left = cells
  for i in 0..direction_count - 1 { left &= left -% u64(i < n) }
  left.trailing_zeros()
}
