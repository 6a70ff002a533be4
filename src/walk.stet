// A depth-first search for a path through a solid, in a random order, which can pause.
//
// It prunes just as Board.is_open does, but only looks at what its last step has changed.
import random
import ./board { Board, Cell, Cells, direction_count, only }
import ./cell_sets { count_of_first, is_subset, one_fewer, without }
import ./paths { are_beside, can_finish, is_one_space, touches_two }
import ./solid { Solid, max_cubes }

// The tables for one solid, which all of its walks share.
pub type Terrain {
  board: read Board,
  surroundings: [Surroundings; max_cubes],
  straight_on: [[u8; max_cubes]; max_cubes],  // A line from a cell through the next comes to this.
  around_byte: [[Cells; 256]; 8],             // the cells that touch those in each byte of a word
}
  claim every near in @surroundings { near.suits(@board.solid) }
  claim every byte, table in @around_byte {
    every bits in 0..256 { has_all_around(table[bits], @board.solid, byte, bits) }
  }

// `cells` has all that touch the cells that these bits stand for, in this byte of a word.
spec fn has_all_around(cells: Cells, solid: Solid, byte: Int, bits: Int) -> Bool {
  every k in 0..8 {
    every b in 0..64 {
      if (bits >> k) & 1 == 1 and are_beside(solid, 8 * byte + k, b) { has_bit(cells, b) }
    }
  }
}

pub spec fn Terrain.solid(self) -> Solid { @board.solid }

// A cell's neighbors, and the cells that touch each of those.
data Surroundings {
  cells: [Cells; direction_count] = [0; direction_count],
  besides: [Cells; direction_count] = [0; direction_count],
}

spec fn Surroundings.suits(self, solid: Solid) -> Bool {
  every direction in 0..direction_count {
    every a in 0..64 {
      every b in 0..64 {
        if has_bit(@cells[direction], a) and are_beside(solid, a, b) {
          has_bit(@besides[direction], b)
        }
      }
    }
  }
}

pub fn Terrain.new(board: Board) -> Terrain {
  claim result.solid() == board.solid

  var surroundings = [Surroundings {}; max_cubes], straight_on = [[u8(0); max_cubes]; max_cubes]
  for cell in 0..board.solid.size() {
    surroundings[cell] = surroundings_of(board, cell)
    for direction in 0..direction_count {
      next = board.neighbor(cell, direction) else continue

      // Where the line leaves the solid, the cell that it came from will do, since that's filled.
      straight_on[cell][next] = u8(board.neighbor(next, direction) else cell)
    }
  }

  var around_byte = [[Cells(0); 256]; 8]
  for byte in 0..8 { around_byte[byte] = table_for(board, byte) }
  Terrain { board, surroundings, straight_on, around_byte }
}

fn surroundings_of(board: Board, cell: Cell) -> Surroundings {
  claim result.suits(board.solid)

  var near = Surroundings {}
  for direction in 0..direction_count {
    next = board.neighbor(cell, direction) else continue
    (near.cells[direction], near.besides[direction]) = (only(next), board.beside(next))
  }

  near
}

fn table_for(board: Board, byte: Int) -> [Cells; 256] {
  require 0 <= byte < 8
  claim every bits in 0..256 { has_all_around(result[bits], board.solid, byte, bits) }

  var table = [Cells(0); 256]
  for bits in 1..256 {
    prove every k in 0..8 {
      if (bits >> k) & 1 == 1 {
        k == bits.trailing_zeros() or ((bits & (bits - 1)) >> k) & 1 == 1
      }
    }

    table[bits] = table[bits & (bits - 1)] | board.beside(8 * byte + bits.trailing_zeros())
  }

  table
}

// Returns the free cells beside the head that have fewer than two free neighbors.
inline fn Terrain.tight_beside(self, head: Cell, free: Cells) -> Cells {
  claim are_tight(@board.solid, result, free)

  near = @surroundings[head]
  var tight: Cells = 0
  for direction in 0..direction_count {
    invariant every k in 0..64 {
      if has_bit(tight, k) { not touches_two(@board.solid, k, free) }
    }

    ways = near.besides[direction] & free
    prove every k in 0..64 {
      if has_bit(near.cells[direction], k) and ways & (ways -% 1) == 0 {
        not touches_two(@board.solid, k, free)
      }
    } by {
      cell_sets.at_most_one(ways)
    }

    tight |= near.cells[direction] & (0 -% u64(ways & (ways -% 1) == 0))
  }

  tight & free
}

spec fn are_tight(solid: Solid, cells: Cells, free: Cells) -> Bool {
  every k in 0..64 {
    if has_bit(cells, k) { has_bit(free, k) and not touches_two(solid, k, free) }
  }
}

inline fn Terrain.around(self, cells: Cells) -> Cells {
  claim every a in 0..64 {
    every b in 0..64 {
      if has_bit(cells, a) and are_beside(@board.solid, a, b) { has_bit(result, b) }
    }
  }

  var found: Cells = 0
  for byte in 0..8 {
    invariant every a in 0..8 * byte {
      every b in 0..64 {
        if has_bit(cells, a) and are_beside(@board.solid, a, b) { has_bit(found, b) }
      }
    }

    bits = u8.wrap(cells >> (8 * byte))
    prove has_all_around(@around_byte[byte][bits], @board.solid, byte, bits)

    found |= @around_byte[byte][bits]
  }

  found
}

// Floods outward from the lowest of the cells, until it has reached them all or can't spread.
inline fn Terrain.are_joined(self, cells: Cells, within: Cells) -> Bool {
  proved require cells & ~within == 0
  claim if is_one_space(@board.solid, within) { result }

  var reached = cells & (0 -% cells)
  while cells & ~reached != 0 {
    invariant cells == 0 or cells & reached != 0

    wider = reached | (@around(reached) & within)
    proof if wider == reached { paths.wall_splits(@board.solid, reached, within) }
    if wider == reached { return false }
    reached = wider
  }

  true
}

// A cube of the path so far.
pub data Stop {
  head: Cell = 0,
  free: Cells = 0,
  untried: Cells = 0,  // where the next cube may still go
  ahead: Cell = 0,     // the cell that's straight on, or a filled one if there's none
  tight: Cells = 0,    // Each of these is a dead end, unless the next cube goes there.
}

// What's true of the stop for the cube with this index.
spec fn Stop.is_valid(self, solid: Solid, cube: Int) -> Bool {
  @free.count_ones() == solid.places.size - 1 - cube
    and (@free == 0) == (cube == solid.places.size - 1)
    and is_subset(@untried, @free)
    and are_tight(solid, @tight, @free)
}

// The path is whole, or one of the steps that haven't been tried would lead to a whole one.
spec fn Stop.has_hope(self, solid: Solid, ends: Cells) -> Bool {
  opaque
  @free == 0 or any next in 0..64 {
    has_bit(@untried, next) and can_finish(solid, next, without(@free, next), ends)
  }
}

// Returns the stop after a step to `head`, or none if the path is then lost.
inline fn Terrain.step(self, from: Stop, head: Cell, ends: Cells) -> Stop? {
  spec solid = @board.solid
  proved require has_bit(from.free, head) and are_tight(solid, from.tight, from.free)
  claim if result is some(next) {
    next.is_valid(solid, solid.places.size - from.free.count_ones())
  }

  claim if can_finish(solid, head, without(from.free, head), ends) {
    result is some(next) and next.has_hope(solid, ends)
  }

  dead_ends = from.tight & ~only(head)
  free = from.free & ~only(head)
  proof {
    prove free == without(from.free, head)
    one_fewer(from.free, head)
    if can_finish(solid, head, free, ends) {
      paths.one_dead_end_at_most(solid, head, free, ends, from.free, dead_ends)
      paths.nothing_is_cut_off(solid, head, free, ends)
    }
  }

  if (dead_ends & (dead_ends -% 1)) | (dead_ends & ~ends) != 0 { return none }

  untried = @board.beside(head) & free
  if not @are_joined(untried, within: free) { return none }

  prove if free != 0 and can_finish(solid, head, free, ends) {
    has_bit(untried, paths.way_on(solid, head, free, ends))
  }

  ahead = Cell(@straight_on[from.head][head])
  Stop { head, free, untried, ahead, tight: dead_ends | @tight_beside(head, free) }
}

pub type Walk {
  terrain: read Terrain,
  rng: random.Rng,
  straightness: F64,  // the chance of trying to go straight on before trying anything else
  ends: Cells = 0,
  stops: [Stop; max_cubes] = [Stop {}; max_cubes],
  length: Size = 0,
}
  claim @length <= @terrain.board.solid.places.size <= max_cubes
  claim every cube in 0..@length { @stops[cube].is_valid(@terrain.board.solid, cube) }

pub spec fn Walk.solid(self) -> Solid { @terrain.board.solid }

// It has found a whole path, or there's one among those that it has yet to try.
pub spec fn Walk.has_hope(self) -> Bool {
  any cube in 0..@length { @stops[cube].has_hope(@solid(), @ends) }
}

pub fn Walk.new(terrain: Terrain, take rng: random.Rng, straightness: F64) -> Walk {
  claim result.solid() == terrain.solid()

  Walk { terrain, rng, straightness }
}

pub fn Walk.start_at(edit self, head: Cell) {
  proved require head < @solid().places.size
  claim @solid() == old @solid() and @trail().size == 1
  claim if paths.can_start_at(@solid(), head) { @has_hope() }

  board = @terrain.board
  free = board.all & ~only(head)
  proof {
    prove free == without(board.all, head)
    count_of_first(board.all, board.solid.places.size)
    one_fewer(board.all, head)
  }

  tight = free & ~board.touching_two_of(free)
  @ends = board.ends_by_parity(head)
  @stops[0] = Stop { head, free, untried: board.beside(head), ahead: head, tight }
  @length = 1
  prove if paths.can_start_at(board.solid, head) { @stops[0].has_hope(board.solid, @ends) } by {
    prove has_bit(@stops[0].untried, paths.way_on(board.solid, head, free, @ends))
  }
}

pub fn Walk.trail(self) -> [Stop] { @stops[..@length] }

// Walks until the trail is empty or fills the solid, or for `max_steps`. Returns the steps taken.
pub fn Walk.go_on(edit self, max_steps: Size) -> Size {
  proved require @trail().size < @solid().places.size
  claim @solid() == old @solid()

  // It never misses a whole path.
  claim if old @has_hope() { @has_hope() and not @trail().is_empty() }

  terrain = @terrain
  spec solid = terrain.board.solid
  var rng = copy @rng, depth = @length - 1, steps = 0
  var stop = copy @stops[depth]
  loop {
    invariant depth >= 0 and stop.free != 0 and stop.is_valid(solid, depth)
    invariant every cube in 0..depth { @stops[cube].is_valid(solid, cube) }
    invariant if old @has_hope() {
      stop.has_hope(solid, @ends) or any cube in 0..depth { @stops[cube].has_hope(solid, @ends) }
    }

    if stop.untried == 0 {
      depth -= 1
      if depth < 0 { break }
      stop = @stops[depth]
      continue
    }

    if steps == max_steps { break }
    steps += 1
    head: Cell = if (stop.untried >> stop.ahead) & 1 == 1 and rng.chance(@straightness) {
      stop.ahead
    } else {
      nth_cell(stop.untried, rng.below(stop.untried.count_ones()))
    }

    spec before = stop
    stop.untried &= ~only(head)
    prove if before.has_hope(solid, @ends) {
      stop.has_hope(solid, @ends) or can_finish(solid, head, without(stop.free, head), @ends)
    }

    next = terrain.step(stop, head, @ends) else continue
    @stops[depth] = stop
    depth += 1
    stop = next
    if stop.free == 0 { break }
  }

  if depth >= 0 { @stops[depth] = stop }
  (@rng, @length) = (rng, depth + 1)
  steps
}

// Counts from 0. It always takes five passes, since a loop of n would often be mispredicted.
inline fn nth_cell(cells: Cells, n: Int) -> Cell {
  claim has_bit(cells, result)

  var left = cells
  for i in 0..direction_count - 1 {
    invariant left & ~cells == 0

    left &= left -% u64(i < n)
  }

  left.trailing_zeros()
}
