// A solid as one 64-bit word, and the tests that tell when a partial path can't be finished.
//
// Bit i stands for the solid's place i. A solid such as a pyramid has a bounding box of more than
// 64 places, so the gaps get no bits, and neighbors aren't always the same number of bits apart.
// Pairs of neighbors are grouped by that number, and one shift handles a whole group. A block has
// just three groups.
import ./cell_sets { count_of_first, is_subset, lowest, one_fewer, one_fewer_among, without }
import ./folding
import ./paths {
  anywhere, are_beside, can_finish, can_start_at, is_chequered, is_one_space, touches_two,
}
import ./solid { Place, Solid, max_cubes }

pub type Cell = Int where 0 <= it < max_cubes
pub type Cells = u64

pub const direction_count = 6
pub type Direction = Int where 0 <= it < direction_count

// What each direction adds to a layer, a row and a column.
const offsets = [(0, 0, 1), (0, 0, -1), (0, 1, 0), (0, -1, 0), (1, 0, 0), (-1, 0, 0)]

// Each cell in `lower` touches the one that's `distance` bits above it.
data Links { lower: Cells, distance: Cell }

pub type Board {
  pub readonly solid: Solid,
  pub readonly all: Cells,
  pub readonly dark: Cells,  // The cells are colored like a chessboard.
  links: List<Links>,
  neighbors: List<[Cell?; direction_count]>,
  besides: [Cells; max_cubes],
}
  claim @all == paths.cells_of(@solid)
  claim is_chequered(@solid, @dark) and is_subset(@dark, @all)
  claim every a in 0..64 {
    every b in 0..64 { has_bit(@besides[a], b) == are_beside(@solid, a, b) }
  }
  claim every a in 0..64 {
    every b in 0..64 {
      if are_beside(@solid, a, b) { are_linked(@links, @links.size, a, b) }
    }
  }

  claim @neighbors.size == @solid.places.size
  claim every cell, near in @neighbors { are_neighbors_of(@solid, cell, near) }

// One of the first `count` groups has this pair of cells.
spec fn are_linked(links: [Links], count: Int, a: Int, b: Int) -> Bool {
  any i in 0..links.size { i < count and links[i].joins(a, b) }
}

spec fn Links.joins(self, a: Int, b: Int) -> Bool {
  (has_bit(@lower, a) and b == a + @distance) or (has_bit(@lower, b) and a == b + @distance)
}

pub spec fn are_neighbors_of(solid: Solid, cell: Int, near: [Cell?; direction_count]) -> Bool {
  (every direction, neighbor in near {
    if neighbor is some(other) {
      other < solid.places.size
        and 0 <= cell < solid.places.size
        and is_further(solid.places[cell], solid.places[other]) == (direction % 2 == 0)
        and is_further(solid.places[other], solid.places[cell]) == (direction % 2 == 1)
    }
  })
    and every other in 0..64 {
      are_beside(solid, cell, other)
        == any direction in 0..direction_count { near[direction] == other }
    }
}

// `b` is more steps from the origin than `a` is.
pub spec fn is_further(a: Place, b: Place) -> Bool {
  a.layer + a.row + a.column < b.layer + b.row + b.column
}

spec fn is_dark(place: Place) -> Bool { (place.layer + place.row + place.column) % 2 == 0 }

pub inline fn only(cell: Cell) -> Cells { u64(1) << cell }

pub inline fn has(cells: Cells, cell: Cell) -> Bool { (cells >> cell) & 1 == 1 }

pub fn Board.new(solid: Solid) -> Board {
  claim result.solid == solid

  neighbors = List.filled_by(solid.size(), cell => cells_beside(solid, cell))
  besides = besides_of(solid, neighbors)
  (all, dark) = all_and_dark(solid)
  prove every a in 0..64 {
    every b in 0..64 { are_beside(solid, a, b) == are_beside(solid, b, a) }
  }

  Board { solid, all, dark, links: links_of(besides), neighbors, besides }
}

fn all_and_dark(solid: Solid) -> (Cells, Cells) {
  claim result.0 == paths.cells_of(solid)
  claim is_chequered(solid, result.1) and is_subset(result.1, result.0)

  var all: Cells = 0, dark: Cells = 0
  for cell, place in solid.places {
    invariant every k in 0..64 { has_bit(all, k) == (k < cell) }
    invariant every k in 0..64 { has_bit(dark, k) == (k < cell and is_dark(solid.places[k])) }

    all |= only(cell)
    if (place.layer + place.row + place.column) % 2 == 0 { dark |= only(cell) }
  }

  (all, dark)
}

fn cells_beside(solid: Solid, from: Cell) -> [Cell?; direction_count] {
  claim are_neighbors_of(solid, from, result)

  place = solid.places[from]
  var cells: [Cell?; direction_count] = [none; direction_count]
  for cell, other in solid.places {
    invariant every direction in 0..direction_count {
      every k in 0..64 {
        (cells[direction] == k) == (k < cell and direction_to(place, solid.places[k]) == direction)
      }
    }

    if direction_to(place, other) is some(direction) { cells[direction] = cell }
  }

  cells
}

fn direction_to(from: Place, to: Place) -> Direction? {
  claim (result is not none) == folding.is_face_to_face(from, to)
  claim if result is some(direction) {
    if direction % 2 == 0 { is_further(from, to) } else { is_further(to, from) }
  }

  try offsets.find((to.layer - from.layer, to.row - from.row, to.column - from.column))
}

fn besides_of(solid: Solid, neighbors: [[Cell?; direction_count]]) -> [Cells; max_cubes] {
  proved require neighbors.size == solid.places.size
  proved require every cell, near in neighbors { are_neighbors_of(solid, cell, near) }
  claim every a in 0..64 {
    every b in 0..64 { has_bit(result[a], b) == are_beside(solid, a, b) }
  }

  var besides = [Cells(0); max_cubes]
  for cell in 0..solid.size() { besides[cell] = word_of(neighbors[cell]) }
  besides
}

fn word_of(near: [Cell?; direction_count]) -> Cells {
  claim every k in 0..64 {
    has_bit(result, k) == any direction in 0..direction_count { near[direction] == k }
  }

  var cells: Cells = 0
  for neighbor in near {
    if neighbor is some(cell) { cells |= only(cell) }
  }

  cells
}

fn links_of(besides: [Cells; max_cubes]) -> List<Links> {
  claim every b in 0..64 {
    every a in 0..b {
      if has_bit(besides[a], b) { are_linked(result, result.size, a, b) }
    }
  }

  var links = List<Links>()
  for distance in 1..max_cubes {
    invariant every b in 0..64 {
      every a in 0..b {
        if has_bit(besides[a], b) and b - a < distance { are_linked(links, links.size, a, b) }
      }
    }

    var lower: Cells = 0
    for cell in 0..max_cubes - distance {
      invariant every a in 0..cell { has_bit(lower, a) or not has_bit(besides[a], a + distance) }

      if has(besides[cell], cell + distance) { lower |= only(cell) }
    }

    if lower != 0 { links.push(Links { lower, distance }) }
  }

  links
}

pub inline fn Board.neighbor(self, cell: Cell, direction: Direction) -> Cell? {
  @neighbors[cell][direction]
}

pub fn Board.neighbors_of(self, cell: Cell) -> [Cell?; direction_count] {
  claim are_neighbors_of(@solid, cell, result)

  @neighbors[cell]
}

// Returns every cell that touches this one.
pub inline fn Board.beside(self, cell: Cell) -> Cells {
  claim every other in 0..64 { has_bit(result, other) == are_beside(@solid, cell, other) }

  @besides[cell]
}

// Returns every cell that touches one of these.
pub inline fn Board.around(self, cells: Cells) -> Cells {
  claim every a in 0..64 {
    every b in 0..64 {
      if has_bit(cells, a) and are_beside(@solid, a, b) { has_bit(result, b) }
    }
  }

  var found: Cells = 0
  for done, link in @links {
    invariant every a in 0..64 {
      every b in 0..64 {
        if has_bit(cells, a) and are_linked(@links, done, a, b) { has_bit(found, b) }
      }
    }

    found |= link.up_from(cells) | link.down_from(cells)
  }

  found
}

inline fn Links.up_from(self, cells: Cells) -> Cells {
  claim every k in 0..64 {
    has_bit(result, k) == (has_bit(cells, k - @distance) and has_bit(@lower, k - @distance))
  }

  (cells & @lower) <<% @distance
}

inline fn Links.down_from(self, cells: Cells) -> Cells {
  claim every k in 0..64 {
    has_bit(result, k) == (has_bit(cells, k + @distance) and has_bit(@lower, k))
  }

  (cells >> @distance) & @lower
}

pub fn Board.is_one_piece(self) -> Bool {
  claim every start in 0..64 {
    if can_start_at(@solid, start) { result }
  } by {
    paths.path_fills_one_space(@solid, start, @all, anywhere)
  }

  @are_joined(@all, within: @all)
}

// A chain's cubes lie on the two colors in turn, so it has to start on a color that has half of the
// cells, or the odd one over. Returns the cells of such a color.
pub fn Board.starts_by_parity(self) -> Cells {
  claim every start in 0..64 {
    if can_start_at(@solid, start) { has_bit(result, start) }
  } by {
    paths.colors_balance(@solid, start, without(@all, start), anywhere, @dark)
    count_of_first(@all, @solid.places.size)
    one_fewer(@all, start)
    one_fewer_among(@all, start, @dark)
    prove not has_bit(@dark & ~@all, lowest(@dark & ~@all))
    prove @all & @dark == @dark
  }

  match 2 * @dark.count_ones() - @solid.size() {
    0 => @all
    1 => @dark
    -1 => @all & ~@dark
    else => 0
  }
}

// Returns the cells of the color on which a chain that starts here has to end.
pub fn Board.ends_by_parity(self, start: Cell) -> Cells {
  claim if can_start_at(@solid, start) {
    can_finish(@solid, start, without(@all, start), result)
  } by {
    count_of_first(@all, @solid.places.size)
    one_fewer(@all, start)
  }

  @ends_after(start, @solid.size() - 1)
}

// Returns the cells of the color that a path comes to, this many cubes after `head`.
pub fn Board.ends_after(self, head: Cell, cubes: Int) -> Cells {
  claim every free: Cells {
    if head < @solid.places.size
        and free.count_ones() == cubes
        and can_finish(@solid, head, free, anywhere) {
      can_finish(@solid, head, free, result)
    }
  } by {
    paths.ends_on_one_color(@solid, head, free, anywhere, @dark, result)
  }

  if has(@dark, head) == (cubes % 2 == 0) { @dark } else { @all & ~@dark }
}

// Tells whether a path may still be finished after its first cube is put at `start`.
pub fn Board.is_open_start(self, start: Cell) -> Bool {
  claim if can_start_at(@solid, start) { result }

  free = @all & ~only(start)
  has(@starts_by_parity(), start)
    and @is_one_piece()
    and @is_open(free, start, only(start), @ends_by_parity(start))
}

// Tells whether a path may still be finished. It has just filled `laid` and reached `head`, and
// its last cube has to be in `ends`. The free cells must have been in one piece before that.
pub inline fn Board.is_open(self, free: Cells, head: Cell, laid: Cells, ends: Cells) -> Bool {
  claim if can_finish(@solid, head, free, ends) and not has_bit(free, head) { result }

  // A cell with only one way in can't be left again, so only the chain's last cube can fill it.
  dead_ends = free & ~@touching_two_of(free | only(head))
  proof if can_finish(@solid, head, free, ends) and not has_bit(free, head) {
    paths.one_dead_end_at_most(@solid, head, free, ends, free | only(head), dead_ends)
    paths.nothing_is_cut_off(@solid, head, free, ends)
  }

  if ((dead_ends & (dead_ends -% 1)) | (dead_ends & ~ends)) != 0 { return false }

  // Any space that's now cut off lies against the new cubes, so there's no need to look further.
  @are_joined(@around(laid) & free, within: free)
}

// Counts the neighbors of all 64 cells at once, as far as two.
pub inline fn Board.touching_two_of(self, cells: Cells) -> Cells {
  claim every cell in 0..64 {
    if touches_two(@solid, cell, cells) { has_bit(result, cell) }
  }

  var one: Cells = 0, two: Cells = 0
  for done, link in @links {
    invariant every k in 0..64 {
      every a in 0..64 {
        if has_bit(cells, a) and are_linked(@links, done, k, a) { has_bit(one, k) }
      }
    }

    invariant every k in 0..64 {
      every a in 0..64 {
        every b in 0..64 {
          if a != b
              and has_bit(cells, a)
              and has_bit(cells, b)
              and are_linked(@links, done, k, a)
              and are_linked(@links, done, k, b) {
            has_bit(two, k)
          }
        }
      }
    }

    (from_below, from_above) = (link.up_from(cells), link.down_from(cells))
    two |= (from_below & from_above) | (one & (from_below | from_above))
    one |= from_below | from_above
  }

  two
}

// Floods outward from the lowest of the cells, until it has reached them all or can't spread.
inline fn Board.are_joined(self, cells: Cells, within: Cells) -> Bool {
  claim if cells & ~within == 0 and is_one_space(@solid, within) { result }

  var reached = cells & (0 -% cells)
  while cells & ~reached != 0 {
    invariant cells == 0 or cells & reached != 0

    wider = reached | (@around(reached) & within)

    // A flood that stops short has come up against a wall.
    proof if wider == reached and cells & ~within == 0 {
      paths.wall_splits(@solid, reached, within)
    }

    if wider == reached { return false }
    reached = wider
  }

  true
}
