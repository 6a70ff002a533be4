// A solid as one 64-bit word, and the tests that tell when a partial path can't be finished.
//
// Bit i stands for the solid's place i. A solid such as a pyramid has a bounding box of more than
// 64 places, so the gaps get no bits, and neighbors aren't always the same number of bits apart.
// Pairs of neighbors are grouped by that number, and one shift handles a whole group. A block has
// just three groups.
import ./solid { Place, Solid, max_cubes }

pub type Cell = Int where 0 <= it < max_cubes
pub type Cells = u64

pub const direction_count = 6
pub type Direction = Int where 0 <= it < direction_count

// What each direction adds to a layer, a row and a column.
const offsets = [(0, 0, 1), (0, 0, -1), (0, 1, 0), (0, -1, 0), (1, 0, 0), (-1, 0, 0)]

// Each cell in `lower` touches the one that's `distance` bits above it.
data Links { lower: Cells, distance: Cell }

pub type Board {
  pub readonly solid: Solid,
  pub readonly all: Cells,
  pub readonly dark: Cells,  // The cells are colored like a chessboard.
  links: List<Links>,
  neighbors: List<[Cell?; direction_count]>,
  besides: [Cells; max_cubes],
}

pub inline fn only(cell: Cell) -> Cells { u64(1) << cell }

pub inline fn has(cells: Cells, cell: Cell) -> Bool { (cells >> cell) & 1 == 1 }

pub fn Board.new(solid: Solid) -> Board {
  claim result.solid == solid

  neighbors = solid.places.map(place => cells_beside(solid, place))
  var all: Cells = 0, dark: Cells = 0, lower_by_distance = [Cells(0); max_cubes]
  var besides = [Cells(0); max_cubes]
  for cell, place in solid.places {
    all |= only(cell)
    if (place.layer + place.row + place.column) % 2 == 0 { dark |= only(cell) }
    for neighbor in neighbors[cell] {
      other = neighbor else continue
      besides[cell] |= only(other)
      if other > cell { lower_by_distance[other - cell] |= only(cell) }
    }
  }

  var links = List<Links>()
  for distance, lower in lower_by_distance {
    if lower != 0 { links.push(Links { lower, distance }) }
  }

  Board { solid, all, dark, links, neighbors, besides }
}

fn cells_beside(solid: Solid, place: Place) -> [Cell?; direction_count] {
  var cells: [Cell?; direction_count] = [none; direction_count]
  for cell, other in solid.places {
    offset = (other.layer - place.layer, other.row - place.row, other.column - place.column)
    if offsets.find(offset) is some(direction) { cells[direction] = cell }
  }

  cells
}

pub inline fn Board.neighbor(self, cell: Cell, direction: Direction) -> Cell? {
  @neighbors[cell][direction]
}

// Returns every cell that touches this one.
pub inline fn Board.beside(self, cell: Cell) -> Cells { @besides[cell] }

// Returns every cell that touches one of these.
pub inline fn Board.around(self, cells: Cells) -> Cells {
  var found: Cells = 0
  for link in @links {
    found |= ((cells & link.lower) <<% link.distance) | ((cells >> link.distance) & link.lower)
  }

  found
}

pub fn Board.is_one_piece(self) -> Bool { @are_joined(@all, within: @all) }

// A chain's cubes lie on the two colors in turn, so it has to start on a color that has half of the
// cells, or the odd one over. Returns the cells of such a color.
pub fn Board.starts_by_parity(self) -> Cells {
  match 2 * @dark.count_ones() - @solid.size() {
    0 => @all
    1 => @dark
    -1 => @all & ~@dark
    else => 0
  }
}

// Returns the cells of the color on which a chain that starts here has to end.
pub fn Board.ends_by_parity(self, start: Cell) -> Cells { @ends_after(start, @solid.size() - 1) }

// Returns the cells of the color that a path comes to, this many cubes after `head`.
pub fn Board.ends_after(self, head: Cell, cubes: Int) -> Cells {
  if has(@dark, head) == (cubes % 2 == 0) { @dark } else { @all & ~@dark }
}

// Tells whether a path may still be finished after its first cube is put at `start`.
pub fn Board.is_open_start(self, start: Cell) -> Bool {
  free = @all & ~only(start)
  has(@starts_by_parity(), start)
    and @is_one_piece()
    and @is_open(free, start, only(start), @ends_by_parity(start))
}

// Tells whether a path may still be finished. It has just filled `laid` and reached `head`, and
// its last cube has to be in `ends`. The free cells must have been in one piece before that.
pub inline fn Board.is_open(self, free: Cells, head: Cell, laid: Cells, ends: Cells) -> Bool {
  // A cell with only one way in can't be left again, so only the chain's last cube can fill it.
  dead_ends = free & ~@touching_two_of(free | only(head))
  if ((dead_ends & (dead_ends -% 1)) | (dead_ends & ~ends)) != 0 { return false }

  // Any space that's now cut off lies against the new cubes, so there's no need to look further.
  @are_joined(@around(laid) & free, within: free)
}

// Counts the neighbors of all 64 cells at once, as far as two.
pub inline fn Board.touching_two_of(self, cells: Cells) -> Cells {
  var one: Cells = 0, two: Cells = 0
  for link in @links {
    from_below = (cells & link.lower) <<% link.distance
    from_above = (cells >> link.distance) & link.lower
    two |= (from_below & from_above) | (one & (from_below | from_above))
    one |= from_below | from_above
  }

  two
}

// Floods outward from the lowest of the cells, until it has reached them all or can't spread.
inline fn Board.are_joined(self, cells: Cells, within: Cells) -> Bool {
  var reached = cells & (0 -% cells)
  while cells & ~reached != 0 {
    wider = reached | (@around(reached) & within)
    if wider == reached { return false }
    reached = wider
  }

  true
}
