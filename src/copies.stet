// Picks one path to stand for all of its rotated, mirrored and end-for-end copies. A path is given
// by its corners, and the one that's picked is the one whose corners come first by rank.
import ./board { Board, Cell, Cells, has }
import ./solid { max_cubes }
import ./symmetry { Symmetry, undoes }

// Bit i stands for the solid's symmetry i.
pub type Symmetries = u64

pub type Copies { pub readonly symmetries: List<Symmetry>, dark: Cells }
  claim @symmetries.size < 64
  claim every there in @symmetries {
    any back in @symmetries { undoes(back, there) }
  }

pub fn Copies.new(board: Board) -> Copies {
  claim result.symmetries == symmetry.all_of(board.solid)

  Copies { symmetries: symmetry.all_of(board.solid), dark: board.dark }
}

// Dark cells come first. In most symmetric solids, all of the paths that are followed then start on
// that color, so the explorer's levels have half as many heads, each with twice as many paths.
fn Copies.rank(self, cell: Cell) -> Int {
  if has(@dark, cell) { cell } else { max_cubes + cell }
}

spec fn Copies.is_before(self, a: [Cell], b: [Cell]) -> Bool {
  opaque
  a.size == b.size and any j in 0..a.size {
    @rank(a[j]) < @rank(b[j]) and every i in 0..j { a[i] == b[i] }
  }
}

spec fn moved(corners: [Cell], to: [Cell]) -> [Cell] { corners.map(cell => to.get(cell) else cell) }

// No rotated or mirrored copy of `a` comes before `b`.
spec fn Copies.is_never_before(self, a: [Cell], b: [Cell]) -> Bool {
  every each in @symmetries { not @is_before(moved(a, each), b) }
}

pub spec fn Copies.is_first(self, corners: [Cell]) -> Bool { @is_never_before(corners, corners) }

// The path comes first among its copies so far, and `left` has the symmetries that don't move it.
pub spec fn Copies.leads(self, corners: [Cell], left: Symmetries) -> Bool {
  opaque

  claim if result { @is_first(corners) }

  @is_first(corners)
    and every i, each in @symmetries { has_bit(left, i) == (moved(corners, each) == corners) }
}

pub fn Copies.every_symmetry(self) -> Symmetries {
  claim @leads([], result)

  (u64(1) << @symmetries.size) - 1
}

// Returns those of the symmetries that leave the next corner where it is too, or none if one moves
// it to a cell of lower rank, since the search follows that copy instead.
pub fn Copies.left_after(self, symmetries: Symmetries, cell: Cell) -> Symmetries? {
  claim every corners: List<Cell> {
    if @leads(corners, symmetries) {
      if result is some(left) {
        @leads(corners + [cell], left)
      } else {
        not @is_first(corners + [cell])
      }
    }
  } by {
    prove every each in @symmetries { @extends(corners, cell, each) } by {
      one_more_corner(self, corners, cell, each)
    }
  }

  if symmetries == 0 { return 0 }
  var left: Symmetries = 0
  for i, each in @symmetries {
    invariant every k in 0..64 {
      has_bit(left, k) == (k < i and has_bit(symmetries, k) and @symmetries[k].get(cell) == cell)
    }

    invariant every k in 0..i {
      if has_bit(symmetries, k) {
        @symmetries[k].get(cell) is some(to) and @rank(to) >= @rank(cell)
      }
    }

    if (symmetries >> i) & 1 == 0 { continue }
    if @rank(each[cell]) < @rank(cell) { return none }
    if each[cell] == cell { left |= u64(1) << i }
  }

  left
}

// How a path compares with a copy of itself, once it has one more corner.
spec fn Copies.extends(self, corners: [Cell], cell: Cell, each: [Cell]) -> Bool {
  (longer, to) = (corners + [cell], each.get(cell) else cell)
  was_tied = moved(corners, each) == corners
  (moved(longer, each) == longer) == (was_tied and to == cell)
    and @is_before(moved(longer, each), longer)
      == (@is_before(moved(corners, each), corners) or (was_tied and @rank(to) < @rank(cell)))
}

proof fn one_more_corner(copies: Copies, corners: [Cell], cell: Cell, each: [Cell]) {
  claim copies.extends(corners, cell, each)

  longer = corners + [cell]
  prove moved(longer, each) == moved(corners, each) + [each.get(cell) else cell]
}

pub spec fn Copies.is_first_either_way(self, corners: [Cell]) -> Bool {
  @is_first(corners)
    and not @is_before(corners.reversed(), corners)
    and @is_never_before(corners.reversed(), corners)
}

// Tells whether a finished path is the one to count. A chain that's the same both ways can follow
// each folding backward too.
pub fn Copies.is_counted(self, corners: [Cell], is_same_both_ways: Bool) -> Bool {
  proved require @is_first(corners)
  claim result == (not is_same_both_ways or @is_first_either_way(corners))

  if not is_same_both_ways { return true }
  backward = corners.reversed()
  if @precedes(backward, corners) { return false }
  for each in @symmetries {
    image = backward.map(cell => each[cell])
    prove image == moved(backward, each)
    if @precedes(image, corners) { return false }
  }

  true
}

fn Copies.precedes(self, a: [Cell], b: [Cell]) -> Bool {
  require a.size == b.size
  claim result == @is_before(a, b)

  for i, cell in a {
    if cell != b[i] { return @rank(cell) < @rank(b[i]) }
  }

  false
}

// Of two paths that are rotated or mirrored copies, only one is counted.
pub proof fn copies_count_once(copies: Copies, a: [Cell], b: [Cell], there: Symmetry) {
  require copies.symmetries.has(there), b == moved(a, there)
  claim if copies.is_first(a) and copies.is_first(b) { a == b }

  prove every back in copies.symmetries {
    if undoes(back, there) { moved(b, back) == a }
  }

  one_is_before(copies, a, b)
}

// The same goes for two that are end for end, whether or not one is rotated or mirrored too.
pub proof fn reversals_count_once(copies: Copies, a: [Cell], b: [Cell], there: Symmetry) {
  require b == a.reversed() or (copies.symmetries.has(there) and b == moved(a.reversed(), there))
  claim if copies.is_first_either_way(a) and copies.is_first_either_way(b) { a == b }

  if b == a.reversed() {
    prove b.reversed() == a
  } else {
    prove every back in copies.symmetries {
      if undoes(back, there) { moved(b.reversed(), back) == a }
    }
  }

  one_is_before(copies, a, b)
}

proof fn one_is_before(copies: Copies, a: [Cell], b: [Cell]) {
  require a.size == b.size
  claim a == b or copies.is_before(a, b) or copies.is_before(b, a)

  if not copies.is_before(a, b) and not copies.is_before(b, a) {
    prove every i in 0..a.size { a[i] == b[i] }
  }
}
