// What it means for a partial path to have a way to finish, and why each kind of pruning is safe.
// It's all for proofs, and goes by the solid's coordinates, so it uses none of the searches'
// tables.
import ./cell_sets { is_subset, lowest, one_fewer, without }
import ./folding { can_be_filled, fills, is_face_to_face }
import ./solid { Place, Solid }

pub spec fn are_beside(solid: Solid, a: Int, b: Int) -> Bool {
  opaque

  claim if result {
    0 <= a < solid.places.size and 0 <= b < solid.places.size and a != b
  }

  0 <= a < solid.places.size
    and 0 <= b < solid.places.size
    and is_face_to_face(solid.places[a], solid.places[b])
}

pub proof fn beside_both_ways(solid: Solid, a: Int, b: Int) {
  claim are_beside(solid, a, b) == are_beside(solid, b, a)
}

pub const anywhere = u64.max_value()

// Some path goes on from `head` through each of the free cells, and stops in one of `ends`.
pub spec fn can_finish(solid: Solid, head: Int, free: u64, ends: u64) -> Bool {
  decreases free

  if free == 0 { return has_bit(ends, head) }
  any next in 0..64 {
    has_bit(free, next)
      and are_beside(solid, head, next)
      and can_finish(solid, next, without(free, next), ends)
  }
}

// The head is a filled cell of the solid, and some path goes on from it through each free one.
pub spec fn is_viable(solid: Solid, head: Int, free: u64) -> Bool {
  0 <= head < solid.places.size
    and not has_bit(free, head)
    and can_finish(solid, head, free, anywhere)
}

// The cell that such a path goes to first.
pub spec fn way_on(solid: Solid, head: Int, free: u64, ends: u64) -> Int {
  opaque

  require free != 0, can_finish(solid, head, free, ends)
  claim has_bit(free, result) and are_beside(solid, head, result)
  claim can_finish(solid, result, without(free, result), ends)

  for next in 0..64 {
    if has_bit(free, next)
        and are_beside(solid, head, next)
        and can_finish(solid, next, without(free, next), ends) {
      return next
    }
  }

  0
}

pub spec fn cells_of(solid: Solid) -> u64 {
  opaque

  claim every cell in 0..64 { has_bit(result, cell) == (cell < solid.places.size) }

  u64.max_value() >> (64 - solid.places.size)
}

// Some path through the whole solid has its first cube here.
pub spec fn can_start_at(solid: Solid, start: Int) -> Bool {
  0 <= start < solid.places.size
    and can_finish(solid, start, without(cells_of(solid), start), anywhere)
}

// This ties the searches' claims, which are about cells, to the rule, which is about places.
pub proof fn folding_has_a_start(solid: Solid) {
  claim if can_be_filled(solid) {
    any start in 0..64 { can_start_at(solid, start) }
  }

  prove every path: List<Place> {
    if fills(path, solid) { can_start_at(solid, cell_at(solid, path[0])) }
  } by {
    folding_finishes(solid, path, 0, without(cells_of(solid), cell_at(solid, path[0])))
  }
}

spec fn cell_at(solid: Solid, place: Place) -> Int { solid.places.find(place) else 0 }

// A folding can be finished from each of its cubes.
proof fn folding_finishes(solid: Solid, path: [Place], cube: Int, free: u64) {
  require fills(path, solid), 0 <= cube < path.size
  require every k in 0..64 {
    has_bit(free, k)
      == (k < solid.places.size and any i in cube + 1..path.size { path[i] == solid.places[k] })
  }

  decreases path.size - cube
  claim can_finish(solid, cell_at(solid, path[cube]), free, anywhere)

  if cube + 1 < path.size {
    next = cell_at(solid, path[cube + 1])
    folding_finishes(solid, path, cube + 1, without(free, next))
  }
}

pub proof fn ends_in_a_free_cell(solid: Solid, head: Int, free: u64, ends: u64, cells: u64) {
  require is_subset(free, cells)
  decreases free
  claim if (free != 0 or has_bit(cells, head)) and can_finish(solid, head, free, ends) {
    can_finish(solid, head, free, cells & ends)
  }

  if free != 0 and can_finish(solid, head, free, ends) {
    next = way_on(solid, head, free, ends)
    ends_in_a_free_cell(solid, next, without(free, next), ends, cells)
  }
}

// Parity

// Of any two cells that touch, just one is dark.
pub spec fn is_chequered(solid: Solid, dark: u64) -> Bool {
  every a in 0..64 {
    every b in 0..64 {
      if are_beside(solid, a, b) { has_bit(dark, a) != has_bit(dark, b) }
    }
  }
}

pub proof fn colors_balance(solid: Solid, head: Int, free: u64, ends: u64, dark: u64) {
  require can_finish(solid, head, free, ends), is_chequered(solid, dark)
  decreases free
  claim (free & dark).count_ones() == (free.count_ones() + Int(not has_bit(dark, head))) / 2

  if free != 0 {
    next = way_on(solid, head, free, ends)
    colors_balance(solid, next, without(free, next), ends, dark)
    one_fewer(free, next)
    cell_sets.one_fewer_among(free, next, dark)
  }
}

// `color` has every cell of the color on which the path has to end.
pub proof fn ends_on_one_color(
  solid: Solid,
  head: Int,
  free: u64,
  ends: u64,
  dark: u64,
  color: u64,
) {
  require can_finish(solid, head, free, ends),
    is_chequered(solid, dark),
    0 <= head < solid.places.size
  require every k in 0..solid.places.size {
    if (has_bit(dark, k) == has_bit(dark, head)) == (free.count_ones() % 2 == 0) {
      has_bit(color, k)
    }
  }

  decreases free
  claim can_finish(solid, head, free, color)

  if free != 0 {
    next = way_on(solid, head, free, ends)
    one_fewer(free, next)
    ends_on_one_color(solid, next, without(free, next), ends, dark, color)
  }
}

// Dead ends

pub spec fn touches_two(solid: Solid, cell: Int, cells: u64) -> Bool {
  any a in 0..64 {
    any b in 0..64 {
      a != b
        and has_bit(cells, a)
        and has_bit(cells, b)
        and are_beside(solid, cell, a)
        and are_beside(solid, cell, b)
    }
  }
}

// `ways_in` has the head and the free cells. Only the last cube can be in a cell that doesn't touch
// two of those.
pub proof fn dead_end_is_last(
  solid: Solid,
  head: Int,
  free: u64,
  ends: u64,
  ways_in: u64,
  a: Int,
  b: Int,
) {
  require can_finish(solid, head, free, ends), not has_bit(free, head)
  require has_bit(ways_in, head), is_subset(free, ways_in)
  require has_bit(free, a), not touches_two(solid, a, ways_in)
  require has_bit(free, b), not touches_two(solid, b, ways_in)
  decreases free
  claim a == b and has_bit(ends, a)

  next = way_on(solid, head, free, ends)
  rest = without(free, next)
  if rest != 0 {
    beside_both_ways(solid, head, next)
    prove are_beside(solid, next, way_on(solid, next, rest, ends))

    // The path enters the next cell and leaves it, so that isn't a dead end.
    prove touches_two(solid, next, ways_in)
    dead_end_is_last(solid, next, rest, ends, ways_in, a, b)
  }
}

// The same, in the form in which the searches test it.
pub proof fn one_dead_end_at_most(
  solid: Solid,
  head: Int,
  free: u64,
  ends: u64,
  ways_in: u64,
  dead: u64,
) {
  require can_finish(solid, head, free, ends), not has_bit(free, head)
  require has_bit(ways_in, head), is_subset(free, ways_in)
  require every k in 0..64 {
    if has_bit(dead, k) { has_bit(free, k) and not touches_two(solid, k, ways_in) }
  }

  claim (dead & (dead -% 1)) | (dead & ~ends) == 0

  if dead != 0 {
    first = lowest(dead)
    others = without(dead, first)
    dead_end_is_last(solid, head, free, ends, ways_in, first, first)
    if others != 0 {
      dead_end_is_last(solid, head, free, ends, ways_in, first, lowest(others))
    }

    prove dead == u64(1) <<% first
  }
}

// Cut-off spaces

// None of the cells that are in `part` touches one that isn't.
pub spec fn is_walled_off(solid: Solid, part: u64, cells: u64) -> Bool {
  every a in 0..64 {
    every b in 0..64 {
      if are_beside(solid, a, b) and has_bit(cells, a) and has_bit(cells, b) and has_bit(part, a) {
        has_bit(part, b)
      }
    }
  }
}

// No wall splits the cells in two.
pub spec fn is_one_space(solid: Solid, cells: u64) -> Bool {
  opaque
  every part: u64 {
    if is_walled_off(solid, part, cells) { cells & part == 0 or cells & ~part == 0 }
  }
}

pub proof fn wall_splits(solid: Solid, part: u64, cells: u64) {
  require is_walled_off(solid, part, cells), cells & part != 0, cells & ~part != 0
  claim not is_one_space(solid, cells)
}

proof fn stays_on_one_side(
  solid: Solid,
  head: Int,
  free: u64,
  ends: u64,
  part: u64,
  cells: u64,
  cell: Int,
) {
  require can_finish(solid, head, free, ends), is_walled_off(solid, part, cells)
  require has_bit(cells, head), is_subset(free, cells), cell == head or has_bit(free, cell)
  decreases free
  claim has_bit(part, cell) == has_bit(part, head)

  if cell != head {
    next = way_on(solid, head, free, ends)
    beside_both_ways(solid, head, next)
    stays_on_one_side(solid, next, without(free, next), ends, part, cells, cell)
  }
}

pub proof fn path_fills_one_space(solid: Solid, first: Int, cells: u64, ends: u64) {
  require has_bit(cells, first), can_finish(solid, first, without(cells, first), ends)
  claim is_one_space(solid, cells)

  free = without(cells, first)
  prove every part: u64 {
    if is_walled_off(solid, part, cells) { cells & part == 0 or cells & ~part == 0 }
  } by {
    stays_on_one_side(solid, first, free, ends, part, cells, lowest(cells & part))
    stays_on_one_side(solid, first, free, ends, part, cells, lowest(cells & ~part))
  }
}

pub proof fn nothing_is_cut_off(solid: Solid, head: Int, free: u64, ends: u64) {
  require can_finish(solid, head, free, ends)
  claim is_one_space(solid, free)

  if free != 0 {
    path_fills_one_space(solid, way_on(solid, head, free, ends), free, ends)
  }
}
