// The ways to rotate or mirror a solid onto itself.
import ./board { Cell }
import ./solid { Place, Solid }

// Item i is the cell that cell i is moved to.
pub type Symmetry = List<Cell>

pub type Axis = Int where 0 <= it < 3
pub type Point = [Int; 3]

// A grid has 48 symmetries: each order of its axes, with any of them reversed.
pub data Motion { order: [Axis; 3], is_reversed: [Bool; 3] }
  where order[0] != order[1] and order[1] != order[2] and order[0] != order[2]

const axis_orders: [[Axis; 3]; 6] = [
  [0, 1, 2],
  [0, 2, 1],
  [1, 0, 2],
  [1, 2, 0],
  [2, 0, 1],
  [2, 1, 0],
]

pub const motion_count = 48
pub type MotionNumber = Int where 0 <= it < motion_count

// Motion 0 leaves everything where it is.
pub fn Motion.numbered(number: MotionNumber) -> Motion {
  Motion {
    order: axis_orders[number / 8],
    is_reversed: [number & 1 != 0, number & 2 != 0, number & 4 != 0],
  }
}

pub spec fn Motion.number(self) -> Int {
  opaque

  claim 0 <= result < motion_count and Motion.numbered(result) == self

  16 * @order[0]
    + 8 * Int(@order[1] > @order[2])
    + Int(@is_reversed[0])
    + 2 * Int(@is_reversed[1])
    + 4 * Int(@is_reversed[2])
}

// Returns how far along the axis the place lies, once it's been moved.
pub fn Motion.along(self, axis: Axis, place: Place) -> Int {
  distance = coordinate(place, @order[axis])
  if @is_reversed[axis] { -distance } else { distance }
}

pub fn coordinate(place: Place, axis: Axis) -> Size { [place.layer, place.row, place.column][axis] }

// The motion, and then one slide, takes each cell to where the symmetry says.
pub spec fn Motion.makes(self, symmetry: [Cell], solid: Solid) -> Bool {
  opaque
  places = solid.places
  symmetry.size == places.size
    and (every cell in symmetry { cell < places.size })
    and every cell, place in places {
      every axis in 0..3 {
        offset(places[symmetry[0]], places[symmetry[cell]], axis)
          == if @is_reversed[axis] {
            offset(place, places[0], @order[axis])
          } else {
            offset(places[0], place, @order[axis])
          }
      }
    }
}

spec fn offset(from: Place, to: Place, axis: Int) -> Int {
  match axis {
    0 => to.layer - from.layer
    1 => to.row - from.row
    else => to.column - from.column
  }
}

pub spec fn moves_a_cube(symmetry: [Cell]) -> Bool {
  any cell, to in symmetry { to != cell }
}

pub spec fn undoes(back: [Cell], there: [Cell]) -> Bool {
  back.size == there.size and every cell, to in there { to < back.size and back[to] == cell }
}

// Returns each symmetry that moves at least one cube, once. There are at most 47.
pub fn all_of(solid: Solid) -> List<Symmetry> {
  claim every symmetry in result {
    moves_a_cube(symmetry) and any motion: Motion { motion.makes(symmetry, solid) }
  }

  claim every symmetry: Symmetry {
    every motion: Motion {
      if motion.makes(symmetry, solid) and moves_a_cube(symmetry) { result.has(symmetry) }
    }
  }

  claim every j in 0..result.size {
    every i in 0..j { result[i] != result[j] }
  }

  claim result.size <= motion_count
  claim every there in result {
    any back in result { undoes(back, there) }
  } by {
    prove every motion: Motion {
      if motion.makes(there, solid) { result.has(inverse(there)) and undoes(inverse(there), there) }
    } by {
      can_be_undone(solid, motion, there)
    }
  }

  var symmetries = List<Symmetry>()
  for number in 0..motion_count {
    invariant every symmetry in symmetries {
      moves_a_cube(symmetry) and any motion: Motion { motion.makes(symmetry, solid) }
    }

    invariant every symmetry: Symmetry {
      every motion: Motion {
        if motion.number() < number and motion.makes(symmetry, solid) and moves_a_cube(symmetry) {
          symmetries.has(symmetry)
        }
      }
    }

    symmetry = Motion.numbered(number).symmetry_of(solid) else continue
    if any cell in 0..symmetry.size { symmetry[cell] != cell } { symmetries.push_unique(symmetry) }
  }

  symmetries
}

// Returns none if the solid doesn't come to lie on itself.
fn Motion.symmetry_of(self, solid: Solid) -> Symmetry? {
  claim if result is some(found) { @makes(found, solid) }
  claim every symmetry: Symmetry {
    if @makes(symmetry, solid) { result == symmetry }
  }

  original = Motion.numbered(0).apply(solid.places)
  moved = @apply(solid.places)
  prove every symmetry: Symmetry {
    if @makes(symmetry, solid) { is_lookup(symmetry, moved, original) }
  } by {
    lands_on_itself(solid, self, symmetry, moved, original)
  }

  prove every j in 0..original.size {
    every i in 0..j { original[i] != original[j] }
  } by {
    prove any axis in 0..3 { original[i][axis] != original[j][axis] } by {
      prove original[i][0] != original[j][0]
        or original[i][1] != original[j][1]
        or original[i][2] != original[j][2]
    }
  }

  look_up(moved, original)
}

spec fn is_lookup(cells: [Cell], points: [Point], among: [Point]) -> Bool {
  cells.size == points.size
    and every i, cell in cells { cell < among.size and among[cell] == points[i] }
}

fn look_up(points: [Point], among: [Point]) -> List<Cell>? {
  proved require every j in 0..among.size {
    every i in 0..j { among[i] != among[j] }
  }

  claim if result is some(found) { is_lookup(found, points, among) }
  claim every cells: List<Cell> {
    if is_lookup(cells, points, among) { result == cells }
  }

  var cells = List<Cell>()
  for point in points { cells.push(try among.find(point)) }
  cells
}

// Moves the places, and slides them against the origin.
pub fn Motion.apply(self, places: [Place]) -> List<Point> {
  claim result.size == places.size and every axis in 0..3 { @gives(result, places, axis) }

  corner = [@lowest(0, places), @lowest(1, places), @lowest(2, places)]
  places.map(place => [
    @along(0, place) - corner[0],
    @along(1, place) - corner[1],
    @along(2, place) - corner[2],
  ])
}

fn Motion.lowest(self, axis: Axis, places: [Place]) -> Int {
  claim every place in places { result <= @along(axis, place) }
  claim any place in places { result == @along(axis, place) }

  places.map(place => @along(axis, place)).min() else panic("a solid has cubes")
}

pub spec fn Motion.gives(self, points: [Point], places: [Place], axis: Axis) -> Bool {
  points.size == places.size
    and (every point in points { point[axis] >= 0 })
    and (any point in points { point[axis] == 0 })
    and every i, place in places {
      points[i][axis] - points[0][axis] == @along(axis, place) - @along(axis, places[0])
    }
}

// Both sets of points lie against the origin, so no further slide is needed.
proof fn lands_on_itself(
  solid: Solid,
  motion: Motion,
  symmetry: [Cell],
  moved: [Point],
  original: [Point],
) {
  require motion.makes(symmetry, solid), moved.size == original.size == solid.places.size
  require every axis in 0..3 { motion.gives(moved, solid.places, axis) }
  require every axis in 0..3 { Motion.numbered(0).gives(original, solid.places, axis) }
  claim is_lookup(symmetry, moved, original)

  unfold motion.makes(symmetry, solid)
  reaches_every_cell(solid, motion, symmetry)
  prove every axis in 0..3 {
    every i, cell in symmetry { original[cell][axis] == moved[i][axis] }
  } by {
    no_slide(symmetry, moved, original, axis)
  }
}

proof fn reaches_every_cell(solid: Solid, motion: Motion, symmetry: [Cell]) {
  require motion.makes(symmetry, solid)
  claim every j in 0..symmetry.size {
    every i in 0..j { symmetry[i] != symmetry[j] }
  }

  claim every cell in 0..symmetry.size {
    any to in symmetry { to == cell }
  }

  pigeonhole_in_range(symmetry, cell => cell, 0, symmetry.size)
}

proof fn no_slide(symmetry: [Cell], moved: [Point], original: [Point], axis: Axis) {
  require symmetry.size == moved.size == original.size,
    every cell in symmetry { cell < original.size }
  require every cell in 0..symmetry.size {
    any to in symmetry { to == cell }
  }

  require every point in moved { point[axis] >= 0 }, any point in moved { point[axis] == 0 }
  require every point in original { point[axis] >= 0 }, any point in original { point[axis] == 0 }
  require every i, cell in symmetry {
    original[cell][axis] - moved[i][axis] == original[symmetry[0]][axis] - moved[0][axis]
  }

  claim every i, cell in symmetry { original[cell][axis] == moved[i][axis] }
}

spec fn inverse(symmetry: Symmetry) -> [Cell] {
  range_list(0, symmetry.size)
    .map(cell => Cell.of(symmetry.find_where(to => to == cell) else 0) else 0)
}

pub spec fn Motion.inverse(self) -> Motion {
  opaque

  claim every axis in 0..3 {
    @order[result.order[axis]] == axis
      and result.is_reversed[axis] == @is_reversed[result.order[axis]]
  }

  order = [@source_of(0), @source_of(1), @source_of(2)]
  Motion {
    order,
    is_reversed: [@is_reversed[order[0]], @is_reversed[order[1]], @is_reversed[order[2]]],
  }
}

spec fn Motion.source_of(self, axis: Axis) -> Axis {
  if @order[0] == axis { 0 } else if @order[1] == axis { 1 } else { 2 }
}

proof fn can_be_undone(solid: Solid, motion: Motion, there: Symmetry) {
  spec back = inverse(there)

  require motion.makes(there, solid), moves_a_cube(there)

  claim undoes(back, there) and moves_a_cube(back) and motion.inverse().makes(back, solid)

  unfold motion.makes(there, solid)
  reaches_every_cell(solid, motion, there)
  prove every cell, from in back { from < there.size and there[from] == cell }
  prove undoes(back, there)
}
