// The ways to rotate or mirror a solid onto itself.
import ./board { Cell }
import ./solid { Place, Solid }

// Item i is the cell that cell i is moved to.
pub type Symmetry = List<Cell>

// A grid has 48 symmetries: each order of its axes, with any of them reversed.
const axis_orders = [[0, 1, 2], [0, 2, 1], [1, 0, 2], [1, 2, 0], [2, 0, 1], [2, 1, 0]]

// Returns each symmetry that moves at least one cube, once. There are at most 47.
pub fn all_of(solid: Solid) -> List<Symmetry> {
  original = moved(solid.places, [0, 1, 2], 0)
  identity: Symmetry = List.filled_by(original.size, cell => Cell(cell))
  var symmetries = List<Symmetry>()
  for order in axis_orders {
    for reversed_axes in 0..8 {
      symmetry: Symmetry = moved(solid.places, order, reversed_axes)
        .filter_map(point => Cell(try original.find(point)))
      if symmetry.size == original.size and symmetry != identity {
        symmetries.push_unique(symmetry)
      }
    }
  }

  symmetries
}

// Reorders the axes, reverses those whose bits are set, and slides the result against the origin.
fn moved(places: [Place], order: [Int; 3], reversed_axes: Int) -> List<[Int; 3]> {
  var points = List.filled(places.size, [0; 3])
  for axis in 0..3 {
    sign = if (reversed_axes >> axis) & 1 == 1 { -1 } else { 1 }
    values = places.map(place => sign * [place.layer, place.row, place.column][order[axis]])
    lowest = values.min() else panic("a solid has cubes")
    for i, value in values { points[i][axis] = value - lowest }
  }

  points
}
