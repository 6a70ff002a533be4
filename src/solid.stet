// A target solid: the places on a grid that a folded chain has to fill.

pub const min_cubes = 2  // A single cube has no joint, so it isn't a chain.
pub const max_cubes = 64

// Rows run from the back to the front, and layers from the bottom up.
pub data Place { layer: Size, row: Size, column: Size }

Place is Ordered

pub data Solid { name: Text, places: List<Place> }
  where min_cubes <= places.size <= max_cubes, has_no_repeats(places)

pub fn Solid.size(self) -> Int { @places.size }

pub fn has_no_repeats(places: [Place]) -> Bool {
  every i in 0..places.size {
    every j in 0..i { places[i] != places[j] }
  }
}
