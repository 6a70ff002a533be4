// A folding in short form. A survey keeps thousands of these, so each has only a byte for a cube.
import ./folding { Folding }
import ./solid { Solid, max_cubes }

pub type Route {
  cells: [u8; max_cubes],  // Item i says which of the solid's places has cube i of the chain.
  pub readonly folding: ProofOnly<Folding>,  // the one that it was made from
}
  claim every cube, place in @folding.path { @folding.solid.places.get(@cells[cube]) == place }

pub fn Route.new(folding: Folding) -> Route {
  claim result.folding == folding
  claim never panics

  var cells: [u8; max_cubes] = [0; max_cubes]
  for cube, place in folding.path {
    cells[cube] = u8(folding.solid.places.find(place) else panic("a folding is inside its solid"))
  }

  Route { cells, folding: proof_only(folding) }
}

pub fn Route.unpack(self, solid: Solid) -> Folding {
  proved require solid == @folding.solid
  claim result == @folding
  claim never panics

  path = @cells[..solid.places.size].map(at => solid.places[at])
  Folding.along(solid, path) else panic("a route doesn't fill its solid")
}
