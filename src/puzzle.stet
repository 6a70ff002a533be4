// A chain that's been folded into a solid and rated. A survey keeps thousands of these, so they
// share their solid, and each has only a byte for a cube until it's needed for a sheet.
import ./folding { Folding }
import ./rating { Rating }
import ./solid { Solid, max_cubes }

pub data Puzzle { solid: Frozen<Solid>, route: Route, rating: Rating } where rating.foldings >= 1

// Item i says which of the solid's places has cube i of the chain.
pub type Route = [u8; max_cubes]

pub fn route_of(folding: Folding) -> Route {
  var route: Route = [0; max_cubes]
  for cube, place in folding.path {
    route[cube] = u8(folding.solid.places.find(place) else panic("a folding is inside its solid"))
  }

  route
}

// The route is checked again here, as for any other folding.
pub fn Puzzle.folding(self) -> Folding {
  path = @route[..@solid.places.size].map(at => @solid.places[at])
  Folding.along(@solid.value, path) else panic("a puzzle's route doesn't fill its solid")
}

// Returns the wrong turns for each folding, rounded up. A chain with many wrong turns is still easy
// if it has many foldings to come across.
pub fn Puzzle.difficulty(self) -> Size {
  claim (result - 1) * @rating.foldings < @rating.wrong_turns <= result * @rating.foldings

  @rating.wrong_turns.ceil_div(@rating.foldings)
}

pub fn Puzzle.solid_name(self) -> Str { @solid.name }
