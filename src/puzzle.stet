// A chain that's been folded into a solid and rated. A survey keeps thousands of these, so they
// share their solid, and a folding is only unpacked when it's needed for a sheet.
import ./folding { Folding }
import ./rating { Rating }
import ./route { Route }
import ./solid { Solid }

pub type Puzzle {
  pub readonly solid: Frozen<Solid>,
  pub readonly route: Route,
  pub readonly rating: Rating,
} where rating.foldings >= 1
  claim @solid.value == @route.folding.solid

pub fn Puzzle.new(solid: Frozen<Solid>, route: Route, rating: Rating) -> Puzzle {
  proved require solid.value == route.folding.solid
  claim result.route == route and result.rating == rating

  Puzzle { solid, route, rating }
}

pub fn Puzzle.folding(self) -> Folding {
  claim result == @route.folding

  @route.unpack(@solid.value)
}

// Returns the wrong turns for each folding, rounded up. A chain with many wrong turns is still easy
// if it has many foldings to come across.
pub fn Puzzle.difficulty(self) -> Size {
  claim (result - 1) * @rating.foldings < @rating.wrong_turns <= result * @rating.foldings

  @rating.wrong_turns.ceil_div(@rating.foldings)
}

pub fn Puzzle.solid_name(self) -> Str { @solid.name }
