// A chain that's been folded into a solid and rated. A survey keeps thousands of these, so they
// share their solid, and a folding is only unpacked when it's needed for a sheet.
import ./folding { Folding }
import ./rating { Rating }
import ./route { Route }
import ./solid { Solid }

pub type Puzzle {
  pub readonly solid: Frozen<Solid>,
  pub readonly route: Route,
  pub readonly rating: Rating,
  pub readonly chain_name: Text?,  // Only a chain that the guide already owns has a name.
} where rating.foldings >= 1
  claim @solid.value == @route.folding.solid

pub fn Puzzle.new(
  solid: Frozen<Solid>,
  route: Route,
  rating: Rating,
  chain_name: Text? = none,
) -> Puzzle {
  proved require solid.value == route.folding.solid
  claim result.route == route and result.rating == rating and result.chain_name == chain_name

  Puzzle { solid, route, rating, chain_name }
}

pub fn Puzzle.folding(self) -> Folding {
  claim result == @route.folding

  @route.unpack(@solid.value)
}

// Returns the wrong turns for each folding, rounded up. A chain with many wrong turns is still easy
// if it has many foldings to come across.
pub fn Puzzle.difficulty(self) -> Size {
  claim (result - 1) * @rating.foldings < @rating.wrong_turns <= result * @rating.foldings

  @rating.wrong_turns.ceil_div(@rating.foldings)
}

pub fn Puzzle.is_harder_than(self, limit: Size?) -> Bool {
  claim result == (limit is some(most) and @rating.wrong_turns > most * @rating.foldings)

  limit is some(most) and @difficulty() > most
}

pub spec fn has_difficulty(puzzles: [Puzzle], difficulty: Int) -> Bool {
  any puzzle in puzzles { puzzle.difficulty() == difficulty }
}

pub spec fn none_harder(puzzles: [Puzzle], limit: Size?) -> Bool {
  every puzzle in puzzles { not puzzle.is_harder_than(limit) }
}

pub fn Puzzle.solid_name(self) -> Str { @solid.name }

pub fn Puzzle.is_own(self) -> Bool { @chain_name is not none }

pub fn Puzzle.title(self) -> Text {
  if @chain_name is some(name) { "{@solid.name}, with {name}" } else { @solid.name }
}
