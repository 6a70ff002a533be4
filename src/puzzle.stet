// A chain that's been folded into a solid and rated.
import ./folding { Folding }
import ./rating { Rating }

pub data Puzzle { folding: Folding, rating: Rating } where rating.foldings >= 1

// Returns the wrong turns for each folding, rounded up. A chain with many wrong turns is still easy
// if it has many foldings to come across.
pub fn Puzzle.difficulty(self) -> Size { @rating.wrong_turns.ceil_div(@rating.foldings) }

pub fn Puzzle.solid_name(self) -> Str { @folding.solid.name }
