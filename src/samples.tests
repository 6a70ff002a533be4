// Solids and chains for the other tests.
import random
import ./chain { Chain, Joint }
import ./folding { Folding }
import ./model
import ./puzzle { Puzzle }
import ./rating { Rating }
import ./route { Route }
import ./solid { Place, Solid }
import ./solid_file

pub fn drawn(drawing: Str) -> Solid {
  solids = solid_file.parse("solid Sample\n{drawing}") catch e { panic("{e.problem.message}") }
  solids[0]
}

pub fn block(layers: Size, rows: Size, columns: Size) -> Solid {
  drawn(("{"#".repeat(columns)} ".repeat(layers) + "\n").repeat(rows))
}

// Takes S for a straight cube and E for an elbow, and leaves out the two ends.
pub fn spelled(letters: Str) -> Chain {
  Chain { joints: letters.bytes.map(letter => if letter == 'S' { Joint.straight } else { :elbow }) }
}

// Takes three digits for each place: its layer, row and column.
pub fn places(digits: Str) -> List<Place> {
  digits.words().map(word => {
    Place { layer: word[0] - '0', row: word[1] - '0', column: word[2] - '0' }
  })
}

// Grows a solid a cube at a time, inside a box with the given side, so that it's in one piece.
pub fn grown(seed: u64, size: Int, side: Int) -> Solid {
  var rng = random.new(seed), cubes: List<Place> = [Place { layer: 1, row: 1, column: 1 }]
  while cubes.size < size {
    place = Place { layer: rng.below(side), row: rng.below(side), column: rng.below(side) }
    if not cubes.has(place) and cubes.any(cube => model.touch(cube, place)) { cubes.push(place) }
  }

  Solid { name: "Grown", places: cubes }
}

// Makes a puzzle of two cubes, with a rating that's made up.
pub fn puzzle_of(solid_name: Str, difficulty: Size) -> Puzzle {
  solid = Solid { name: solid_name, places: places("000 001") }
  folding = Folding.along(solid, solid.places) else panic("two cubes make a chain")
  puzzle_with(folding, Rating { foldings: 1, wrong_turns: difficulty })
}

pub fn puzzle_with(folding: Folding, rating: Rating) -> Puzzle {
  Puzzle.new(Frozen.of(copy folding.solid), Route.new(folding), rating)
}
