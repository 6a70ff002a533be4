// Solids and chains for the other tests.
import random
import ./chain { Chain, Joint }
import ./folding { Folding }
import ./model
import ./puzzle { Puzzle }
import ./rating { Rating }
import ./route { Route }
import ./solid { Place, Solid }
import ./solid_file

pub fn drawn(drawing: Str) -> Solid {
  file = solid_file.parse("solid Sample\n{drawing}") catch e { panic("{e.problem.message()}") }
  file.solids[0]
}

pub fn block(layers: Size, rows: Size, columns: Size) -> Solid {
  drawn(("{"#".repeat(columns)} ".repeat(layers) + "\n").repeat(rows))
}

// Takes S for a straight cube and E for an elbow, and leaves out the two ends.
pub fn spelled(letters: Str) -> Chain {
  Chain { joints: letters.bytes.map(letter => if letter == 'S' { Joint.straight } else { :elbow }) }
}

// Returns a chain with so few straights that it often folds. Each of `straights` picks one of 16
// joints, so it makes no straight if the chain is too short to have that one.
pub fn mostly_elbows(joint_count: Size, straights: [u8]) -> Chain {
  joints = List.filled_by(joint_count, i => {
    if straights.any(at => at % 16 == i) { Joint.straight } else { :elbow }
  })

  Chain { joints }
}

// Takes three digits for each place: its layer, row and column.
pub fn places(digits: Str) -> List<Place> {
  digits.words().map(word => {
    Place { layer: word[0] - '0', row: word[1] - '0', column: word[2] - '0' }
  })
}

// Grows a solid a cube at a time, inside a box with the given side, so that it's in one piece.
pub fn grown(seed: u64, size: Int, side: Int) -> Solid {
  var rng = random.new(seed), cubes: List<Place> = [Place { layer: 1, row: 1, column: 1 }]
  while cubes.size < size {
    place = Place { layer: rng.below(side), row: rng.below(side), column: rng.below(side) }
    if not cubes.has(place) and cubes.any(cube => model.touch(cube, place)) { cubes.push(place) }
  }

  Solid { name: "Grown", places: cubes }
}

// Grows a solid in a box with a side of 3 if its cubes fit in one, and otherwise 4. In a roomier
// box it would be straggly, and would seldom have a chain to test with.
pub fn grown_snugly(seed: u64, size: Int) -> Solid {
  grown(seed, size, if size <= 3 * 3 * 3 { 3 } else { 4 })
}

// Returns a random path of this many cubes, in a box with the given side, from a place in column 0.
// It keeps near its own cubes, so the solid that it fills is compact and has many other paths.
pub fn winding(seed: u64, size: Int, side: Int) -> List<Place> {
  box = List.filled_by(side.pow(3), i => Place {
    layer: i / side / side,
    row: i / side % side,
    column: i % side,
  })

  var rng = random.new(seed), path = List<Place>()
  while path.size < size {
    ways = box.filter(place => {
      if path.last() is some(head) {
        model.touch(head, place) and not path.has(place)
      } else {
        place.column == 0
      }
    })

    ahead = ways.first_where(
      way => path.size > 1 and model.joint_at(path + [way], path.size - 1) is :straight
    )
    if ahead is some(way) and rng.chance(0.6) {
      path.push(way)
    } else if rng.choice(ways) is some(a) and rng.choice(ways) is some(b) {
      is_a_snugger =
        path.count(cube => model.touch(cube, a)) >= path.count(cube => model.touch(cube, b))
      path.push(if is_a_snugger { a } else { b })
    } else {
      path.truncate(rng.below(path.size))
    }
  }

  path
}

pub type Likeness = mirrored | half_turned | inverted

// Joins a winding to a copy of itself, end to end. The solid is then symmetric however irregular it
// is, and the chain is the same both ways.
pub fn doubled(half: [Place], side: Int, likeness: Likeness) -> List<Place> {
  other_half = half.map(place => Place {
    layer: if likeness is :inverted {
      side + 2 * half[0].layer - place.layer
    } else {
      side + place.layer
    },
    row: if likeness is :mirrored { side + place.row } else { side + 2 * half[0].row - place.row },
    column: side - 1 - place.column,
  })

  other_half.reversed() + half.map(place => Place {
    layer: side + place.layer,
    row: side + place.row,
    column: side + place.column,
  })
}

// Returns the solid that the path fills, with its places in the order that a drawing would give.
pub fn filled_by(path: [Place]) -> Solid {
  Solid { name: "Wound", places: path.sorted_by(place => (place.layer, place.row, place.column)) }
}

// Makes a puzzle of two cubes, with a rating that's made up.
pub fn puzzle_of(solid_name: Str, difficulty: Size) -> Puzzle {
  solid = Solid { name: solid_name, places: places("000 001") }
  folding = Folding.along(solid, solid.places) else panic("two cubes make a chain")
  puzzle_with(folding, Rating { foldings: 1, wrong_turns: difficulty })
}

pub fn own_puzzle_of(solid_name: Str, difficulty: Size, chain_name: Text) -> Puzzle {
  plain = puzzle_of(solid_name, difficulty)
  Puzzle.new(plain.solid, plain.route, plain.rating, chain_name)
}

pub fn puzzle_with(folding: Folding, rating: Rating) -> Puzzle {
  Puzzle.new(Frozen.of(copy folding.solid), Route.new(folding), rating)
}
