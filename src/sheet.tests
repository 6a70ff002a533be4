import random
import ./board { Board }
import ./chain_search { Finder }
import ./explorer { Explorer, Workspace }
import ./folding { Folding }
import ./model
import ./rating { Rating }
import ./samples { block, grown, grown_snugly, own_puzzle_of, places, puzzle_of, puzzle_with }
import ./solid { Place, Solid }

type CubeCount = Int where 2 <= it <= 40

test "a whole sheet" {
  folding =
    Folding.along(block(1, 2, 3), places("000 010 011 001 002 012")) else panic("no folding")
  expect write(puzzle_with(folding, Rating { foldings: 1, wrong_turns: 1200 }), 2, 7) == """
    PUZZLE 2 OF 7: Sample
    Difficulty 1,200, from 1,200 wrong turns and 1 folding.

    DRILLING LIST
    End       2  Drill right through, and widen one opening to hide a knot.
    Straight  0  Drill right through, from one face to the opposite one.
    Elbow     4  Drill to the center from two faces that share an edge.

    THREADING LIST
    Thread the cubes in this order. The cord is 6 cubes long, plus two knots.
     1 end          2 elbow        3 elbow        4 elbow        5 elbow
     6 end

    LAYER DRAWINGS
    Seen from above, bottom layer first. Lines show the cord within a layer.
    After a cube marked ^ it goes up a layer, and after one marked v it goes down.

    Layer 1
     1    4--- 5
     |    |    |
     2--- 3    6

    Clearance while folding hasn't been checked and should be tried by hand:
    cubes that fit in the finished solid may block each other on the way there.

    """
}

test "a solid's name can't send commands to the terminal" {
  expect not write(puzzle_of("a\u{1b}[2J", 1), 1, 1).has(0x1b)
}

test "the title names the guide's own chain, which can't send commands either" {
  expect write(own_puzzle_of("Brick", 1, "Red"), 1, 2)
    .starts_with("PUZZLE 1 OF 2: Brick, with Red\n")
  expect not write(own_puzzle_of("Brick", 1, "a\u{1b}[2J"), 1, 1).has(0x1b)
}

fn between(text: Str, from: Str, to: Str) -> Text {
  (text.cut_text(from).1 else panic("{from} is missing")).cut_text(to).0
}

// What's drawn beside a cube's number.
data Marks { goes_up: Bool, goes_down: Bool, cord_to_right: Bool, cord_to_front: Bool }

fn marks_for(path: [Place], cube: Int) -> Marks {
  here = path[cube]
  next = path.get(cube + 1) else here
  threaded = [path.get(cube - 1) else here, next]
  Marks {
    goes_up: next.layer == here.layer + 1,
    goes_down: next.layer == here.layer - 1,
    cord_to_right: threaded.any(other => other.column == here.column + 1),
    cord_to_front: threaded.any(other => other.row == here.row + 1),
  }
}

// Finds each numbered cube in the drawings, by where it stands under its layer's title, and checks
// that the cord is drawn from each number to the next, and nowhere else.
fn read_path(drawings: Str) -> List<Place> {
  var cubes = List<(Int, Place, Marks)>(), layer = 0
  for band in drawings.trim().replace("\n\nLayer", "\u{c}Layer").split(0x0c) {
    lines = band.lines()
    lefts = List.filled_by(lines[0].size, i => i).filter(i => lines[0][i] == 'L')
    for line_index in 1..lines.size by 2 {
      line = lines[line_index]
      for at in 1..line.size {
        if not line[at].is_digit() or line.get(at + 1) is some('0'..='9') { continue }
        panel = lefts.count(left => left <= at) - 1
        place = Place { layer: layer + panel, row: line_index / 2, column: (at - lefts[panel]) / 5 }
        marks = Marks {
          goes_up: line.get(at + 1) == '^',
          goes_down: line.get(at + 1) == 'v',
          cord_to_right: line.get(at + 2) == '-',
          cord_to_front: lines.get(line_index + 1) is some(below) and below.get(at) == '|',
        }

        cubes.push((line[at - 1..at + 1].trim().to_int() else panic("no number"), place, marks))
      }
    }

    layer += lefts.size
  }

  cubes.sort_by(cube => cube.0)
  expect every i in 0..cubes.size { cubes[i].0 == i + 1 }
  path = cubes.map(cube => cube.1)
  for i, cube in cubes { expect cube.2 == marks_for(path, i) }
  path
}

// Reads the printed sheet as a guide would, and checks it against the solid that was asked for.
fn expect_sheet_makes(solid: Solid, seed: u64) {
  explorer = Explorer.new(Board.new(solid))
  var space = Workspace.new()
  :found(folding) = Finder.new(explorer).find(edit space, random.new(seed), 20_000) else return
  text = write(puzzle_with(folding, Rating { foldings: 1, wrong_turns: 0 }), 1, 1)
  path = read_path(between(text, "goes down.\n", "Clearance"))

  corner = Place {
    layer: solid.places.map(place => place.layer).sorted()[0],
    row: solid.places.map(place => place.row).sorted()[0],
    column: solid.places.map(place => place.column).sorted()[0],
  }

  filled = path.map(place => Place {
    layer: corner.layer + place.layer,
    row: corner.row + place.row,
    column: corner.column + place.column,
  })

  expect filled.size == solid.size() and Set.of(filled) == Set.of(solid.places)
  expect every i in 1..path.size { model.touch(path[i - 1], path[i]) }

  joints = model.chain_along(path).joints
  threading = List.filled_by(joints.size, i => "{i + 2} {joints[i].name} ").join("")
  expect between(text, "two knots.\n", "LAYER").words().list().join(" ")
    == "1 end {threading}{path.size} end"
  expect between(text, "\nStraight", "Drill").trim()
    == "{joints.count(joint => joint is :straight)}"
  expect between(text, "\nElbow", "Drill").trim() == "{joints.count(joint => joint is :elbow)}"
}

test "the printed lists and drawings make an irregular solid" (seed: u64, size: CubeCount) {
  expect_sheet_makes(grown_snugly(seed, size), seed)
}

test "a drawing can have two rows with no cord between them" {
  expect_sheet_makes(grown(20, 29, 4), 20)
}

test "the printed lists and drawings make a large block" {
  expect_sheet_makes(
    each(block(4, 4, 4), block(16, 2, 2), block(2, 2, 16), block(3, 4, 5)),
    each(1, 2, 3),
  )
}
