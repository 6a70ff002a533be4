// The sheet that a guide makes one puzzle from.
import printf
import unicode
import ./drilling { Drilling, drillings }
import ./layers
import ./puzzle { Puzzle }

pub const clearance_warning = """
  Clearance while folding hasn't been checked and should be tried by hand:
  cubes that fit in the finished solid may block each other on the way there.
  """

const cubes_per_line = 5

pub fn write(puzzle: Puzzle, number: Int, out_of: Int) -> Text {
  claim result.ends_with("{clearance_warning}\n")

  // The lists and the drawings are of the folding that was found and rated.
  claim before drillings(chain) { chain == puzzle.route.folding.chain }
  claim before layers.draw(drawn) { drawn == puzzle.route.folding }

  // They're all on the sheet, and so is its difficulty.
  claim result.contains(drilling_list(drillings(puzzle.route.folding.chain)))
  claim result.contains(threading_list(drillings(puzzle.route.folding.chain)))
  claim any layers.draw returned drawings { result.contains(drawings) }
  claim result.contains(difficulty_line(puzzle))

  folding = puzzle.folding()
  cubes = drillings(folding.chain)
  page_of([
    "PUZZLE {number} OF {out_of}: {printf.replace_control_chars(puzzle.title())}",
    difficulty_line(puzzle),
    "\nDRILLING LIST",
    drilling_list(cubes),
    "THREADING LIST",
    "Thread the cubes in this order. The cord is {cubes.size} cubes long, plus two knots.",
    threading_list(cubes),
    "LAYER DRAWINGS\n{layers.key}\n",
    layers.draw(folding),
  ])
}

fn page_of(parts: [Text]) -> Text {
  claim result.ends_with("{clearance_warning}\n")
  claim every part in parts { result.contains(part) }

  parts.join("\n") + "\n{clearance_warning}\n"
}

fn difficulty_line(puzzle: Puzzle) -> Text {
  "Difficulty {puzzle.difficulty().with_commas()}, from {counts(puzzle)}."
}

fn counts(puzzle: Puzzle) -> Text {
  "{counted(puzzle.rating.wrong_turns, "wrong turn")} and {counted(puzzle.rating.foldings, "folding")}"
}

pub fn counted(count: Int, noun: Str) -> Text {
  "{count.with_commas()} {noun}{if count == 1 { "" } else { "s" }}"
}

pub fn drilling_list(cubes: [Drilling]) -> Text {
  rows = Drilling.all.map(kind => {
    row: List<Text> = [
      kind.title,
      cubes.count(cube => cube == kind).with_commas(),
      kind.instructions,
    ]
    row
  })

  unicode.format_table(rows, [:left, :right])
}

fn threading_list(cubes: [Drilling]) -> Text {
  entries = List.filled_by(cubes.size, i => "{"{i + 1}".pad_start(2)} {cubes[i].name}".pad_end(15))
  entries.chunks(cubes_per_line).map(line => "{line.join("").trim_end()}\n").join("")
}
