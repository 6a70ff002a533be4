// These tests run the real main on a simulated machine. After the samples and helpers, they're
// grouped by what they're about.
import server/scenarios { CommandResult, run_command, start_command, write_file }
import ./chain { Chain }
import ./model
import ./samples { mostly_elbows }

const brick = "solid Brick\n### ###\n### ###\n"
const steps = "solid Steps\n### ##. #..\n### ##. #..\n"
const cube = "solid Cube\n### ### ###\n### ### ###\n### ### ###\n"
const tee = "solid Tee\n###\n.#.\n"
const tray = "solid Tray\n####\n####\n####\n"

const red =
  "chain Red\nend straight elbow elbow straight elbow straight elbow elbow\nelbow elbow end\n"

const bought_snake = """
  chain Bought snake
  end straight elbow straight elbow straight elbow straight elbow
  elbow elbow elbow straight elbow straight elbow elbow elbow
  straight elbow elbow straight elbow elbow elbow straight end

  """

const tee_message = "Tee is left out: no chain can fill it, since on a chessboard's colors it has too many cubes of one"
const red_too_hard = "Red folds into Steps, but its difficulty of 74 is above --hardest."

fn with_tool(scene: fn()) {
  scenarios.run(main, autostart: false, files: [("shelf", brick + steps)], scene)
}

fn refusal(message: Str) -> CommandResult {
  CommandResult { exit_code: 2, stderr: "cubechains: {message}\n" }
}

// Each file has the whole output of one run. To change one on purpose, save the new output over it.
const expected_outputs: [(Str, Str)] = embed "expected/"

// Checks the puzzles' titles and difficulties, in the form "Brick 6; Steps, with Red 74", and then
// compares all that was printed with a file in expected/. Any complaints mean an exit code of 1.
fn expect_sheets(result: CommandResult, file_name: Str, puzzles: Str, complaints: [Str] = []) {
  expect result.stderr == complaints.map(complaint => "cubechains: {complaint}\n").join("")
  expect result.exit_code == u8(not complaints.is_empty())

  sheets = result.stdout.split(0x0c).list()
  expect sheets[1..].map(page => title_and_difficulty(page)).join("; ") == puzzles

  (_, expected) = expected_outputs.first_where(file => file.0 == file_name) else panic("no file")
  expect result.stdout == expected
}

fn title_and_difficulty(page: Str) -> Text {
  lines = page.lines()
  title = lines[0].cut_text(": ").1 else panic("no title")
  "{title} {lines[1].trim_prefix("Difficulty ").cut_text(", ").0}"
}

// Returns the solid and difficulty on each puzzle's sheet, and checks that the overview agrees.
fn series_in(output: Str) -> List<(Text, Int)> {
  sheets = output.split(0x0c).list()
  expect sheets.all(page => page.contains("hasn't been checked and should be tried by hand"))

  List.filled_by(sheets.size - 1, i => {
    row = sheets[0].lines()[3 + i].words().list()
    expect sheets[i + 1].starts_with(
      "PUZZLE {row[0]} OF {sheets.size - 1}: {row[1]}\nDifficulty {row[5]},"
    )
    (Text(row[1]), row[5].to_int() else panic("no difficulty"))
  })
}

// The command and its options

test "the command prints an overview, and then a sheet for each puzzle from easy to hard"
    with scenarios {
  with_tool(() => {
    result = run_command("shelf --tries 200")
    expect result.exit_code == 0 and result.stderr == ""
    printed = series_in(result.stdout)
    expect printed.size == 8 and printed.map(puzzle => puzzle.1).is_sorted()
    expect Set.of(printed.map(puzzle => puzzle.0)).keys().sorted() == ["Brick", "Steps"]
    expect run_command("--tries 200", input: brick + steps) == result
  })
}

test "the options shape the series" with scenarios {
  with_tool(() => {
    printed = series_in(run_command("-n 3 --easiest 20 --step 30", input: brick).stdout)
    expect printed.size == 3 and printed[0].1 >= 20
    expect every i in 1..3 { 100 * printed[i].1 <= 130 * printed[i - 1].1 }
    expect run_command("--tries 1", input: brick).stdout.contains("Brick: 1 chain found")
    expect run_command("--effort 3", input: brick).stderr.contains("one may exist")
    expect run_command("shelf --tries 5 --seed 2") != run_command("shelf --tries 5")
  })
}

test "--hardest can't be negative, or below --easiest" with scenarios {
  with_tool(() => {
    expect run_command("--hardest -1", input: brick)
      == refusal("--hardest must be at least 0, and not too large (see --help)")
    expect run_command("--easiest 20 --hardest 19", input: brick)
      == refusal("--hardest can't be below --easiest (see --help)")
    expect run_command("--help").stdout.contains("--hardest N")
  })
}

test "the largest options don't overflow" with scenarios {
  most = Size.largest()
  with_tool(() => {
    result = run_command(
      "shelf --tries 20 -n {most} --step {most} --effort {most} --hardest {most} --seed {Int.min_value()}"
    )
    expect result.exit_code == 0
  })
}

test "bad input is refused, and nothing is printed" with scenarios {
  with_tool(() => {
    expect run_command("x") == refusal("\"x\": no such file or folder")
    expect run_command("", input: "solid A\n#o")
      == refusal("line 2: draw a cube as # and a gap as a period")
    expect run_command(
      "shelf {each("-n 0", "--step 0", "--tries 0", "--effort 0", "--easiest -1")}"
    ).exit_code == 2
  })
}

test "a reader that goes away ends the tool with 141" with scenarios {
  with_tool(() => {
    process = start_command("shelf --tries 5")
    process.close_output()
    expect process.wait_for_exit(1m) == 141
  })
}

// Reading the file

test "comments around a solid's rows, and white space that they share, are fine" with scenarios {
  input = "// A first puzzle\r\nsolid Steps\r\n\r\n  // bottom, middle, top\r\n  ###\t##.  #..  \r\n  ###\t##.  #..\r\n// the end\r\n"
  with_tool(() => expect_sheets(run_command("-n 1", input: input), "one-puzzle.txt", "Steps 14"))
}

test "narrow layers may be evenly spaced, and wider ones unevenly" with scenarios {
  plate = "solid Plate\r\n  # # #\r\n  # # #\r\n\r\n"
  uneven_steps = "solid Steps\r\n###\t##.   #..\r\n###\t##.   #..\r\n"
  with_tool(() => {
    result = run_command("-n 2", input: plate + uneven_steps)
    expect_sheets(result, "spaced-layers.txt", "Plate 7; Steps 14")
  })
}

test "a solid can have just one row, and be read from a file" with scenarios {
  with_tool(() => {
    write_file("shelf.txt", "solid Snake\n####  ...#  ####  #...\n")
    expect_sheets(run_command("shelf.txt --puzzles 1"), "one-row.txt", "Snake 19")
  })
}

test "two shapes can have the same box and the same number of cubes, and different indents"
    with scenarios {
  input = "solid Ell\n###\n#..\n// the same number of cubes, in the same box\nsolid Zigzag\n    ##.\n    .##\n"
  with_tool(() => {
    expect_sheets(run_command("-n 2", input: input), "two-shapes.txt", "Zigzag 1; Ell 7")
  })
}

test "layers that are drawn one below another are refused" with scenarios {
  with_tool(() => {
    expect run_command("", input: "solid Steps\n// bottom\n###\n###\n// top\n##.\n##.\n")
      == refusal("line 6: draw a solid's layers side by side, with no comment between its rows")
  })
}

test "a row that's shifted by spaces is refused" with scenarios {
  advice = "a solid's rows must line up, with the same spaces and tabs, and a period for each gap"
  with_tool(() => {
    expect run_command("", input: "solid Zigzag\n###\n ###\n") == refusal("line 3: {advice}")
    expect run_command("", input: "solid Porch\n###  ##.\n###  ##.\n###   ##.\n")
      == refusal("line 4: {advice}")
  })
}

test "spaces between the cubes of a layer are refused" with scenarios {
  advice = "leave no spaces within a layer, or if each is one cube wide, space the layers evenly"
  with_tool(() => {
    expect run_command("", input: "solid Brick\n# # #   # # #\n# # #   # # #\n")
      == refusal("line 2: {advice}")
  })
}

test "rows with a lone carriage return between them are refused" with scenarios {
  advice = "put only spaces and tabs between layers, and end each row with a line feed"
  with_tool(() => {
    expect run_command("", input: "solid Rod\r\n###\r\nsolid A\r\n###\r##.\r\n")
      == refusal("line 4: {advice}")
  })
}

fn repeat_of(name: Str) -> Text {
  "this solid has the same shape as {name}, once it's moved, rotated or mirrored"
}

test "a shape that's drawn twice is refused" with scenarios {
  bricks = "solid Lying\n###  ###\n###  ###\n\nsolid Standing\n##  ##  ##\n##  ##  ##\n"
  left = "solid Left\n##  ..\n#.  #.\n"
  right = "solid Right\n....  ....  ....\n....  .##.  ....\n....  ..#.  ..#.\n"
  with_tool(() => {
    expect run_command("", input: bricks) == refusal("line 5: {repeat_of("Lying")}")
    expect run_command("", input: "{left}\nsolid Rod\n###\n\n{right}")
      == refusal("line 8: {repeat_of("Left")}")
    expect run_command("", input: "{tee}solid Nail\n.#\n##\n.#\n{brick}")
      == refusal("line 4: {repeat_of("Tee")}")
  })
}

test "a mistake in a chain is refused" with scenarios {
  crimson =
    "chain Crimson\nend elbow elbow elbow elbow straight elbow straight elbow\nelbow straight end\n"
  with_tool(() => {
    expect run_command("", input: steps + red + crimson)
      == refusal("line 7: this chain is the same as Red, one way round or the other")
    expect run_command("", input: "{steps}chain Red\n1 end  2 straight  3 elbow\n5 elbow  6 end\n")
      == refusal("line 6: a number in a chain has to be that of the next cube, counting from 1")
  })
}

test "a mistake in a solid is reported before one in the heading after it" with scenarios {
  with_tool(() => {
    expect run_command("", input: "solid Rod\n###\nsolid Dot\n#\nchain\nend end\n")
      == refusal("line 3: a solid needs at least 2 cubes")
  })
}

// Picking the series

test "the series takes smaller steps to stay within --hardest" with scenarios {
  with_tool(() => {
    expect_sheets(
      run_command("-n 6 --easiest 5 --hardest 26", input: brick + steps),
      "smaller-steps.txt",
      "Brick 6; Brick 9; Steps 14; Brick 19; Brick 24; Brick 26",
    )
  })
}

test "--hardest works without --easiest" with scenarios {
  with_tool(() => {
    result = run_command("-n 4 --hardest 50", input: steps)
    expect_sheets(result, "hardest-alone.txt", "Steps 14; Steps 23; Steps 35; Steps 50")
  })
}

test "--hardest may be the same as --easiest" with scenarios {
  with_tool(() => {
    result = run_command("-n 1 --easiest 35 --hardest 35", input: steps)
    expect_sheets(result, "equal-limits.txt", "Steps 35")
  })
}

test "--hardest may be 0" with scenarios {
  with_tool(() => {
    result = run_command("-n 1 --hardest 0", input: "solid Square\n##\n##\n")
    expect_sheets(result, "hardest-zero.txt", "Square 0")
  })
}

test "the note on a short series names --hardest if it was given" with scenarios {
  with_tool(() => {
    result = run_command("-n 3 --easiest 5 --hardest 14", input: brick)
    expect result.stdout.contains("were found that --easiest and --hardest allow.\n")
    expect_sheets(result, "short-within-limits.txt", "Brick 6; Brick 9")
  })
}

test "a short series keeps its easiest puzzle, though a tie could take its place" with scenarios {
  block = "solid Block\n#### ####\n#### ####\n#### ####\n"
  with_tool(() => {
    result = run_command("-n 5 --hardest 15", input: brick + block)
    expect_sheets(result, "short-with-tie.txt", "Brick 1; Block 6; Brick 9; Block 15")
  })
}

test "a series that's far short of the usual length keeps its easiest puzzle" with scenarios {
  with_tool(() => {
    result = run_command("--hardest 15", input: "solid Tray\n{"####\n".repeat(4)}{cube}")
    expect_sheets(result, "far-short.txt", "Tray 3; Cube 9; Cube 12; Tray 15")
  })
}

test "asking for more puzzles doesn't lose the easy ones" with scenarios {
  difficulties = [15, 17, 20, 26, 31, 44, 53, 64, 80, 100, 124, 155]
  with_tool(() => {
    expect_sheets(
      run_command("--step 25 -n 12", input: "solid Slab\n{"### ###\n".repeat(3)}"),
      "easy-end-of-slab.txt",
      difficulties.map(difficulty => "Slab {difficulty}").join("; "),
    )
  })
}

test "the easy difficulties that a series passes over are counted over all solids" with scenarios {
  armchair = "solid Armchair\n### ### ###\n### #.# ...\n### #.# ...\n"
  with_tool(() => {
    expect_sheets(
      run_command("--step 25 -n 12", input: brick + steps + armchair + cube),
      "easy-end-of-shelf.txt",
      "Cube 12; Steps 14; Brick 15; Brick 19; Steps 23; Brick 26; Cube 31; Armchair 37; Cube 46; "
        + "Cube 57; Armchair 71; Cube 88",
    )
  })
}

// Solids that are left out

test "a solid that can't be filled is named, and the others go ahead" with scenarios {
  with_tool(() => {
    expect run_command("", input: tee)
      == CommandResult { exit_code: 1, stderr: "cubechains: {tee_message}\n" }

    result = run_command("--tries 50", input: tee + brick)
    expect result.exit_code == 1 and result.stderr == "cubechains: {tee_message}\n"
    expect result.stdout.contains("- Tee is left out") and result.stdout.contains(": Brick\n")
  })
}

test "each solid that can't be filled gets its own reason" with scenarios {
  input = "solid Halves\n##.##\n{tee}solid Rod\n###\nsolid Pinwheel\n.#..\n####\n..#.\n"
  with_tool(() => {
    expect_sheets(run_command("-n 2", input: input), "unfillable-solids.txt", "Rod 1", [
      "Halves is left out: no chain can fill it, since its cubes aren't all joined face to face",
      tee_message,
      "Pinwheel is left out: no chain can fill it, since every path through it gets stuck",
    ])
  })
}

test "with too little effort to settle a solid, a chain may still exist" with scenarios {
  lobe = "###  ###  ###\n".repeat(3)
  dumbbell = "solid Dumbbell\n{lobe}{".#.  ...  ...\n".repeat(2)}{lobe}"
  reason = "no chain was found, but one may exist: try a larger --effort"
  with_tool(() => {
    expect run_command("--effort 1000", input: dumbbell)
      == CommandResult { exit_code: 1, stderr: "cubechains: Dumbbell is left out: {reason}\n" }
  })
}

test "a solid with no chain between --easiest and --hardest is told of both" with scenarios {
  reason = "every chain that was rated is easier than --easiest or harder than --hardest"
  with_tool(() => {
    expect run_command("--easiest 15 --hardest 22", input: steps)
      == CommandResult { exit_code: 1, stderr: "cubechains: Steps is left out: {reason}\n" }
  })
}

test "a solid whose chains are all too hard is named, and the others go ahead" with scenarios {
  message = "Steps is left out: every chain that was rated is harder than --hardest"
  with_tool(() => {
    result = run_command("shelf --tries 200 --hardest 13")
    expect result.exit_code == 1 and result.stderr == "cubechains: {message}\n"
    expect result.stdout.contains("- {message}.")
    expect series_in(result.stdout) == [("Brick", 1), ("Brick", 6), ("Brick", 9)]
    expect run_command("--tries 200 --hardest 13", input: steps)
      == CommandResult { exit_code: 1, stderr: result.stderr }
  })
}

test "a solid's reason for being left out allows for the guide's chain that's too hard"
    with scenarios {
  (options, reason) = each(
    ("--tries 0 --hardest 73", "none of your chains gave a puzzle in it that --hardest allows"),
    ("--hardest 13", "every chain that was rated is harder than --hardest"),
    (
      "--tries 1 --seed 2 --easiest 60 --hardest 73",  // The one new chain has a difficulty of 53.
      "every chain that was rated is easier than --easiest or harder than --hardest",
    ),
  )

  with_tool(() => {
    expect run_command(options, input: steps + red) == CommandResult {
      exit_code: 1,
      stderr: "cubechains: Steps is left out: {reason}\ncubechains: {red_too_hard}\n",
    }
  })
}

test "a solid with one of the guide's puzzles stays, whatever the search finds" with scenarios {
  with_tool(() => {
    too_easy = run_command("--tries 200 --easiest 1000", input: steps + red)
    expect too_easy.exit_code == 0 and too_easy.stdout.contains("PUZZLE 1 OF 1: Steps, with Red")
    expect too_easy.stdout.contains("- Steps: 12 chains found and rated.")

    none_new = run_command(
      "--tries 5",
      input: "solid Ell\n###\n#..\nchain Oak\nend {each("straight elbow", "elbow straight")} end",
    )
    expect none_new.exit_code == 0 and none_new.stdout.contains("PUZZLE 1 OF 1: Ell, with Oak")
    expect none_new.stdout.contains("- Ell: 1 chain found and rated.")

    none_found = run_command(
      "--tries 5 --effort 6",
      input: "solid Rod\n##########\nchain Oak\nend {"straight ".repeat(8)} end",
    )
    expect none_found.exit_code == 0 and none_found.stdout.contains("PUZZLE 1 OF 1: Rod, with Oak")
    expect none_found.stdout.contains("- Rod: 0 chains found and rated.")
  })
}

// The guide's own chains

test "a bought chain is rated" with scenarios {
  with_tool(() => {
    result = run_command("--tries 0 -n 1", input: "{cube}\n{bought_snake}")
    expect_sheets(result, "bought-chain.txt", "Cube, with Bought snake 137")
  })
}

test "each chain is rated in each solid, and ties keep the file's order" with scenarios {
  pasted_red = """
    chain Red
    // pasted from last year's sheet
     1 end          2 straight     3 elbow        4 elbow        5 straight
     6 elbow        7 straight     8 elbow        9 elbow       10 elbow
    11 elbow       12 end


    """

  blue = "chain Blue\nend {"elbow ".repeat(7)} straight\nelbow elbow end\n"
  with_tool(() => {
    expect_sheets(
      run_command("--tries 0 -n 1", input: pasted_red + brick + steps + blue + tray),
      "own-in-each-solid.txt",
      "Tray, with Red 52; Brick, with Blue 66; Steps, with Red 74; Steps, with Blue 74",
    )
  })
}

test "new chains lead up to the guide's own" with scenarios {
  green = "chain Green\nend elbow straight {"elbow ".repeat(6)}\nstraight elbow end\n"
  with_tool(() => {
    result = run_command("-n 1", input: steps + green)
    expect_sheets(result, "up-to-own.txt", "Steps 14; Steps 23; Steps, with Green 35")
  })
}

test "the guide's own chains count toward -n, whatever --easiest says" with scenarios {
  oak = "chain Oak\nend elbow straight {"elbow ".repeat(6)}\nelbow elbow end\n"
  pine = "chain Pine\nend straight {"elbow ".repeat(7)}\nelbow straight end\n"
  with_tool(() => {
    result = run_command("-n 2 --easiest 20", input: steps + oak + pine)
    expect_sheets(result, "own-only.txt", "Steps, with Pine 14; Steps, with Oak 23")
  })
}

test "with no tries, only the guide's own chains are used, so there have to be some"
    with scenarios {
  with_tool(() => {
    result = run_command("--tries 0", input: tee + brick + steps + red)
    expect result.exit_code == 1 and result.stderr == """
      cubechains: Tee is left out: none of your chains gave a puzzle in it
      cubechains: Brick is left out: none of your chains gave a puzzle in it

      """
    expect result.stdout.contains("- Brick is left out: none of your chains gave a puzzle in it.")
    expect result.stdout.contains("PUZZLE 1 OF 1: Steps, with Red")
    expect not result.stdout.contains("- Steps:")

    expect run_command(each("shelf --tries 0", "--tries 0"), input: brick)
      == refusal("--tries: has to be at least 1, and at most 2^56 (see --help)")
    expect run_command("--tries -1", input: steps + red).exit_code == 2
  })
}

test "chains with no puzzle are reported, and the rest goes ahead" with scenarios {
  flat = "chain Flat\nend {"straight straight elbow elbow ".repeat(2)}\nstraight straight end\n"
  short = "chain Short\nend straight elbow elbow elbow end\n"
  with_tool(() => {
    result = run_command("-n 1", input: steps + flat + short)
    expect_sheets(result, "unused-chains.txt", "Steps 14", [
      "Flat doesn't fold into Steps.",
      "Short has 6 cubes, and no solid has that many.",
    ])
  })
}

test "a chain with no puzzle is reported, even when there are no sheets" with scenarios {
  with_tool(() => {
    expect run_command("", input: "{tee}{red}chain Oak\nend elbow elbow end") == CommandResult {
      exit_code: 1,
      stderr: """
        cubechains: {tee_message}
        cubechains: Red has 12 cubes, and no solid has that many.
        cubechains: Oak doesn't fold into Tee.

        """,
    }
  })
}

test "a chain that takes too much effort may still fold" with scenarios {
  with_tool(() => {
    expect run_command("--tries 0 -n 1 --effort 20", input: cube + bought_snake) == CommandResult {
      exit_code: 1,
      stderr: """
        cubechains: Cube is left out: none of your chains gave a puzzle in it
        cubechains: Bought snake wasn't rated in Cube, but may fold into it: try a larger --effort.

        """,
    }
  })
}

test "the guide's own puzzle may be just as hard as --hardest" with scenarios {
  all_elbows = "chain Red\nend {"elbow ".repeat(10)} end\n"
  with_tool(() => {
    result = run_command("-n 4 --hardest 39", input: steps + all_elbows)
    expect_sheets(result, "own-at-hardest.txt", "Steps 14; Steps 23; Steps 35; Steps, with Red 39")
  })
}

test "a chain of the guide's that's too hard gets a note in place of its sheet" with scenarios {
  with_tool(() => {
    result = run_command("-n 2 --hardest 73", input: steps + red)
    expect_sheets(result, "own-too-hard.txt", "Steps 14; Steps 23", [red_too_hard])
    expect result.stdout == run_command("-n 2 --hardest 73", input: steps).stdout
      .replace("rated.\n", "rated.\n- {red_too_hard}\n")
    expect run_command("-n 2 --hardest 74", input: steps + red)
      == run_command("-n 2", input: steps + red)
  })
}

test "a chain that's too hard in one solid keeps its sheet in another, and the exit code is 0"
    with scenarios {
  with_tool(() => {
    result = run_command("--hardest 52", input: steps + tray + red)
    expect result.exit_code == 0 and result.stderr == ""
    expect result.stdout.contains(": Tray, with Red\n") and result.stdout.contains(red_too_hard)
    expect not result.stdout.contains("Steps, with Red")
  })
}

// Rules that hold in any file

table Sample | drawing: Str               | can_be_filled: Bool {
  pair       | "##"                       | true
  brick      | "### ###\n### ###"         | true
  steps      | "### ##. #..\n### ##. #.." | true
  halves     | "##.##"                    | false
  tee        | "###\n.#."                 | false
  pinwheel   | ".#..\n####\n..#."         | false
}

type Samples = List<Sample> where 1 <= it.size <= 5

fn file_of(samples: [Sample]) -> Text {
  List.filled_by(samples.size, i => "solid S{i}\n{samples[i].drawing}\n").join("")
}

fn option_for(hardest: Int?) -> Text {
  if hardest is some(most) { " --hardest {most}" } else { "" }
}

test "in any file, each solid gets a sheet or is named, and each big step is noted" (
  samples: Samples,
  effort: u8,
  step: u8,
  skips_easy: Bool,
  span: u8?,
) with scenarios {
  different = Set.of(samples).keys()
  max_step = Int(step) + 1
  easiest = 15 * Int(skips_easy)
  hardest = span.map(width => easiest + width % 40)
  options =
    "--effort {4 * Int(effort) + 1} --step {max_step} --easiest {easiest}" + option_for(hardest)
  with_tool(() => {
    if different != samples {
      refused = run_command(options, input: file_of(samples))
      expect refused.exit_code == 2
        and refused.stdout == ""
        and refused.stderr.contains("same shape")
    }

    result = run_command("--tries 12 {options}", input: file_of(different))
    printed = if result.stdout.is_empty() { List<(Text, Int)>() } else { series_in(result.stdout) }
    expect result.exit_code == u8(not result.stderr.is_empty())
    expect hardest is not some(most) or printed.all(puzzle => puzzle.1 <= most)

    for i, sample in different {
      has_sheet = printed.any(puzzle => puzzle.0 == "S{i}")
      expect result.stderr.contains("S{i} is left out") == not has_sheet
      expect result.stdout.contains("- S{i} is left out") == not (has_sheet or printed.is_empty())
      expect not (sample.can_be_filled and result.stderr.contains("S{i} is left out: no chain can"))
    }

    for i in 1..printed.size {
      is_big = 100 * printed[i].1 > (100 + max_step) * max(printed[i - 1].1, 1)
      expect result.stdout.contains("- Puzzle {i + 1} is a big step") == is_big
    }
  })
}

type Straights = List<[u8; 3]> where 1 <= it.size <= 5

// Returns different chains, mostly of 12 cubes.
fn chains_with(straights: Straights) -> List<Chain> {
  var chains = List<Chain>()
  for places in straights {
    chain = mostly_elbows([10, 10, 10, 10, 4, 2, 0][places[0] % 7], places)
    if not chains.has(Chain { joints: chain.joints.reversed() }) { chains.push_unique(chain) }
  }

  chains
}

fn model_difficulty(solid: Solid, chain: Chain) -> Int {
  paths = model.foldings_of(solid, chain, 1_000_000) else panic("the model gave up")
  model.count_wrong_turns(solid, chain).ceil_div(model.count_different(paths))
}

test "in any file, each chain gets just one sheet or note for each solid of its size" (
  samples: Samples,
  straights: Straights,
  effort: u8,
  is_searching: Bool,
  limit: u8?,
) with scenarios {
  hardest = limit.map(most => Int(most) % 100)
  options =
    "-n 2 --tries {12 * Int(is_searching)} --effort {2 * Int(effort) + 1}" + option_for(hardest)
  chains = chains_with(straights)
  var input = file_of(Set.of(samples).keys())
  solids = solid_file.parse(input).solids
  for i, chain in chains {
    input.add("chain C{i}\nend {chain.joints.map(joint => joint.name).join(" ")} end\n")
  }

  with_tool(() => {
    result = run_command(options, input: input)
    notes = if result.stdout.is_empty() { result.stderr } else { result.stdout }
    expect result.exit_code == u8(not result.stderr.is_empty())

    for i, chain in chains {
      expect notes.count("C{i} has {chain.cube_count()} cubes")
        == Int(solids.all(solid => solid.size() != chain.cube_count()))
      expect result.stderr.contains("C{i} ") == not result.stdout.contains(", with C{i}\n")
      for solid in solids {
        sheets = result.stdout.count(": {solid.name}, with C{i}\n")
        denials = notes.count("C{i} doesn't fold into {solid.name}.")
        doubts = notes.count("C{i} wasn't rated in {solid.name},")
        too_hard = notes.count("C{i} folds into {solid.name}, but")
        expect sheets + denials + doubts + too_hard == Int(solid.size() == chain.cube_count())
        expect denials == 0 or model.foldings_of(solid, chain, 1_000_000)?.size == 0
        expect sheets == 0 or not result.stderr.contains("{solid.name} is left out")
        if sheets + too_hard == 1 {
          expect (too_hard == 1)
            == (hardest is some(most) and model_difficulty(solid, chain) > most)
        }
      }
    }
  })
}
