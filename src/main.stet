// cubechains [OPTIONS] [FILE]
//
// Reads drawings of solids, and prints the sheets for a series of chains that fold into them.
import cli
import io
import parallel
import system
import ./overview { LeftOut }
import ./puzzle { Puzzle }
import ./series { Goal }
import ./sheet
import ./solid { Solid }
import ./solid_file
import ./survey { Settings, Survey }

// Designs chains of wooden cubes that fold into the solids drawn in FILE, or on standard input.
data Options {
  file: cli.File?,
  puzzles: Count = 8,  // how many puzzles; more are added if small steps need them to reach a solid
  step: Count = 100,  // how many percent harder a puzzle may be than the one before
  easiest: Size = 0,  // the least difficulty to use, in wrong turns for each folding
  tries: Count = 1000,  // how many times to look for a chain in each solid
  effort: Count = 1_000_000,  // the most partial paths to search in finding or rating one chain
  seed: Int = 1,  // another number gives other chains
}

Options is cli.Cli {
  file as "FILE", puzzles as "-n --puzzles", step as "--step PERCENT"
}

type Count = Int where 1 <= it <= Size.largest(), "has to be at least 1, and at most 2^56"

const solid_left_out: u8 = 1
const bad_input: u8 = 2
const lost_output: u8 = 3

// That's where it's proved that a puzzle's rating is its own.
claim never uses Puzzle.new except [survey.rate_few]

type BadInput { message: Text }

fn read_solids(file: cli.File?) -> List<Solid> {
  bytes = io.reader_or_stdin(file?.path()).read_all() catch e { fail BadInput { message: "{e}" } }
  text = bytes.utf8() else fail BadInput { message: "the drawings have to be plain text, in UTF-8" }
  solid_file.parse(text) catch mistake {
    fail BadInput { message: "line {mistake.line_number}: {mistake.problem.message}" }
  }
}

type Outcome = surveyed(Survey) | left_out(LeftOut)

fn outcome_for(solid: Solid, settings: Settings) -> Outcome {
  :surveyed(survey.run(solid, settings) catch obstacle {
    return :left_out(LeftOut { solid_name: solid.name, obstacle })
  })
}

// A solid that has no puzzle doesn't stop the others. They're surveyed side by side, so that no
// core has to wait for one solid's slowest search.
fn survey_all(solids: [Solid], settings: Settings) -> (List<Survey>, List<LeftOut>) {
  var surveys = List<Survey>(), left_out = List<LeftOut>()
  for outcome in take parallel.map(solids, solid => outcome_for(solid, settings)) {
    match take outcome {
      :surveyed(each_survey) => surveys.push(each_survey)
      :left_out(solid) => left_out.push(solid)
    }
  }

  (surveys, left_out)
}

// A form feed starts each sheet on a new page.
fn write_sheets(surveys: [Survey], left_out: [LeftOut], goal: Goal) -> Text {
  puzzles = series.arrange(surveys.flat_map(each_survey => each_survey.puzzles), goal)
  var text = overview.write(puzzles, goal, surveys, left_out)
  for at, puzzle in puzzles {
    text.add("\n\u{c}{sheet.write(puzzle, at + 1, puzzles.size)}")
  }

  text
}

// Prints the message on standard error, with any control characters escaped, and returns the code.
fn report(exit_code: u8, message: Str) -> u8 {
  io.report(exit_code, "cubechains: {system.unquoted_line(message)}")
}

fn main() -> u8 {
  options = cli.read<Options>("cubechains") catch e { return cli.report(e) }
  solids = read_solids(options.file) catch e { return report(bad_input, e.message) }
  settings = Settings {
    tries: options.tries,
    effort: options.effort,
    easiest: options.easiest,
    seed: options.seed,
  }

  (surveys, left_out) = survey_all(solids, settings)

  var exit_code: u8 = 0
  for solid in left_out { exit_code = report(solid_left_out, solid.message()) }
  if surveys.is_empty() { return exit_code }

  sheets = write_sheets(surveys, left_out, Goal { length: options.puzzles, max_step: options.step })
  io.with_stdout(add => add(sheets)) catch e {
    return report(lost_output, "the output is incomplete: {e.text()}")
  }

  exit_code
}
