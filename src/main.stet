// cubechains [OPTIONS] [FILE]
//
// Reads drawings of solids, and prints the sheets for a series of chains that fold into them.
part main_spec

import cli
import io
import parallel
import system
import ./appraisal { Appraisal, Miss }
import ./chain { OwnChain }
import ./folding { can_be_filled }
import ./overview { LeftOut, Plan }
import ./puzzle { Puzzle, none_harder }
import ./series { Goal }
import ./sheet
import ./solid { Solid }
import ./solid_file { Contents }
import ./survey { Settings, Stock, Survey }

// Designs chains of wooden cubes that fold into the solids drawn in FILE, or on standard input.
data Options {
  file: cli.File?,
  // how many puzzles; more are added to reach each solid and each of your chains
  puzzles: Count = 8,
  step: Count = 100,  // how many percent harder a puzzle may be than the one before
  easiest: Size = 0,  // the least difficulty to use, in wrong turns for each folding
  hardest: Size?,  // the greatest difficulty to use, even for your own chains; no limit by default
  tries: Size = 1000,  // how many times to look for a chain in each solid; 0 uses only your own
  effort: Count = 1_000_000,  // the most partial paths to search in finding or rating one chain
  seed: Int = 1,  // another number gives other chains
} where hardest is not some(most) or easiest <= most, "--hardest can't be below --easiest"

Options is cli.Cli {
  file as "FILE", puzzles as "-n --puzzles", step as "--step PERCENT"
}

type Count = Int where 1 <= it <= Size.largest(), "has to be at least 1, and at most 2^56"

// With no chain of the guide's to rate, --tries has to be a Count too.
data NeededTries { tries: Count }

NeededTries is cli.Cli

const something_left_out: u8 = 1
const bad_input: u8 = 2
const lost_output: u8 = 3

// Puzzles are only made where it's proved that each gets its own chain's rating.
claim never uses Puzzle.new except [survey.rate_few, appraisal.fold_into]

type BadInput { message: Text }

fn read_contents(file: cli.File?) -> Contents {
  claim if succeeds {
    any solid_file.parse returned parsed { parsed == result }
  }

  bytes = io.reader_or_stdin(file?.path()).read_all() catch e { fail BadInput { message: "{e}" } }
  text = bytes.utf8() else fail BadInput { message: "the drawings have to be plain text, in UTF-8" }
  solid_file.parse(text) catch mistake {
    fail BadInput { message: "line {mistake.line_number}: {mistake.problem.message()}" }
  }
}

type SurveyResult = surveyed(Survey) | left_out(LeftOut)

fn outcome_for(solid: Solid, settings: Settings, stock: Stock) -> SurveyResult {
  claim match result {
    :surveyed(found) => found.is_of(solid, stock) and none_harder(found.puzzles, settings.hardest)
    :left_out(named) => is_fair_to(solid, named) and not stock.has_puzzle_in(solid)
  }

  :surveyed(survey.run(solid, settings, stock) catch obstacle {
    return :left_out(LeftOut { solid_name: solid.name, obstacle })
  })
}

// It names the solid, and doesn't say that it can't be filled if it can.
spec fn is_fair_to(solid: Solid, named: LeftOut) -> Bool {
  named.solid_name == solid.name and (named.obstacle.leaves_hope() or not can_be_filled(solid))
}

// A solid that has no puzzle doesn't stop the others. They're surveyed side by side, so that no
// core has to wait for one solid's slowest search.
fn survey_all(solids: [Solid], settings: Settings, stock: Stock) -> (List<Survey>, List<LeftOut>) {
  claim result.0.size + result.1.size == solids.size
  claim every solid in solids { is_accounted_for(solid, result.0, result.1, stock) }
  claim every solid in solids {
    if stock.has_puzzle_in(solid) {
      any found in result.0 { found.is_of(solid, stock) }
    }
  }

  claim every found in result.0 {
    any solid in solids { found.is_of(solid, stock) }
  }

  claim every found in result.0 { none_harder(found.puzzles, settings.hardest) }
  claim every named in result.1 {
    any solid in solids { is_fair_to(solid, named) and not stock.has_puzzle_in(solid) }
  }

  var surveys = List<Survey>(), left_out = List<LeftOut>()
  for outcome in take parallel.map(solids, solid => outcome_for(solid, settings, stock)) {
    match take outcome {
      :surveyed(each_survey) => surveys.push(each_survey)
      :left_out(solid) => left_out.push(solid)
    }
  }

  (surveys, left_out)
}

spec fn is_accounted_for(
  solid: Solid,
  surveys: [Survey],
  left_out: [LeftOut],
  stock: Stock,
) -> Bool {
  (any found in surveys { found.is_of(solid, stock) })
    or any named in left_out { named.solid_name == solid.name }
}

fn pick_series(surveys: [Survey], stock: Stock, goal: Goal) -> List<Puzzle> {
  claim every solid: Solid {
    if any found in surveys { found.is_of(solid, stock) } { series.has_solid(result, solid.name) }
  }

  claim series.is_rising(result)
  claim every found in surveys {
    series.has_no_needless_leap(result, found.puzzles, goal.max_step)
  }

  claim series.has_no_needless_leap(result, stock.puzzles, goal.max_step)
  claim if result.size < goal.length {
    series.has_every_difficulty(result, stock.puzzles)
      and every found in surveys { series.has_every_difficulty(result, found.puzzles) }
  }

  claim series.keeps_easy_end(result, stock.puzzles + surveys.flat_map(found => found.puzzles))
  claim every puzzle in result {
    stock.puzzles.has(puzzle) or any found in surveys { found.puzzles.has(puzzle) }
  }

  claim if every found in surveys {
    every puzzle in found.puzzles { not puzzle.is_own() }
  } {
    is_permutation(series.own_among(result), series.own_among(stock.puzzles))
  }

  puzzles = stock.puzzles + surveys.flat_map(each_survey => each_survey.puzzles)
  prove every found in surveys { found.puzzles.is_empty() or puzzles.has(found.puzzles[0]) }
  spec new_puzzles = surveys.flat_map(found => found.puzzles)
  prove if every found in surveys {
    every puzzle in found.puzzles { not puzzle.is_own() }
  } {
    series.own_among(new_puzzles).is_empty()
      and identical(series.own_among(puzzles), series.own_among(stock.puzzles))
  }

  series.arrange(puzzles, goal)
}

fn print_sheets(plan: Plan) {
  claim if succeeds { io.printed() == write_sheets(plan) }

  sheets = write_sheets(plan)
  io.with_stdout(add => add(sheets))
}

// A form feed starts each sheet on a new page.
fn write_sheets(plan: Plan) -> Text {
  claim result.starts_with(overview.write(plan))
  claim every at, puzzle in plan.puzzles {
    result.contains(sheet.write(puzzle, at + 1, plan.puzzles.size))
  }

  var text = overview.write(plan)
  for at, puzzle in plan.puzzles {
    add_page(edit text, sheet.write(puzzle, at + 1, plan.puzzles.size))
  }

  text
}

fn add_page(edit text: Text, page: Str) {
  claim text.starts_with(old text) and text.contains(page)
  claim every piece: Text {
    if (old text).contains(piece) { text.contains(piece) }
  }

  text.add("\n\u{c}{page}")
}

// Prints the message on standard error, with any control characters escaped, and returns the code.
fn report(exit_code: u8, message: Str) -> u8 {
  claim result == exit_code

  io.report(exit_code, "cubechains: {system.unquoted_line(message)}")
}

// Count's message can't be put in a constant, so this has cli refuse the 0 in those words.
fn refuse_no_tries() {
  _ = cli.parse<NeededTries>("cubechains", ["--tries", "0"]) catch e { _ = cli.report(e) }
}

fn name_left_out(left_out: [LeftOut]) {
  claim every solid in left_out { is_named_as_left_out(solid.solid_name) }
  claim before report(_, message) {
    any solid in left_out { message == solid.message() }
  }

  for solid in left_out { _ = report(something_left_out, solid.message()) }
}

spec fn is_named_as_left_out(name: Str) -> Bool {
  any report(_, message) returned _ { message.starts_with("{name} is left out") }
}

// Reports the notes of each chain that gave no puzzle.
fn name_unused_chains(appraisals: [Appraisal]) {
  claim every appraised in appraisals { appraised.has_puzzle() or has_reported(appraised.misses()) }

  misses = appraisal.misses_of(appraisals.filter(appraised => not appraised.has_puzzle()))
  for at, miss in misses {
    invariant has_reported(misses[..at])

    _ = report(something_left_out, miss.message())
  }
}

spec fn has_reported(misses: [Miss]) -> Bool {
  every miss in misses {
    any report(_, message) returned _ { message == miss.message() }
  }
}

// The terms in these claims are in main_spec.stet, in the same order.
fn main() -> u8 {
  // A file that's been read is only refused if there's no chain to rate, and none to look for.
  claim cli.read<Options> called
  claim after cli.read<Options> returned _ { read_contents called }
  claim after read_contents returned file {
    survey_all returned _ or (result == bad_input and file.chains.is_empty())
  }

  claim not (read_contents returned _) or survey_all returned _ or has_no_tries()

  // Each stage is given just what the options, the file and the earlier stages say.
  claim before appraisal.run_all(chains, solids, effort, hardest) {
    is_in_file(chains, solids) and are_limits_as_given(effort, hardest)
  }

  claim before survey_all(solids, settings, stock) {
    are_solids_in_file(solids) and are_settings_as_given(settings) and is_as_appraised(stock)
  }

  claim before name_left_out(left_out) { were_left_out(left_out) }
  claim before print_sheets(plan) { is_goal_as_given(plan) and is_picked_from_surveys(plan) }

  // No puzzle is too hard, and no chain or solid is dropped in silence.
  claim before print_sheets(plan) { keeps_to_hardest(plan) and has_each_verdict_once(plan) }
  claim after appraisal.run_all returned appraisals {
    name_unused_chains(appraisals) returned _
      and (print_sheets called or appraisal.puzzles_of(appraisals).is_empty())
  }

  claim if result != lost_output and result != bad_input {
    after read_contents returned file { accounts_for(file.solids, result) }
  }

  // Once the file has been read, the exit code only tells of trouble that there really was.
  claim every survey_all returned outcomes { result == fair_exit_code(outcomes.1) }

  options = cli.read<Options>("cubechains") catch e { return cli.report(e) }
  contents = read_contents(options.file) catch e { return report(bad_input, e.message) }
  if options.tries == 0 and contents.chains.is_empty() {
    refuse_no_tries()
    return bad_input
  }

  settings = Settings {
    tries: options.tries,
    effort: options.effort,
    easiest: options.easiest,
    hardest: options.hardest,
    seed: options.seed,
  }

  appraisals = appraisal.run_all(contents.chains, contents.solids, options.effort, options.hardest)
  misses = appraisal.misses_of(appraisals)
  stock = Stock {
    chains: contents.chains,
    puzzles: appraisal.puzzles_of(appraisals),
    too_hard_in: appraisal.solids_too_hard(misses),
  }

  (surveys, left_out) = survey_all(contents.solids, settings, stock)
  name_left_out(left_out)
  name_unused_chains(appraisals)
  is_complete = left_out.is_empty() and appraisals.all(appraised => appraised.has_puzzle())
  exit_code = if is_complete { 0 } else { something_left_out }

  // Any puzzle of the guide's keeps its solid in, so this can't lose a sheet.
  prove stock.puzzles.is_empty() or stock.has_puzzle_in(stock.puzzles[0].solid.value)
  if surveys.is_empty() { return exit_code }

  goal = Goal { length: options.puzzles, max_step: options.step }
  puzzles = pick_series(surveys, stock, goal)
  has_hardest = options.hardest is not none
  print_sheets(Plan { puzzles, goal, has_hardest, surveys, left_out, misses }) catch e {
    return report(lost_output, "the output is incomplete: {e.text()}")
  }

  exit_code
}
