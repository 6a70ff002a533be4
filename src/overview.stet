// The first sheet, which gives the order of the series and whatever the guide should know about it.
import printf
import unicode
import unicode/wrapping
import ./appraisal { Miss }
import ./drilling { drillings }
import ./page { page_width }
import ./puzzle { Puzzle }
import ./series { Goal, is_big_step, step_between }
import ./sheet { clearance_warning, counted }
import ./survey { Obstacle, Survey }

pub data LeftOut { solid_name: Text, obstacle: Obstacle }

pub fn LeftOut.message(self) -> Text {
  claim result.starts_with("{@solid_name} is left out") and result.ends_with(@obstacle.message)

  "{@solid_name} is left out: {@obstacle.message}"
}

// All that the sheets are written from.
pub data Plan {
  puzzles: List<Puzzle>,  // the series, in order
  goal: Goal,
  has_hardest: Bool = false,  // The puzzles to pick from were limited by --hardest.
  surveys: List<Survey> = [],
  left_out: List<LeftOut> = [],
  misses: List<Miss> = [],
}

pub fn write(plan: Plan) -> Text {
  claim result.ends_with("{clearance_warning}\n")

  // It names each solid that's left out, and each step that isn't small.
  claim every solid in plan.left_out { result.contains(left_out_note(solid)) }
  claim every at in 1..plan.puzzles.size {
    if is_big_step(plan.puzzles[at - 1], plan.puzzles[at], plan.goal.max_step) {
      result.contains(big_step_note(at + 1, plan.goal))
    }
  }

  claim every miss in plan.misses { result.contains(miss_note(miss)) }

  notes = plan.left_out.map(solid => left_out_note(solid))
    + shortcomings(plan.puzzles, plan.goal, plan.has_hardest)
    + plan.surveys.filter(survey => survey.has_searched).map(survey => bullet(coverage(survey)))
    + plan.misses.map(miss => miss_note(miss))
  page_of(lists(plan.puzzles), notes)
}

fn page_of(top: Str, notes: [Text]) -> Text {
  claim result.ends_with("{clearance_warning}\n")
  claim every note in notes { result.contains(note) }

  "{top}\nNOTES\n" + notes.join("") + "\n{clearance_warning}\n"
}

fn lists(puzzles: [Puzzle]) -> Text {
  to_make = puzzles.filter(puzzle => not puzzle.is_own())
  """
    FOLDING CHAINS OF CUBES, FROM EASY TO HARD

    {order_table(puzzles)}
    A wrong turn fits in the solid, but leads to no folding. Difficulty is the wrong
    turns for each folding. Rotated, mirrored and end-for-end copies count once.

    DRILLING LIST FOR THE WHOLE SERIES
    {sheet.drilling_list(to_make.flat_map(puzzle => drillings(puzzle.folding().chain)))}
    """
}

fn order_table(puzzles: [Puzzle]) -> Text {
  var rows: List<List<Text>> = [
    ["No.", "Solid", "Cubes", "Wrong turns", "Foldings", "Difficulty", "Step"],
  ]
  for at, puzzle in puzzles {
    var row: List<Text> = [
      "{at + 1}",
      puzzle.title(),
      "{puzzle.solid.places.size}",
      puzzle.rating.wrong_turns.with_commas(),
      puzzle.rating.foldings.with_commas(),
      puzzle.difficulty().with_commas(),
    ]
    if at > 0 {
      row.push("+{step_between(puzzles[at - 1], puzzle).with_commas()}%")
    }

    rows.push(row)
  }

  unicode.format_table(rows, [:right, :left, :right, :right, :right, :right, :right])
}

// Says where the series isn't what was asked for.
fn shortcomings(puzzles: [Puzzle], goal: Goal, has_hardest: Bool) -> List<Text> {
  claim every at in 1..puzzles.size {
    if is_big_step(puzzles[at - 1], puzzles[at], goal.max_step) {
      result.has(big_step_note(at + 1, goal))
    }
  }

  var notes = List<Text>()
  if puzzles.size < goal.length {
    limits_allow = if has_hardest { "--easiest and --hardest allow" } else { "--easiest allows" }
    notes.push(
      bullet(
        "The series has only {counted(puzzles.size, "puzzle")} of the {goal.length} asked for, since no more difficulties were found that {limits_allow}."
      )
    )
  }

  for at in 1..puzzles.size {
    if step_between(puzzles[at - 1], puzzles[at]) > goal.max_step {
      notes.push(big_step_note(at + 1, goal))
    }
  }

  notes
}

pub fn left_out_note(solid: LeftOut) -> Text { bullet("{solid.message()}.") }

pub fn miss_note(miss: Miss) -> Text { bullet(miss.message()) }

pub fn big_step_note(number: Int, goal: Goal) -> Text {
  bullet(
    "Puzzle {number} is a big step, of over {goal.max_step}%. No chain was found to go before it, but more --tries or another solid may give one."
  )
}

fn coverage(survey: Survey) -> Text {
  found = "{survey.solid_name}: {counted(survey.found, "chain")} found"
  if survey.rated == survey.found { return "{found} and rated." }
  "{found}, and {survey.rated.with_commas()} rated. The rest need a larger --effort."
}

fn bullet(note: Str) -> Text {
  lines = wrapping.at_spaces(
    printf.replace_control_chars(note),
    F64(page_width - 2),
    word => F64(word.char_count()),
  )
  "- {lines.join("\n  ")}\n"
}
