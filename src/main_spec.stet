// The terms in main's claims. Each asks about the calls that main has made so far.
part of main

spec fn has_no_tries() -> Bool {
  any cli.read<Options> returned given { given.tries == 0 }
}

spec fn is_in_file(chains: [OwnChain], solids: [Solid]) -> Bool {
  any read_contents returned file { file.chains == chains and file.solids == solids }
}

spec fn are_limits_as_given(effort: Size, hardest: Size?) -> Bool {
  any cli.read<Options> returned given { effort == given.effort and hardest == given.hardest }
}

spec fn are_solids_in_file(solids: [Solid]) -> Bool {
  any read_contents returned file { file.solids == solids }
}

spec fn are_settings_as_given(settings: Settings) -> Bool {
  any cli.read<Options> returned given {
    settings.tries == given.tries
      and settings.effort == given.effort
      and settings.easiest == given.easiest
      and settings.hardest == given.hardest
      and settings.seed == given.seed
  }
}

// It has the chains that were appraised, and the puzzles that they gave.
spec fn is_as_appraised(stock: Stock) -> Bool {
  any appraisal.run_all(chains, _, _, _) returned appraisals {
    stock.chains == chains and stock.puzzles == appraisal.puzzles_of(appraisals)
  }
}

// These solids, and the reasons for leaving them out, are the surveys' own.
spec fn were_left_out(left_out: [LeftOut]) -> Bool {
  any survey_all returned outcomes { outcomes.1 == left_out }
}

spec fn is_goal_as_given(plan: Plan) -> Bool {
  any cli.read<Options> returned given {
    plan.goal.length == given.puzzles
      and plan.goal.max_step == given.step
      and plan.has_hardest == (given.hardest is not none)
  }
}

// Its series is the one that was picked, from all of the surveys.
spec fn is_picked_from_surveys(plan: Plan) -> Bool {
  any survey_all(_, _, stock) returned outcomes {
    outcomes.0 == plan.surveys
      and outcomes.1 == plan.left_out
      and plan.puzzles == pick_series(plan.surveys, stock, plan.goal)
  }
}

// No puzzle has more wrong turns for each folding than --hardest.
spec fn keeps_to_hardest(plan: Plan) -> Bool {
  any cli.read<Options> returned given {
    if given.hardest is some(most) {
      every puzzle in plan.puzzles { puzzle.rating.wrong_turns <= most * puzzle.rating.foldings }
    }
  }
}

// Each puzzle that the guide's chains gave gets just one sheet, and each miss just one note.
spec fn has_each_verdict_once(plan: Plan) -> Bool {
  any appraisal.run_all returned appraisals {
    is_permutation(
      series.own_among(plan.puzzles),
      series.own_among(appraisal.puzzles_of(appraisals)),
    ) and plan.misses == appraisal.misses_of(appraisals)
  }
}

// Each solid gets a sheet, or else it's named and the exit code says so.
spec fn accounts_for(solids: [Solid], exit_code: u8) -> Bool {
  every solid in solids {
    has_printed_sheet(solid.name)
      or (is_named_as_left_out(solid.name) and exit_code == something_left_out)
  }
}

spec fn has_printed_sheet(name: Str) -> Bool {
  any print_sheets(plan) returned _ { series.has_solid(plan.puzzles, name) }
}

spec fn fair_exit_code(left_out: [LeftOut]) -> u8 {
  if print_sheets failed _ {
    lost_output
  } else if left_out.is_empty() and has_used_every_chain() {
    0
  } else {
    something_left_out
  }
}

spec fn has_used_every_chain() -> Bool {
  any appraisal.run_all returned appraisals {
    every appraised in appraisals { appraised.has_puzzle() }
  }
}
