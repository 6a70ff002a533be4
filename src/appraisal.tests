import ./model
import ./plain_rating
import ./samples { block, drawn, grown, mostly_elbows, spelled }

fn named(name: Str, solid: Solid) -> Solid { Solid { ..solid, name } }

fn Verdict.describe(self) -> Text {
  match self {
    :puzzle(puzzle) => puzzle.title()
    :miss(miss) => miss.message()
  }
}

test "each chain gets a puzzle or a note for each solid of its size, in order" {
  solids = [named("Rod", drawn("###")), named("Pair", drawn("##")), named("Ell", drawn("##\n#."))]
  chains = ["E", "SS", "S"].map(letters => OwnChain { name: letters, chain: spelled(letters) })
  verdicts = run_all(chains, solids, 100, none).flat_map(appraisal => appraisal.verdicts)
  expect verdicts.map(verdict => verdict.describe()) == [
    "E doesn't fold into Rod.",
    "Ell, with E",
    "SS has 4 cubes, and no solid has that many.",
    "Rod, with S",
    "S doesn't fold into Ell.",
  ]
}

test "whatever the effort, a chain is only said not to fold if the model finds no folding" (
  seed: u64,
  straights: [u8; 3],
  effort: u8,
) {
  solid =
    named("Brick", each(block(2, 2, 3), drawn("### ##. #..\n### ##. #.."), grown(seed, 12, 3)))
  chain = mostly_elbows(10, straights)
  paths = model.foldings_of(solid, chain, 1_000_000) else panic("the model gave up")
  verdict = fold_into(OwnChain { name: "Red", chain }, solid, effort, none)

  if plain_rating.Rater.new(Board.new(solid)).rate(chain, effort) is none {
    expect verdict.describe()
      == "Red wasn't rated in Brick, but may fold into it: try a larger --effort."
  } else if paths.is_empty() {
    expect verdict.describe() == "Red doesn't fold into Brick."
  } else {
    expect verdict is :puzzle(puzzle)
      and paths.min() == puzzle.folding().path
      and puzzle.rating.foldings == model.count_different(paths)
      and puzzle.rating.wrong_turns == model.count_wrong_turns(solid, chain)
  }
}
