import ./samples { puzzle_of }

type SolidName = a | b | c
type Length = Int where 1 <= it <= 8
type Step = Int where 1 <= it <= 300

// Takes and returns puzzles in the form "a1 a20 b7", with a solid's name and a difficulty in each.
fn arranged(pool: Str, length: Size, max_step: Size = 100) -> Text {
  puzzles =
    pool.words().map(word => puzzle_of(word[..1], word[1..].to_int() else panic("no number")))
  arrange(puzzles, Goal { length, max_step })
    .map(puzzle => "{puzzle.solid_name()}{puzzle.difficulty()}")
    .join(" ")
}

fn all_up_to(last: Size) -> Text { List.filled_by(last, i => "a{i + 1}").join(" ") }

test "a step is rounded up, so a big one never looks small" {
  expect step_between(puzzle_of("a", 1000), puzzle_of("a", 2000)) == 100
  expect step_between(puzzle_of("a", 1000), puzzle_of("a", 2001)) == 101
  expect step_between(puzzle_of("a", 0), puzzle_of("a", 2)) == 100
}

test "it climbs as far as small steps allow" {
  expect arranged(all_up_to(100), 5) == "a1 a2 a4 a8 a16"
  expect arranged(all_up_to(100), 4, max_step: 200) == "a1 a3 a9 a27"
}

test "steps shrink evenly when the hardest chain is near" {
  expect arranged("a100 a101 a102 a110 a120 a121 a132 a133", 4) == "a100 a110 a121 a133"
}

test "a lone chain that's far easier than the rest is passed over, if there are enough others" {
  expect arranged("a1 a50 a90 a150", 3) == "a50 a90 a150"
  expect arranged("a1 a50 a90", 3) == "a1 a50 a90"
  expect arranged("b1 a50 a90 a150", 3) == "b1 a50 a90"
}

test "the series grows to reach a harder solid in small steps" {
  expect arranged(all_up_to(40) + " b60 b70", 2) == "a1 a2 a4 a8 a16 a32 b60"
}

test "it doesn't grow if small steps can reach every solid without that" {
  expect arranged("a100 a120 a150 a180 b225", 4) == "a100 a120 a150 b225"
  expect arranged(all_up_to(40) + " b41", 8, max_step: 100_000).words().count() == 8
}

test "ties, a short pool and an empty one" {
  expect arranged("a5 b5 c5 a5", 9) == "a5 b5 c5"
  expect arranged("a9 a0 a3", 9) == "a0 a3 a9"
  expect arranged("", 9) == ""
}

test "every series keeps the guide's rules" (
  pool: List<(SolidName, u8)>,
  length: Length,
  max_step: Step,
) {
  puzzles = pool.map(((solid, difficulty)) => puzzle_of(solid.name, difficulty))
  series = arrange(puzzles, Goal { length, max_step })
  expect series.size >= min(length, Set.of(pool.map(item => item.1)).size)
  expect pool.all(item => series.any(puzzle => puzzle.solid_name() == item.0.name))

  for i in 1..series.size {
    (low, high) = (series[i - 1].difficulty(), series[i].difficulty())

    // Only a new solid may be no harder than the puzzle before it.
    is_new_solid = series[..i].all(earlier => earlier.solid_name() != series[i].solid_name())
    expect low < high or (low == high and is_new_solid)

    // A step is only big if there was no chain to put in between.
    if 100 * high > (100 + max_step) * max(low, 1) {
      expect not pool.any(item => low < item.1 < high)
    }
  }
}
