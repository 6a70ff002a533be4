import random
import ./samples { own_puzzle_of, puzzle_of }

type SolidName = a | b | c
type Length = Int where 1 <= it <= 30
type Step = Int where 1 <= it <= 300

// Takes and returns puzzles in the form "a1 a20 b7", with a solid's name and a difficulty in each.
// One of the guide's own also has its chain's name, as in "a20/Red".
fn arranged(pool: Str, length: Size, max_step: Size = 100) -> Text {
  puzzles = pool.words().map(word => {
    (digits, chain_name) = word[1..].cut('/')
    difficulty = digits.to_int() else panic("no number")
    name = chain_name else return puzzle_of(word[..1], difficulty)
    own_puzzle_of(word[..1], difficulty, name)
  })

  arrange(puzzles, Goal { length, max_step })
    .map(puzzle => {
      ending = if puzzle.chain_name is some(name) { "/{name}" } else { "" }
      "{puzzle.solid_name()}{puzzle.difficulty()}{ending}"
    })
    .join(" ")
}

fn all_up_to(last: Size) -> Text { List.filled_by(last, i => "a{i + 1}").join(" ") }

test "a step is rounded up, so a big one never looks small" {
  expect step_between(puzzle_of("a", 1000), puzzle_of("a", 2000)) == 100
  expect step_between(puzzle_of("a", 1000), puzzle_of("a", 2001)) == 101
  expect step_between(puzzle_of("a", 0), puzzle_of("a", 2)) == 100
}

test "a series climbs as far as small steps allow" {
  expect arranged(all_up_to(100), 5) == "a1 a2 a4 a8 a16"
  expect arranged(all_up_to(100), 4, max_step: 200) == "a1 a3 a9 a27"
}

test "steps shrink evenly when the hardest chain is near" {
  expect arranged("a100 a101 a102 a110 a120 a121 a132 a133", 4) == "a100 a110 a121 a133"
}

test "steps shrink evenly even under a very large limit" {
  expect arranged("a100 a101 a102 a110 a120 a121 a132 a133", 4, max_step: 10_000)
    == "a100 a110 a121 a133"
}

test "a lone chain that's far easier than the rest is passed over, if there are enough others" {
  expect arranged("a1 a50 a90 a150", 3) == "a50 a90 a150"
  expect arranged("a1 a50 a90", 3) == "a1 a50 a90"
  expect arranged("b1 a50 a90 a150", 3) == "b1 a50 a90"
}

test "the series grows to reach a harder solid in small steps" {
  expect arranged(all_up_to(40) + " b60 b70", 2) == "a1 a2 a4 a8 a16 a32 b60"
}

test "the series doesn't grow if small steps can reach every solid without that" {
  expect arranged("a100 a120 a150 a180 b225", 4) == "a100 a120 a150 b225"
  expect arranged(all_up_to(40) + " b41", 8, max_step: 100_000).words().count() == 8
}

test "a series' steps stay even where that doesn't add a puzzle" {
  expect arranged("a10 a20 a21 a22 a25 a31 b39", 5) == "a10 a20 a25 a31 b39"
}

test "a pool that's all ties, short or empty gives a short series" {
  expect arranged("a5 b5 c5 a5", 9) == "a5 b5 c5"
  expect arranged("a9 a0 a3", 9) == "a0 a3 a9"
  expect arranged("", 9) == ""
}

test "the guide's own puzzles are all there, and count toward the length" {
  expect arranged("a9/Red a5/Blue a7/Oak a6 a8", 1) == "a5/Blue a7/Oak a9/Red"
  expect arranged(all_up_to(100) + " a3/Red", 5) == "a1 a2 a3/Red a6 a12"
}

test "the series grows to reach the guide's hardest puzzle in small steps" {
  expect arranged(all_up_to(100) + " a30/Red", 2) == "a1 a2 a4 a8 a16 a30/Red"
}

test "a new chain may be passed over, but never the guide's own" {
  expect arranged("a1 a50/Red a90 a150", 3) == "a50/Red a90 a150"
  expect arranged("a1/Red a50 a90 a150", 3) == "a1/Red a50 a90"
  expect arranged("a1/Red a2 a50 a90 a150", 3) == "a1/Red a2 a50"
}

test "the guide's own puzzles win ties, and a new one only ties to bring in its solid" {
  expect arranged("c5 a5 b5 b5/Red a5/Blue b5/Blue", 9) == "b5/Red a5/Blue b5/Blue c5"
  expect arranged("a3 a5 b5/Red", 9) == "a3 b5/Red"
  expect arranged("a4 a5/Red", 1) == "a4 a5/Red"
}

fn expect_rules_kept(pool: [Puzzle], goal: Goal) {
  series = arrange(pool, goal)
  expect series.size >= min(goal.length, difficulties(pool).size)
  expect pool.all(item => series.any(puzzle => puzzle.solid_name() == item.solid_name()))
  expect series.filter_map(puzzle => puzzle.chain_name)
    == pool.sorted_by(puzzle => puzzle.difficulty()).filter_map(puzzle => puzzle.chain_name)

  for i in 1..series.size {
    (low, high, solid) =
      (series[i - 1].difficulty(), series[i].difficulty(), series[i].solid_name())
    is_new_solid = series[..i].all(earlier => earlier.solid_name() != solid)

    // A new puzzle only ties to bring in its solid, and the guide's own come first in a tie.
    may_tie = if series[i].is_own() { series[i - 1].is_own() } else { is_new_solid }
    expect low < high or (low == high and may_tie)

    // A solid comes in with its easiest puzzle that wasn't passed over.
    if is_new_solid {
      expect not pool.any(item => {
        item.solid_name() == solid and series[0].difficulty() <= item.difficulty() < high
      })
    }

    // A step is only big if there was no chain to put in between.
    if 100 * high > (100 + goal.max_step) * max(low, 1) {
      expect not pool.any(item => low < item.difficulty() < high)
    }
  }
}

test "a series of new puzzles keeps the rules" (
  pool: List<(SolidName, u8)>,
  length: Length,
  max_step: Step,
) {
  puzzles = pool.map(((solid, difficulty)) => puzzle_of(solid.name, difficulty))
  expect_rules_kept(puzzles, Goal { length, max_step })
}

type Level = Int where 0 <= it <= 40  // With so few, the guide's puzzles often tie with others.

test "a series with some of the guide's own puzzles keeps the rules" (
  pool: List<(SolidName, Level, Bool)>,
  length: Length,
  max_step: Step,
) {
  puzzles = List.filled_by(pool.size, i => {
    (solid, level, is_own) = pool[i]
    if is_own { own_puzzle_of(solid.name, level, "{i}") } else { puzzle_of(solid.name, level) }
  })

  expect_rules_kept(puzzles, Goal { length, max_step })
}

// Makes a pool like a real one: each solid's difficulties spread upward from an easiest of its own,
// and some solids have many chains, and others just one.
fn shelf(seed: u64) -> List<Puzzle> {
  var rng = random.new(seed), puzzles = List<Puzzle>()
  for solid in SolidName.all {
    easiest = rng.below(1 << rng.below(12))
    for _ in 0..1 << rng.below(6) {
      puzzles.push(puzzle_of(solid.name, easiest + rng.below(4 << rng.below(9))))
    }
  }

  puzzles
}

table Limit | max_step: Size {
  fine      | 10
  usual     | 100
  loose     | 750
  endless   | 1_000_000
}

// Returns the fewest and the most puzzles that a series from the easiest of these can have. It
// tries every step that's small or has nothing in between, and that passes no solid's easiest,
// and none of the guide's own.
fn possible_lengths(puzzles: [Puzzle], max_step: Size) -> (Int, Int) {
  levels = Set.of(puzzles.map(puzzle => puzzle.difficulty())).keys().sorted()
  var needed = puzzles.filter(puzzle => puzzle.is_own()).map(puzzle => puzzle.difficulty())
  for solid in SolidName.all {
    in_solid = puzzles.filter(puzzle => puzzle.solid_name() == solid.name)
    easiest = in_solid.map(puzzle => puzzle.difficulty()).min() else continue
    if not in_solid.any(puzzle => puzzle.is_own() and puzzle.difficulty() == easiest) {
      needed.push(easiest)
    }
  }

  var fewest_to = List<Int>(), fewest = 0, most = 0
  for at, high in levels {
    var before = if at == 0 { 0 } else { fewest_to[at - 1] }
    for from, low in levels[..at] {
      if 100 * high <= (100 + max_step) * max(low, 1)
          and not needed.any(level => low < level < high) {
        before = min(before, fewest_to[from])
      }
    }

    here = max(needed.count(level => level == high), 1)
    fewest_to.push(before + here)
    most += here
    if needed.has(high) { fewest = before + here }
  }

  (fewest, most)
}

test "a series is as near to the length that was asked for as small steps and the pool allow" (
  seed: u64,
  limit: Limit,
  length: Length,
) {
  var rng = random.new(seed), puzzles = shelf(seed)
  for i in 0..each(0, 1, 5) {
    difficulty = puzzles[rng.below(puzzles.size)].difficulty() + rng.below(3)
    puzzles.push(own_puzzle_of(SolidName.all[rng.below(3)].name, difficulty, "{i}"))
  }

  series = arrange(puzzles, Goal { length, max_step: limit.max_step })
  usable = puzzles.filter(puzzle => puzzle.difficulty() >= series[0].difficulty())
  (fewest, most) = possible_lengths(usable, limit.max_step)
  expect series.size == length.clamp(fewest, most)
}

// Makes a pool with a few difficulties that are far apart, and that the solids often share.
fn sparse(pool: [(SolidName, u8)]) -> List<Puzzle> {
  pool.map(((solid, level)) => puzzle_of(solid.name, [0, 1, 2, 6, 9, 15, 40, 99][level % 8]))
}

fn difficulties(puzzles: [Puzzle]) -> Set<Size> {
  Set.of(puzzles.map(puzzle => puzzle.difficulty()))
}

test "a short series has every difficulty" (pool: List<(SolidName, u8)>, max_step: Step) {
  puzzles = sparse(pool)
  for length in 1..=12 {
    series = arrange(puzzles, Goal { length, max_step })
    expect series.size >= length or difficulties(series) == difficulties(puzzles)
  }
}

test "at most three difficulties are easier than the first puzzle" (
  seed: u64,
  limit: Limit,
  length: Length,
) {
  puzzles = shelf(seed)
  first = arrange(puzzles, Goal { length, max_step: limit.max_step })[0]
  expect difficulties(puzzles).count(difficulty => difficulty < first.difficulty()) <= 3
}

type GentleStep = Int where 1 <= it <= 100

test "allowing larger steps never makes a series of the same start and length stop lower" (
  seed: u64,
  step: GentleStep,
  extra: Limit,
  is_one_solid: Bool,
) {
  puzzles = shelf(seed).map(puzzle => {
    puzzle_of(if is_one_solid { "a" } else { puzzle.solid_name() }, puzzle.difficulty())
  })

  for length in 2..=12 {
    strict = arrange(puzzles, Goal { length, max_step: step })
    loose = arrange(puzzles, Goal { length, max_step: step + extra.max_step })
    if loose[0].difficulty() == strict[0].difficulty() and loose.size == strict.size {
      expect loose[loose.size - 1].difficulty() >= strict[strict.size - 1].difficulty()
    }
  }
}
