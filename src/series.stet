// Picks a series of puzzles that goes from easy to hard in small steps.
import ./puzzle { Puzzle, has_difficulty }

// The most difficulties that may be easier than the first puzzle.
const max_passed_over = 3

pub data Goal {
  // There are more puzzles than this if small steps need more to reach every solid, and every
  // puzzle of the guide's own.
  length: Size,
  max_step: Size,  // A small step makes the difficulty at most this many percent greater.
}

// Returns how many percent harder `to` is, rounded up. A difficulty of 0 counts as 1 here, since
// any step up from nothing would be endless.
pub fn step_between(from: Puzzle, to: Puzzle) -> Int {
  claim every max_step: Int { (result > max_step) == is_big_step(from, to, max_step) }
  claim (result > 0) == (to.difficulty() > max(from.difficulty(), 1))

  (100 * max(to.difficulty(), 1)).ceil_div(max(from.difficulty(), 1)) - 100
}

pub spec fn is_big_step(from: Puzzle, to: Puzzle, max_step: Int) -> Bool {
  100 * max(to.difficulty(), 1) > (100 + max_step) * max(from.difficulty(), 1)
}

pub fn arrange(puzzles: [Puzzle], goal: Goal) -> List<Puzzle> {
  // No puzzle is easier than one before it, none is made up, and every solid has one.
  claim is_rising(result)
  claim every puzzle in result { puzzles.has(puzzle) }
  claim has_every_solid(result, puzzles)

  // Each of the guide's own puzzles is there, just once.
  claim is_permutation(own_among(result), own_among(puzzles))

  // A step is only big when none of the puzzles lies in between.
  claim has_no_needless_leap(result, puzzles, goal.max_step)

  // It's only short if there's no other difficulty to add.
  claim if result.size < goal.length { has_every_difficulty(result, puzzles) }

  // It starts among the four lowest difficulties.
  claim keeps_easy_end(result, puzzles)

  // The guide's own puzzles win ties, and stay in the order in which they were given.
  sorted = puzzles.sorted_by(puzzle => (puzzle.difficulty(), not puzzle.is_own()))
  proof permutation_filter(sorted, puzzles, puzzle => puzzle.is_own())
  best = best_series(sorted, goal)

  // If there aren't enough puzzles, none is passed over, even if that leaves a big step.
  if best.size >= goal.length { best } else { with_every_difficulty(sorted, goal) }
}

// Returns the series with the fewest faults. The earliest wins a tie.
fn best_series(sorted: [Puzzle], goal: Goal) -> List<Puzzle> {
  proved require is_rising(sorted)
  claim is_sound(result, sorted, goal.max_step)

  var best = climb(sorted, goal)
  for start in possible_starts(sorted, goal) {
    series = series_from(sorted, start, goal)
    if faults(series, goal) < faults(best, goal) { best = series }
  }

  best
}

// A series may start at the easiest puzzle, or just above a big step, since a few chains are often
// far easier than all the rest.
fn possible_starts(sorted: [Puzzle], goal: Goal) -> List<Size> {
  claim every start in result { start < sorted.size and may_start_at(sorted, start) }

  var starts = List<Size>()
  for start in 0..min(goal.length, sorted.size) {
    if start > 0 and step_between(sorted[start - 1], sorted[start]) <= goal.max_step { continue }
    if not may_start_at(sorted, start) { break }  // A later start would pass over even more.
    starts.push(start)
  }

  starts
}

// Starting there mustn't lose a solid, a puzzle of the guide's or more than a few difficulties.
fn may_start_at(sorted: [Puzzle], start: Size) -> Bool {
  require start <= sorted.size

  passed_over = sorted[..start]
  keeps_every_solid(sorted[start..], sorted)
    and not passed_over.any(puzzle => puzzle.is_own())
    and count_difficulties(passed_over) <= max_passed_over
}

// Climbs from that start, by steps that are as even as they can be.
fn series_from(sorted: [Puzzle], start: Size, goal: Goal) -> List<Puzzle> {
  proved require is_rising(sorted) and start < sorted.size and may_start_at(sorted, start)
  claim is_sound(result, sorted, goal.max_step)

  // The longest steps take the fewest puzzles to reach every solid.
  rest = sorted[start..]
  length = max(goal.length, climb(rest, goal).size)
  series = climb_gently(rest, Goal { ..goal, length }, best_step(rest, goal))
  proof own_carry_over(sorted, start)
  proof leaps_carry_over(series, sorted, start, goal.max_step)
  proof easy_end_carries_over(series, sorted, start)
  series
}

// A limit of 0 on every step makes the climb stop at each difficulty, until it has enough puzzles.
fn with_every_difficulty(sorted: [Puzzle], goal: Goal) -> List<Puzzle> {
  proved require is_rising(sorted)
  claim is_sound(result, sorted, goal.max_step)
  claim if result.size < goal.length { has_every_difficulty(result, sorted) }

  climb(sorted, goal, GentlePart { step: 0, length: sorted.size })
}

// Returns the smallest limit on every step that gives the best series.
fn best_step(sorted: [Puzzle], goal: Goal) -> Int {
  claim result <= goal.max_step

  steps = step_sizes(goal.max_step)
  best = steps.min_by(step => {
    faults(climb(sorted, goal, GentlePart { step, length: sorted.size }), goal)
  })

  best else panic("the goal's own limit is always tried")
}

// Returns the step sizes to try, from none at all up to `max_step`. They include each whole percent
// up to 200, and are then about a hundredth apart.
fn step_sizes(max_step: Size) -> List<Int> {
  claim every step in result { step <= max_step }

  var steps = List<Int>(), step = 0
  while step < max_step {
    steps.push(step)
    step += max(step / 100, 1)
  }

  steps + [max_step]
}

// Keeps to steps of at most `step` for as long as that doesn't make the series too long.
fn climb_gently(sorted: [Puzzle], goal: Goal, step: Int) -> List<Puzzle> {
  proved require step <= goal.max_step
  claim if is_rising(sorted) { is_rising(result) }
  claim every puzzle in result { sorted.has(puzzle) }
  claim has_every_solid(result, sorted) and starts_alike(result, sorted)
  claim identical(own_among(result), own_among(sorted))
  claim if is_rising(sorted) { has_no_needless_leap(result, sorted, goal.max_step) }

  var gentle = GentlePart { step, length: goal.length }
  loop {
    series = climb(sorted, goal, gentle)
    excess = series.size - goal.length
    if excess <= 0 or gentle.length <= 0 { return series }

    // Each gentle step that's given up saves at most one puzzle, so this never saves too many.
    gentle.length -= excess
  }
}

// The first `length` puzzles of a series have a smaller limit on their steps.
data GentlePart { step: Int = 0, length: Int = 0 }

// Goes up from the easiest puzzle by the longest steps that are allowed, or by the shortest where
// there's no such step. On the way, it stops at each solid's easiest puzzle, and at each of the
// guide's own.
fn climb(sorted: [Puzzle], goal: Goal, gentle: GentlePart = GentlePart {}) -> List<Puzzle> {
  proved require gentle.step <= goal.max_step
  claim if is_rising(sorted) { is_rising(result) }
  claim every puzzle in result { sorted.has(puzzle) }
  claim has_every_solid(result, sorted) and starts_alike(result, sorted)
  claim identical(own_among(result), own_among(sorted))
  claim if is_rising(sorted) { has_no_needless_leap(result, sorted, goal.max_step) }

  // This is for with_every_difficulty, whose steps are the shortest there are.
  spec is_creeping = is_rising(sorted) and gentle.step == 0 and gentle.length >= sorted.size
  claim if is_creeping and result.size < goal.length { has_every_difficulty(result, sorted) }

  var series = List<Puzzle>(), solids_to_come = solid_names(sorted)
  last_own = sorted.find_last_where(puzzle => puzzle.is_own())
  for at, puzzle in sorted {
    invariant identical(own_among(series), own_among(sorted[..at]))
    invariant every i in 0..sorted.size {
      has_solid(series, sorted[i].solid_name())
        or (i >= at and solids_to_come.has(sorted[i].solid_name()))
    }

    invariant if is_rising(sorted) and at < sorted.size and series.last() is some(last) {
      not is_needless_leap(last, sorted[at], sorted, goal.max_step)
    }

    invariant series.size <= at and starts_alike(series, sorted[..at])
    invariant if is_rising(sorted) and at < sorted.size and series.last() is some(last) {
      last.difficulty() <= sorted[at].difficulty()
    }

    invariant if is_creeping {
      every i in 0..at {
        has_difficulty(series, sorted[i].difficulty())
          or (at < sorted.size and sorted[at].difficulty() == sorted[i].difficulty())
      }
    }

    has_own_to_come = last_own is some(index) and index >= at
    if series.size >= goal.length and solids_to_come.is_empty() and not has_own_to_come { break }

    brings_in_solid = solids_to_come.swap_remove(puzzle.solid_name())
    if brings_in_solid or puzzle.is_own() {
      series.push(puzzle)
    } else if series.last() is some(last) and puzzle.difficulty() > last.difficulty() {
      max_step: Int = if series.size < gentle.length { gentle.step } else { goal.max_step }
      is_next_as_good = sorted.get(at + 1) is some(next)
        and (step_between(last, next) <= max_step or next.difficulty() == puzzle.difficulty())
      if not is_next_as_good { series.push(puzzle) }
    }

    // A puzzle is only skipped for another of the same difficulty.
    prove if is_creeping {
      has_difficulty(series, puzzle.difficulty())
        or (at + 1 < sorted.size and sorted[at + 1].difficulty() == puzzle.difficulty())
    }
  }

  series
}

fn keeps_every_solid(some_puzzles: [Puzzle], puzzles: [Puzzle]) -> Bool {
  claim if result { has_every_solid(some_puzzles, puzzles) }

  solid_names(some_puzzles).has_all(solid_names(puzzles))
}

fn solid_names(puzzles: [Puzzle]) -> Set<Text> {
  claim every puzzle in puzzles { result.has(puzzle.solid_name()) }
  claim every name in result { has_solid(puzzles, name) }

  Set.of(puzzles.map(puzzle => puzzle.solid.name))
}

fn count_difficulties(puzzles: [Puzzle]) -> Size {
  Set.of(puzzles.map(puzzle => puzzle.difficulty())).size
}

fn faults(series: [Puzzle], goal: Goal) -> Faults {
  steps = List.filled_by(series.size - 1, i => step_between(series[i], series[i + 1]))
  Faults {
    missing_puzzles: max(goal.length - series.size, 0),
    big_steps: steps.count(step => step > goal.max_step),
    first_difficulty: series[0].difficulty(),
    length: series.size,
    lack_of_reach: -series[series.size - 1].difficulty(),
    longest_small_step: steps.filter(step => step <= goal.max_step).max() else 0,
  }
}

// These are compared in order, so each only breaks a tie in those above it.
data Faults {
  missing_puzzles: Int,
  big_steps: Int,
  first_difficulty: Int,
  length: Int,
  lack_of_reach: Int,
  longest_small_step: Int,
}

Faults is Ordered

// It keeps the rules that hold for a series of any length.
spec fn is_sound(series: [Puzzle], sorted: [Puzzle], max_step: Int) -> Bool {
  is_rising(series)
    and (every puzzle in series { sorted.has(puzzle) })
    and has_every_solid(series, sorted)
    and identical(own_among(series), own_among(sorted))
    and has_no_needless_leap(series, sorted, max_step)
    and keeps_easy_end(series, sorted)
}

pub spec fn is_rising(series: [Puzzle]) -> Bool {
  every i in 0..series.size {
    every j in 0..i { series[j].difficulty() <= series[i].difficulty() }
  }
}

pub spec fn has_no_needless_leap(series: [Puzzle], puzzles: [Puzzle], max_step: Int) -> Bool {
  every i in 1..series.size {
    not is_needless_leap(series[i - 1], series[i], puzzles, max_step)
  }
}

spec fn is_needless_leap(from: Puzzle, to: Puzzle, puzzles: [Puzzle], max_step: Int) -> Bool {
  is_big_step(from, to, max_step)
    and any puzzle in puzzles { from.difficulty() < puzzle.difficulty() < to.difficulty() }
}

pub spec fn own_among(puzzles: [Puzzle]) -> [Puzzle] { puzzles.filter(puzzle => puzzle.is_own()) }

pub spec fn has_every_difficulty(series: [Puzzle], puzzles: [Puzzle]) -> Bool {
  every puzzle in puzzles { has_difficulty(series, puzzle.difficulty()) }
}

// Of any four difficulties among the puzzles, the series starts at or below the hardest. So at most
// three are easier than its first puzzle.
pub spec fn keeps_easy_end(series: [Puzzle], puzzles: [Puzzle]) -> Bool {
  every a in puzzles {
    every b in puzzles {
      every c in puzzles {
        every d in puzzles {
          if a.difficulty() < b.difficulty() < c.difficulty() < d.difficulty() {
            series.first() is some(first) and first.difficulty() <= d.difficulty()
          }
        }
      }
    }
  }
}

spec fn starts_alike(series: [Puzzle], sorted: [Puzzle]) -> Bool {
  sorted.is_empty() or (not series.is_empty() and series[0].difficulty() == sorted[0].difficulty())
}

spec fn has_every_solid(series: [Puzzle], puzzles: [Puzzle]) -> Bool {
  every puzzle in puzzles { has_solid(series, puzzle.solid_name()) }
}

pub spec fn has_solid(series: [Puzzle], name: Str) -> Bool {
  any puzzle in series { puzzle.solid_name() == name }
}

// The puzzles that were passed over are too easy to lie within any step.
proof fn leaps_carry_over(series: [Puzzle], sorted: [Puzzle], start: Int, max_step: Int) {
  require 0 <= start <= sorted.size, is_rising(sorted)
  require every puzzle in series { sorted[start..].has(puzzle) }
  require has_no_needless_leap(series, sorted[start..], max_step)
  claim has_no_needless_leap(series, sorted, max_step)
}

// Passing over new puzzles loses none of the guide's own.
proof fn own_carry_over(sorted: [Puzzle], start: Int) {
  require 0 <= start <= sorted.size, every puzzle in sorted[..start] { not puzzle.is_own() }
  claim identical(own_among(sorted[start..]), own_among(sorted))
}

// Only the puzzles that were passed over are easier than the first.
proof fn easy_end_carries_over(series: [Puzzle], sorted: [Puzzle], start: Int) {
  require 0 <= start < sorted.size, is_rising(sorted), starts_alike(series, sorted[start..])
  require Set.of(sorted[..start].map(puzzle => puzzle.difficulty())).size <= max_passed_over
  claim keeps_easy_end(series, sorted)
}
