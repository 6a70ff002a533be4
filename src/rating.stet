// Rates a chain by trying every way to fold it into a solid.
//
// A turn is a choice of where to put the first cube, or of which way to lay the next run, among the
// ways that it fits. A turn is wrong if no folding follows from it. The search goes on past a wrong
// turn until the board shows that it's lost, much as a careful folder would.
//
// Of the paths that are copies of each other, only the one whose corners come first by rank is
// followed. That matters for just the few paths that are still symmetric, so this module follows
// those, and leaves everything after them to the explorer. It then retraces the foldings.
import ./board { Board, Cell, Cells, direction_count, only }
import ./chain { Chain }
import ./copies { Copies, Symmetries }
import ./explorer { Explorer, Position, Turn, Workspace }
import ./folding { Folding }
import ./runs { Runs, head_of, stance_of }
import ./solid { Place, Solid, max_cubes }
import ./symmetry

// Both counts take rotated, mirrored and end-for-end copies as one.
pub data Rating { foldings: Size, wrong_turns: Size }

// The tables for one solid, which all of its chains share.
pub type Rater {
  explorer: read Explorer,
  by_length: List<Runs>,  // from runs of one cube, up to the shortest that don't fit anywhere
  copies: Copies,
}
  claim @copies.symmetries == symmetry.all_of(@explorer.board.solid)

pub fn Rater.new(explorer: Explorer) -> Rater {
  claim result.solid() == explorer.board.solid

  var by_length = List<Runs>()
  loop {
    by_length.push(Runs.new(explorer.board, by_length.size + 1))
    if by_length[by_length.size - 1].stops.all(stops => stops == 0) { break }
  }

  Rater { explorer, by_length, copies: Copies.new(explorer.board) }
}

pub spec fn Rater.solid(self) -> Solid { @explorer.board.solid }

// Returns none if it would take more than `max_turns` turns to try everything.
pub fn Rater.rate(self, edit space: Workspace, chain: Chain, max_turns: Size) -> Rating? {
  @rate_with(edit space, chain, max_turns, _ => {})
}

// Rates the chain in just the same way, and also returns a folding if it has any. Of all the ways
// that it can lie, that's the one whose first cube is in the earliest place, and then its second.
pub fn Rater.rate_and_fold(
  self,
  edit space: Workspace,
  chain: Chain,
  max_turns: Size,
) -> (Rating, Folding?)? {
  claim if result is some((rating, folding)) { (folding is none) == (rating.foldings == 0) }
  claim if result is some((_, some(folding))) {
    folding.solid == @solid() and folding.chain == chain
  }

  // Two runs of one length from one place end in the order in which they begin, so it's enough to
  // compare corners.
  var earliest = List<Place>()
  rating = try @rate_with(edit space, chain, max_turns, corners => {
    places = @earliest_copy(corners)
    if earliest.is_empty() or places < earliest { earliest = places }
  })

  if rating.foldings == 0 { return (rating, none) }
  folding = Folding.along(@explorer.board.solid, path_through(earliest))
    else panic("a path didn't fill its solid")
  if folding.chain != chain { panic("a path isn't that of its chain") }
  (rating, folding)
}

fn Rater.earliest_copy(self, corners: [Cell]) -> List<Place> {
  places = @explorer.board.solid.places
  var earliest = corners.map(cell => places[cell])
  for moved_to in @copies.symmetries {
    image = corners.map(cell => places[moved_to[cell]])
    if image < earliest { earliest = image }
  }

  earliest
}

fn path_through(corners: [Place]) -> List<Place> {
  var head = corners[0], path: List<Place> = [head]
  for corner in corners {
    while head != corner {
      head = Place {
        layer: head.layer + (corner.layer - head.layer).sign(),
        row: head.row + (corner.row - head.row).sign(),
        column: head.column + (corner.column - head.column).sign(),
      }

      path.push(head)
    }
  }

  path
}

// `on_folding` gets the corners of each way that the chain lies, from its first cube, but only one
// of those that are rotated or mirrored copies.
fn Rater.rate_with(
  self,
  edit space: Workspace,
  chain: Chain,
  max_turns: Size,
  on_folding: fn([Cell]),
) -> Rating? {
  require chain.cube_count() == @explorer.board.solid.size()

  from_first = try @count_from_first_cube(edit space, chain, max_turns, on_folding)
  if chain.is_same_both_ways() { return from_first.rating() }

  // A child may pick the chain up by either end, and one end can be far harder than the other.
  turns_left = max_turns - from_first.turns
  from_last = try @count_from_first_cube(edit space, chain.reversed(), turns_left, _ => {})
  if from_last.foldings != from_first.foldings {
    panic("a chain's two ends gave different foldings")
  }

  Rating { ..from_first.rating(), wrong_turns: from_first.wrong_turns() + from_last.wrong_turns() }
}

data Counts { turns: Size = 0, right_turns: Size = 0, foldings: Size = 0 }

fn Counts.wrong_turns(self) -> Size { @turns - @right_turns }

fn Counts.rating(self) -> Rating { Rating { foldings: @foldings, wrong_turns: @wrong_turns() } }

fn Rater.count_from_first_cube(
  self,
  edit space: Workspace,
  chain: Chain,
  max_turns: Size,
  on_folding: fn([Cell]),
) -> Counts? {
  runs = chain.runs().map(length => @runs_of(length))
  is_same_both_ways = chain.is_same_both_ways()

  var opening = Search { rater: self, runs, is_same_both_ways, max_turns }
  var first_turns = List<Turn>()
  opening.run(
    _ => {},
    turn => {
      first_turns.push(turn)
      false
    },
  )

  symmetric_turns = opening.counts.turns - first_turns.size
  findings = try @explorer.explore(edit space, runs, first_turns, max_turns - symmetric_turns)

  // This takes only turns that have been counted, so it can't run out.
  var retracing = Search { rater: self, runs, is_same_both_ways, max_turns }
  retracing.run(on_folding, turn => findings.promising.has(Position {
    head: head_of(turn.stance),
    free: turn.free,
  }))

  Counts { ..retracing.counts, turns: symmetric_turns + findings.turns }
}

fn Rater.runs_of(self, length: Int) -> read Runs { @by_length[min(length, @by_length.size) - 1] }

// A search from one end of a chain, a path at a time.
type Search {
  rater: read Rater,
  runs: [read Runs],
  is_same_both_ways: Bool,
  max_turns: Size,
  ends: Cells = 0,                              // where the last cube can be, given the first
  corners: [Cell; max_cubes] = [0; max_cubes],  // the first cube, and then the last of each run
  counts: Counts = Counts {},
}

// A turn that leaves the path with no symmetry is only followed if `is_wanted` says so.
fn Search.run(edit self, on_folding: fn([Cell]), is_wanted: fn(Turn) -> Bool) {
  board = @rater.explorer.board
  every_symmetry = @rater.copies.every_symmetry()
  for start in 0..board.solid.size() {
    symmetries = @rater.copies.left_after(every_symmetry, start) else continue
    @counts.turns += 1
    @corners[0] = start
    @ends = board.ends_by_parity(start)
    if board.is_open_start(start)
        and @lay_run(0, board.all & ~only(start), 0, symmetries, on_folding, is_wanted) {
      @counts.right_turns += 1
    }
  }
}

// Tries each way to lay the run with this index, and tells whether any led to a folding. `barred`
// has a bit for the direction of the run before, which an elbow can't keep to. `symmetries` are
// those that leave the path so far where it is.
fn Search.lay_run(
  edit self,
  index: Int,
  free: Cells,
  barred: u32,
  symmetries: Symmetries,
  on_folding: fn([Cell]),
  is_wanted: fn(Turn) -> Bool,
) -> Bool {
  proved require 0 <= index < max_cubes and @rater.copies.leads(@corners[..index + 1], symmetries)
  claim @corners[..index + 1] == (old @corners)[..index + 1]

  rater = @rater
  rays = @runs[index].rays[@corners[index]]

  // Which ways fit is hard to predict, so they're collected without a branch.
  var ways: u32 = 0
  for direction in 0..direction_count {
    ways |= u32((rays.filled[direction] & ~free) == 0) << direction
  }

  ways &= ~barred

  var has_folding = false
  while ways != 0 and @counts.turns <= @max_turns {
    invariant @corners[..index + 1] == (old @corners)[..index + 1]

    direction = ways.trailing_zeros()
    ways &= ways - 1
    head = Cell(rays.stops[direction])
    left = rater.copies.left_after(symmetries, head) else continue

    @counts.turns += 1
    @corners[index + 1] = head
    laid = rays.filled[direction]
    still_free = free & ~laid
    is_followed = if left == 0 {
      is_wanted(Turn { run: index, stance: stance_of(head, direction), free: still_free })
    } else {
      rater.explorer.board.is_open(still_free, head, laid, @ends)
    }

    if not is_followed { continue }
    if still_free == 0 {
      on_folding(@corners[..index + 2])
      if rater.copies.is_counted(@corners[..index + 2], @is_same_both_ways) {
        @counts.foldings += 1
      }
    } else if not @lay_run(index + 1, still_free, 1 << direction, left, on_folding, is_wanted) {
      continue
    }

    @counts.right_turns += 1
    has_folding = true
  }

  has_folding
}
