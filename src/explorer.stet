// Counts all of the turns that can follow some partial paths, thousands of paths at a time.
//
// Paths that have laid the same number of runs make a *level*. A level is sorted by stance, so each
// path needs only its board, and a whole range of boards lays the same cells next. A level that
// would be too large is made in parts, and each is searched to its end before the next is made.
import ./board { Board, Cell, Cells }
import ./laying { Job, Laid }
import ./planes { paths_per_batch, lanes }
import ./runs { Runs, Stance, axis_count, head_of, most_moves_to_a_cell, stance_count }
import ./sieve { Sieve, Span, are_rising, has_future }
import ./solid { max_cubes }

// A partial path that has just laid the run with this index, and hasn't been tested yet.
pub data Turn { run: Size, stance: Stance, free: Cells }

pub data Position { head: Cell, free: Cells }

pub data Findings {
  turns: Size,               // including those that the search started from
  promising: Set<Position>,  // the positions that led to a full board
}

// These only change the speed and the memory.
pub data Sizes {
  part: Size = 12_288,  // A part of a level has from this many paths to about twice as many.
  sifted: Size = 12,    // For fewer paths than this, the board is quicker than the sieve.
} where part >= 1

// The tables for one solid, which all of its searches share.
pub type Explorer { pub readonly board: Board, sieve: Sieve, sizes: Sizes }
  claim @sieve.solid == @board.solid

pub fn Explorer.new(board: Board, sizes: Sizes = Sizes {}) -> Explorer {
  claim result.board == board

  Explorer { board, sieve: Sieve.new(board), sizes }
}

// Memory that one search can leave for the next.
pub type Workspace {
  // The first turns, and then each level in order. A path that's lost has an empty board.
  boards: List<Cells> = [],
  levels: List<Level> = [],  // levels[i] has laid i runs.
  jobs: List<Job> = [],      // for each level in order, how to make the next
  spans: List<Span> = [],    // for the newest level
}

pub fn Workspace.new() -> Workspace { Workspace {} }

type Level {
  heads: Cells = 0,

  // The paths in a stance lie in the workspace from that stance's bound up to the next.
  bounds: [Size; stance_count + 1] = [0; stance_count + 1],
}

// Lays the remaining runs after each of the first turns, in every way that fits, and goes on from
// each path that the board calls open. Returns none if that takes more than `max_turns` turns.
pub fn Explorer.explore(
  self,
  edit space: Workspace,
  runs: [read Runs],
  first_turns: [Turn],
  max_turns: Int,
) -> Findings? {
  var waiting = List<List<Job>>()
  space.boards.grow_to(first_turns.size, 0)
  for at, turn in first_turns {
    space.boards[at] = turn.free
    waiting.grow_to(turn.run + 1, [])
    waiting[turn.run].push(Job { start: at, end: at + 1, laid: 0, to: turn.stance })
  }

  space.levels.grow_to(runs.size + 1, Level {})
  space.levels[0].bounds.fill(first_turns.size)

  var search = Search { explorer: self, runs, max_turns, waiting }
  search.lay_run(edit space, 0, @board.solid.size() - 1)
  if search.turns > max_turns { return none }
  Findings { turns: search.turns, promising: search.promising }
}

type Search {
  explorer: read Explorer,
  runs: [read Runs],
  max_turns: Int,
  waiting: List<List<Job>>,  // for each run, jobs that bring the first turns into their level
  turns: Size = 0,
  promising: Set<Position> = Set(),
}

// Lays this run on every path in its level, and searches on from there.
fn Search.lay_run(edit self, edit space: Workspace, run: Size, free_count: Int) {
  explorer = @explorer
  still_free = free_count - @runs[run].length
  first_job = space.jobs.size
  space.levels[run].plan(@runs[run], edit space.jobs)
  if run < @waiting.size {
    space.jobs.append(replace(edit @waiting[run], []))
    space.jobs[first_job..].sort_by(job => job.to)
    if run == @waiting.size - 1 { @waiting.clear() }
  }

  start = (space.levels[run].bounds[stance_count] + lanes).round_up(lanes)
  most = laying.most_kept(space.jobs[first_job..], explorer.sizes.part)
  space.make_room(start + most + paths_per_batch, explorer.sizes)

  var next_job = first_job
  loop {
    laid = laying.lay(
      space.jobs[next_job..],
      space.boards[..start],
      edit space.boards[start..],
      @runs.get(run + 1),
      explorer.sizes.part,
    )
    next_job += laid.jobs
    @turns += laid.turns
    if @turns > @max_turns { break }

    space.levels[run + 1].index(start, laid, edit space.spans)
    if run + 1 == @runs.size {
      @trace_back(space)
    } else if laid.size > 0 or not @waiting.is_empty() {
      explorer.prune(edit space.boards[start..], laid.size, space.spans, still_free)
      @lay_run(edit space, run + 1, still_free)
    }

    if next_job == space.jobs.size or @turns > @max_turns { break }
  }

  space.jobs.truncate(first_job)
}

// Reserved memory costs nothing until it's used, and a list that doubles leaves old blocks behind.
fn Workspace.make_room(edit self, size: Size, sizes: Sizes) {
  if @boards.size <= sizes.part < size { @boards.reserve(max_cubes * sizes.part) }
  @boards.grow_to(size, 0)
}

// Adds a job for each move that some of the level's paths could try, in order of its new stance.
fn Level.plan(self, runs: Runs, edit jobs: List<Job>) {
  var stops: Cells = 0, heads = @heads
  while heads != 0 {
    stops |= runs.stops[heads.trailing_zeros()]
    heads &= heads - 1
  }

  // Which moves have paths is hard to predict, so the others are written too, and then overwritten.
  var count = jobs.size
  jobs.grow_by(most_moves_to_a_cell * stops.count_ones(), Job { start: 0, end: 0, laid: 0, to: 0 })
  while stops != 0 {
    for move in runs.moves_to[stops.trailing_zeros()] {
      (start, end) = (@bounds[move.first], @bounds[move.last + 1])
      jobs[count] = Job { start, end, laid: move.laid, to: move.to }
      count += Int(start < end)
    }

    stops &= stops - 1
  }

  jobs.truncate(count)
}

// Records where the paths lie that have just been laid, from `start` on in the workspace.
fn Level.index(edit self, start: Size, laid: Laid, edit spans: List<Span>) {
  claim are_rising(spans)

  var end: Size = 0, span_count = 0, heads: Cells = 0
  spans.grow_to(max_cubes, Span { head: 0, end: 0 })
  @bounds[0] = start
  for head in 0..max_cubes {
    invariant every span in spans[..span_count] { span.end <= end }

    last_end = end
    for axis in 0..axis_count {
      end = max(end, laid.ends[axis_count * head + axis])
      @bounds[axis_count * head + axis + 1] = start + end
    }

    spans[span_count] = Span { head, end }
    span_count += Int(end > last_end)
    heads |= u64(end > last_end) << head
  }

  spans.truncate(span_count)
  @heads = heads
}

// Empties the board of each path that's lost.
fn Explorer.prune(self, edit boards: [Cells], size: Size, spans: [Span], free_count: Int) {
  proved require are_rising(spans)

  // A path that can be finished is never lost.
  claim every at, free in old boards {
    if has_future(@board.solid, spans, at, free, free_count) { boards[at] == free }
  }

  if size >= @sizes.sifted {
    @sieve.sift(edit boards[..size.round_up(paths_per_batch)], spans, free_count)
    return
  }

  var start = 0
  for index, span in spans {
    invariant start == if index == 0 { 0 } else { spans[index - 1].end }
    invariant every at, free in old boards {
      if has_future(@board.solid, spans, at, free, free_count) { boards[at] == free }
    }

    ends = @board.ends_after(span.head, free_count)
    for at in start..span.end {
      if not @board.is_open(boards[at], span.head, @board.all, ends) { boards[at] = 0 }
    }

    start = span.end
  }
}

// Paths don't keep their history, so this works out how the newest level's full boards came about.
// Their ancestors are all still in the workspace.
fn Search.trace_back(edit self, space: Workspace) {
  var positions = Set.of(space.spans.map(span => Position { head: span.head, free: 0 }))
  for run in reverse 0..@runs.size {
    bounds = space.levels[run].bounds
    var earlier = Set<Position>()
    for position in positions {
      @promising.add(position)
      for move in @runs[run].moves_to[position.head] {
        free = position.free | move.laid
        if position.free & move.laid == 0
            and space.boards[bounds[move.first]..bounds[move.last + 1]].has(free) {
          earlier.add(Position { head: head_of(move.first), free })
        }
      }
    }

    if earlier.is_empty() { return }
    positions = earlier
  }
}
