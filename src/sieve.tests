import random
import ./board { direction_count, only }
import ./samples { block, grown }

type CubeCount = Int where 3 <= it <= 64

data Walked { head: Cell, free: Cells, is_open: Bool }

// Walks at random until it has laid this many cubes after the first, or can't. Only the last of
// them may be one that loses.
fn walk(board: Board, edit rng: random.Rng, length: Size) -> Walked? {
  start: Cell = rng.below(board.solid.size())
  ends = board.ends_by_parity(start)
  var path = Walked { head: start, free: board.all & ~only(start), is_open: true }
  if not board.is_open(path.free, start, only(start), ends) { return none }

  for laid in 1..=length {
    var ways = List<Walked>()
    for direction in 0..direction_count {
      if board.neighbor(path.head, direction) is some(head) and has(path.free, head) {
        free = path.free & ~only(head)
        is_open = board.is_open(free, head, only(head), ends)
        if is_open or laid == length { ways.push(Walked { head, free, is_open }) }
      }
    }

    path = try rng.choice(ways)
  }

  path
}

// The paths are repeated, to make `count` of them.
fn expect_verdicts_as_on_board(solid: Solid, seed: u64, length: Size, count: Size) {
  board = Board.new(solid)
  var rng = random.new(seed), walks = List<Walked>()
  for _ in 0..100 {
    if walk(board, edit rng, length) is some(path) { walks.push(path) }
  }

  paths = List.filled_by(count, i => i).filter_map(_ => rng.choice(walks)).sorted_by(p => p.head)
  var boards = paths.map(path => path.free), spans = List<Span>()
  for i, path in paths {
    if paths.get(i + 1)?.head != path.head { spans.push(Span { head: path.head, end: i + 1 }) }
  }

  boards.grow_to(boards.size.round_up(paths_per_batch), board.all)
  Sieve.new(board).sift(edit boards, spans, solid.size() - 1 - length)
  expect boards[..paths.size] == paths.map(path => if path.is_open { path.free } else { 0 })
}

test "the sieve agrees with the board on irregular solids" (seed: u64, size: CubeCount, depth: u8) {
  solid = grown(seed, size, if size <= 22 { 3 } else { 4 })
  expect_verdicts_as_on_board(solid, seed, 1 + depth % (size - 2), 200)
}

test "the sieve agrees with the board on a full word, wherever a batch ends" {
  expect_verdicts_as_on_board(
    each(block(4, 4, 4), block(1, 8, 8), block(2, 2, 16), block(1, 1, 64)),
    1,
    each(5, 20, 35),
    each(1, paths_per_batch - 1, paths_per_batch, 2 * paths_per_batch + 1),
  )
}
