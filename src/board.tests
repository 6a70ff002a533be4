import random
import ./model
import ./samples { block, drawn, grown, grown_snugly }

type CubeCount = Int where 2 <= it <= 64

test "a block needs one shift for each axis" {
  expect Board.new(block(4, 4, 4)).links.map(link => link.distance) == [1, 4, 16]
}

test "the shifts find each cell's neighbors, in any solid" (seed: u64, size: CubeCount) {
  board = Board.new(grown(seed, size, 5))
  for cell, place in board.solid.places {
    var expected: Cells = 0
    for other, other_place in board.solid.places {
      if model.touch(place, other_place) { expected |= only(other) }
    }

    expect board.around(only(cell)) == expected
  }
}

test "cubes that only share an edge aren't one piece" {
  expect Board.new(drawn("## .#")).is_one_piece()
  expect not Board.new(drawn("#. .#")).is_one_piece()
  expect not Board.new(drawn("..#\n#..")).is_one_piece()
}

test "parity rules out some starts, or all of them" {
  expect Board.new(block(1, 2, 2)).starts_by_parity() == 0b1111
  expect Board.new(block(1, 3, 3)).starts_by_parity() == 0b101_010_101
  expect Board.new(drawn(".###")).starts_by_parity() == 0b101
  expect Board.new(drawn("###\n.#.")).starts_by_parity() == 0
}

// Takes a random walk, and compares the verdicts on every step that it could have taken.
fn expect_pruning_as_in_model(solid: Solid, seed: u64) {
  board = Board.new(solid)
  var rng = random.new(seed), open = List<Cell>()
  for cell, place in solid.places {
    expect board.is_open_start(cell) == not model.is_plainly_lost(solid, [place])
    if board.is_open_start(cell) { open.push(cell) }
  }

  var path = List<Place>(), free = board.all, ends: Cells = 0
  while rng.choice(open) is some(head) {
    if path.is_empty() { ends = board.ends_by_parity(head) }
    path.push(solid.places[head])
    free &= ~only(head)
    open.clear()
    for direction in 0..direction_count {
      if board.neighbor(head, direction) is some(next) and has(free, next) {
        is_open = board.is_open(free & ~only(next), next, only(next), ends)
        expect is_open == not model.is_plainly_lost(solid, path + [solid.places[next]])
        if is_open { open.push(next) }
      }
    }
  }
}

test "pruning agrees with the model on irregular solids" (seed: u64, size: CubeCount) {
  expect_pruning_as_in_model(grown_snugly(seed, size), seed)
}

test "pruning agrees with the model on a full word" {
  expect_pruning_as_in_model(each(block(4, 4, 4), block(1, 8, 8), block(1, 1, 64)), each(1, 2, 3))
}
