// Gives Board.is_open's verdict on 512 partial paths at once.
//
// Each path's board is one word. The words are transposed, so that each cell has a *plane*, with a
// bit for every path. Finding a cell's neighbors then takes no shifts, whatever the solid's shape,
// and one vector instruction does a step of the test for all of the paths.
import ./board { Board, Cell, Cells, direction_count, has }

pub const lanes = 8
pub const batch_size = 64 * lanes

// One vector. In a plane, bit i of lane k stands for path `lanes * i + k`.
pub type Row = [u64; lanes]

// The last plane stands for every place outside the solid, and stays empty.
type Planes = [u64; batch_size + lanes]
type PlaneStart = Int where 0 <= it <= batch_size
const outside = batch_size

type Position = Int where 0 <= it <= batch_size
type Lane = Int where 0 <= it < lanes

// Where one path of a batch lies in each row.
spec data Slot { lane: Lane, bit: Cell }

spec fn Slot.index(self) -> Int { lanes * @bit + @lane }

spec fn Slot.is_at(self, planes: Planes, start: PlaneStart) -> Bool {
  has_bit(planes[start + @lane], @bit)
}

// The paths from the span before this one up to `end` have all reached `head`.
pub data Span { head: Cell, end: Size }

// Where the planes of a cell and its neighbors start.
data Site { at: PlaneStart, before: [PlaneStart; 3], after: [PlaneStart; 3] }

pub type Sieve {
  sites: List<Site>,  // Each comes later than its neighbors in `before`.
  dark_sites: List<Site>,
  light_sites: List<Site>,
  dark: Cells,
}

pub fn Sieve.new(board: Board) -> Sieve {
  places = board.solid.places
  cells = List
    .filled_by(places.size, cell => Cell(cell))
    .sorted_by(cell => places[cell].layer + places[cell].row + places[cell].column)
  Sieve {
    sites: cells.map(cell => site_of(board, cell)),
    dark_sites: cells.filter(cell => has(board.dark, cell)).map(cell => site_of(board, cell)),
    light_sites: cells.filter(cell => not has(board.dark, cell)).map(cell => site_of(board, cell)),
    dark: board.dark,
  }
}

fn site_of(board: Board, cell: Cell) -> Site {
  var planes: [PlaneStart; direction_count] = [outside; direction_count]
  for direction in 0..direction_count {
    if board.neighbor(cell, direction) is some(other) { planes[direction] = lanes * other }
  }

  Site {
    at: lanes * cell,
    before: [planes[1], planes[3], planes[5]],
    after: [planes[0], planes[2], planes[4]],
  }
}

// Empties the board of each path that can't be finished. A board has its path's free cells, of
// which there are `free_count`. After the last span, the boards are padded to a whole batch.
pub simd fn Sieve.sift(self, edit boards: [Cells], spans: [Span], free_count: Int) {
  require boards.size % batch_size == 0

  var free: Planes = [0; batch_size + lanes], scratch: Planes = [0; batch_size + lanes]
  var next_span = 0
  for first in 0..boards.size by batch_size {
    edit batch = boards[first..first + batch_size]
    transpose(batch, edit free, edit scratch)

    // A cell can be entered from the head too, so that's added to the second copy.
    var earlier = [u64(0); lanes], ends_dark = [u64(0); lanes]
    while spans.get(next_span) is some(span) {
      so_far = paths_before(min(span.end - first, batch_size))
      is_dark = if has(@dark, span.head) == (free_count % 2 == 0) { u64.max_value() } else { 0 }
      for k in 0..lanes { scratch[lanes * span.head + k] |= so_far[k] & ~earlier[k] }
      for k in 0..lanes { ends_dark[k] |= so_far[k] & ~earlier[k] & is_dark }
      earlier = so_far
      if span.end >= first + batch_size { break }
      next_span += 1
    }

    (dark_once, dark_twice) = dead_ends(@dark_sites, free, scratch)
    (light_once, light_twice) = dead_ends(@light_sites, free, scratch)
    var open = [u64(0); lanes]
    for k in 0..lanes {
      lost = (ends_dark[k] & (dark_twice[k] | light_once[k]))
        | (~ends_dark[k] & (light_twice[k] | dark_once[k]))
      open[k] = earlier[k] & ~lost
    }

    split = in_pieces(@sites, free, edit scratch, open)
    for k in 0..lanes { open[k] &= ~split[k] }
    keep_only(open, edit batch)
  }
}

inline fn keep_only(paths: Row, edit batch: [Cells]) {
  require batch.size == batch_size

  var left = paths
  for i in 0..64 {
    for k in 0..lanes {
      batch[lanes * i + k] = if left[k] & 1 == 1 { batch[lanes * i + k] } else { 0 }
    }

    for k in 0..lanes { left[k] >>= 1 }
  }
}

inline fn paths_before(end: Position) -> Row {
  lane_numbers: Row = [0, 1, 2, 3, 4, 5, 6, 7]
  var paths = [u64(0); lanes]
  whole_rows = if end == batch_size { u64.max_value() } else { (u64(1) << (end / lanes)) - 1 }
  with_last_row = (whole_rows <<% 1) | 1
  for k in 0..lanes {
    paths[k] = if lane_numbers[k] < u64(end % lanes) { with_last_row } else { whole_rows }
  }

  paths
}

// Transposes a square of 64 by 64 bits in each lane. It takes two passes, each over eight rows at a
// time, so that they stay in registers.
inline fn transpose(boards: [Cells], edit planes: Planes, edit second_copy: Planes) {
  require boards.size == batch_size
  claim every path: Slot {
    every cell in 0..64 {
      path.is_at(planes, lanes * cell) == has_bit(boards[path.index()], cell)
    }
  }

  claim every at in 0..batch_size { second_copy[at] == planes[at] }

  transpose_bytes(boards, edit planes)
  transpose_bits(edit planes, edit second_copy)
}

// Swaps the high three bits of each bit's row number with those of its column number.
inline fn transpose_bytes(boards: [Cells], edit planes: Planes) {
  require boards.size == batch_size
  claim every at in 0..batch_size { has_swapped_bytes(planes[at], at, boards) }

  var rows = [[u64(0); lanes]; 8]
  for group in 0..8 {
    invariant every at in 0..batch_size {
      if at / lanes % 8 < group { has_swapped_bytes(planes[at], at, boards) }
    }

    for i in 0..8 {
      invariant every j in 0..i {
        every k in 0..lanes { rows[j][k] == boards[lanes * (group + 8 * j) + k] }
      }

      for k in 0..lanes { rows[i][k] = boards[lanes * (group + 8 * i) + k] }
    }

    swap_bytes(edit rows)
    prove every i in 0..8 {
      every k in 0..lanes {
        has_swapped_bytes(rows[i][k], lanes * (group + 8 * i) + k, boards)
      }
    }

    for i in 0..8 {
      for k in 0..lanes { planes[lanes * (group + 8 * i) + k] = rows[i][k] }
    }
  }
}

spec fn has_swapped_bytes(word: u64, at: Int, from: [u64]) -> Bool {
  require 0 <= at < batch_size <= from.size

  every bit in 0..64 {
    has_bit(word, bit) == has_bit(from[64 * (bit / 8) + at % 64], 8 * (at / 64) + bit % 8)
  }
}

// Does the same for the low three bits.
inline fn transpose_bits(edit planes: Planes, edit second_copy: Planes) {
  claim every at in 0..batch_size {
    has_swapped_bits(planes[at], at, old planes) and second_copy[at] == planes[at]
  }

  var rows = [[u64(0); lanes]; 8]
  for group in 0..8 {
    invariant every at in 0..64 * group {
      has_swapped_bits(planes[at], at, old planes) and second_copy[at] == planes[at]
    }

    invariant every at in 64 * group..batch_size { planes[at] == (old planes)[at] }

    for i in 0..8 {
      invariant every j in 0..i {
        every k in 0..lanes { rows[j][k] == (old planes)[lanes * (8 * group + j) + k] }
      }

      for k in 0..lanes { rows[i][k] = planes[lanes * (8 * group + i) + k] }
    }

    swap_bits(edit rows)
    prove every i in 0..8 {
      every k in 0..lanes {
        has_swapped_bits(rows[i][k], lanes * (8 * group + i) + k, old planes)
      }
    }

    for i in 0..8 {
      for k in 0..lanes { planes[lanes * (8 * group + i) + k] = rows[i][k] }
      for k in 0..lanes { second_copy[lanes * (8 * group + i) + k] = rows[i][k] }
    }
  }
}

spec fn has_swapped_bits(word: u64, at: Int, from: [u64]) -> Bool {
  require 0 <= at < batch_size <= from.size

  every bit in 0..64 {
    has_bit(word, bit) == has_bit(
      from[64 * (at / 64) + lanes * (bit % 8) + at % lanes],
      8 * (bit / 8) + at / lanes % 8,
    )
  }
}

inline fn swap_bytes(edit rows: [Row; 8]) {
  claim every i in 0..8 {
    every k in 0..lanes {
      every bit in 0..64 {
        has_bit(rows[i][k], bit) == has_bit((old rows)[bit / 8][k], 8 * i + bit % 8)
      }
    }
  } by {
    cases i
  }

  exchange(edit rows, 4, 32, 0x0000_0000_ffff_ffff)
  exchange(edit rows, 2, 16, 0x0000_ffff_0000_ffff)
  exchange(edit rows, 1, 8, 0x00ff_00ff_00ff_00ff)
}

inline fn swap_bits(edit rows: [Row; 8]) {
  claim every i in 0..8 {
    every k in 0..lanes {
      every bit in 0..64 {
        has_bit(rows[i][k], bit) == has_bit((old rows)[bit % 8][k], 8 * (bit / 8) + i)
      }
    }
  } by {
    cases i
  }

  exchange(edit rows, 4, 4, 0x0f0f_0f0f_0f0f_0f0f)
  exchange(edit rows, 2, 2, 0x3333_3333_3333_3333)
  exchange(edit rows, 1, 1, 0x5555_5555_5555_5555)
}

// Swaps each row's high groups of bits with the low ones of the row that's `apart` after it.
inline fn exchange(edit rows: [Row; 8], apart: Int, bits: Int, low: u64) {
  require apart == 1 or apart == 2 or apart == 4, 0 < bits < 64
  claim every i in 0..8 {
    every k in 0..lanes { rows[i][k] == exchanged(old rows, i, k, apart, bits, low) }
  }

  for pair in 0..4 {
    invariant every j in 0..8 {
      every k in 0..lanes {
        rows[j][k]
          == if pair_of(j, apart) < pair {
            exchanged(old rows, j, k, apart, bits, low)
          } else {
            (old rows)[j][k]
          }
      }
    }

    i = pair / apart * 2 * apart + pair % apart
    prove i & apart == 0
        and (i + apart) & apart != 0
        and every j in 0..8 { (pair_of(j, apart) == pair) == (j == i or j == i + apart) } by {
      cases apart, pair
    }

    for k in 0..lanes {
      invariant every j in 0..8 {
        every lane in 0..lanes {
          rows[j][lane]
            == if pair_of(j, apart) < pair + Int(lane < k) {
              exchanged(old rows, j, lane, apart, bits, low)
            } else {
              (old rows)[j][lane]
            }
        }
      }

      (a, b) = (rows[i][k], rows[i + apart][k])
      rows[i][k] = (a & low) | ((b <<% bits) & ~low)
      rows[i + apart][k] = ((a >> bits) & low) | (b & ~low)
    }
  }
}

spec fn pair_of(row: Int, apart: Int) -> Int {
  match apart {
    1 => row / 2
    2 => row / 4 * 2 + row % 2
    else => row % 4
  }
}

spec fn exchanged(rows: [Row; 8], i: Int, k: Int, apart: Int, bits: Int, low: u64) -> u64 {
  require apart == 1 or apart == 2 or apart == 4, 0 < bits < 64, 0 <= i < 8, 0 <= k < lanes

  if i & apart == 0 {
    (rows[i][k] & low) | ((rows[i + apart][k] <<% bits) & ~low)
  } else {
    ((rows[i - apart][k] >> bits) & low) | (rows[i][k] & ~low)
  }
}

// Returns the paths that have a dead end among these cells, and those that have more than one.
inline fn dead_ends(sites: [Site], free: Planes, ways_in: Planes) -> (Row, Row) {
  var once = [u64(0); lanes], twice = [u64(0); lanes]
  for site in sites {
    for k in 0..lanes {
      (any_before, two_before) = count_to_two(ways_in, site.before, k)
      (any_after, two_after) = count_to_two(ways_in, site.after, k)
      dead_end = free[site.at + k] & ~(two_before | two_after) & ~(any_before & any_after)
      twice[k] |= once[k] & dead_end
      once[k] |= dead_end
    }
  }

  (once, twice)
}

inline fn count_to_two(planes: Planes, starts: [PlaneStart; 3], lane: Lane) -> (u64, u64) {
  (a, b, c) = (planes[starts[0] + lane], planes[starts[1] + lane], planes[starts[2] + lane])
  (a | b | c, (a & b) | (c & (a | b)))
}

inline fn any_of(planes: Planes, starts: [PlaneStart; 3], lane: Lane) -> u64 {
  planes[starts[0] + lane] | planes[starts[1] + lane] | planes[starts[2] + lane]
}

// Returns the paths whose free cells aren't all joined. It's only right about those in `wanted`.
// It floods outward from each path's first free cell, by sweeping across the solid and back. Each
// sweep goes as far as it can in its three directions, so one that reaches nothing new is the last.
inline fn in_pieces(sites: [Site], free: Planes, edit reached: Planes, wanted: Row) -> Row {
  var has_started = [u64(0); lanes], row = [u64(0); lanes]
  for site in sites {
    for k in 0..lanes {
      row[k] = free[site.at + k] & (~has_started[k] | any_of(reached, site.before, k))
      has_started[k] |= free[site.at + k]
    }

    for k in 0..lanes { reached[site.at + k] = row[k] }
  }

  loop {
    var back = Sweep {}, forth = Sweep {}
    for site in reverse sites { back.spread(site.at, site.after, free, edit reached) }
    if back.has_settled(wanted) { return back.missed }
    for site in sites { forth.spread(site.at, site.before, free, edit reached) }
    if forth.has_settled(wanted) { return forth.missed }
  }
}

// The paths for which a sweep has reached a new cell, and those for which it has missed a free one.
type Sweep { grown: Row = [0; lanes], missed: Row = [0; lanes] }

inline fn Sweep.spread(
  edit self,
  at: PlaneStart,
  from: [PlaneStart; 3],
  free: Planes,
  edit reached: Planes,
) {
  var row = [u64(0); lanes]
  for k in 0..lanes {
    row[k] = reached[at + k] | (free[at + k] & any_of(reached, from, k))
    @grown[k] |= row[k] ^ reached[at + k]
    @missed[k] |= row[k] ^ free[at + k]
  }

  for k in 0..lanes { reached[at + k] = row[k] }
}

inline fn Sweep.has_settled(self, wanted: Row) -> Bool {
  var unsettled: u64 = 0
  for k in 0..lanes { unsettled |= @grown[k] & @missed[k] & wanted[k] }
  unsettled == 0
}
