// A batch of 512 boards, transposed so that each cell has a *plane*, with a bit for every path.
import ./board { Cell, Cells }

pub const lanes = 8
pub const paths_per_batch = 64 * lanes

// One vector. In a plane, bit i of lane k stands for path `lanes * i + k`.
pub type Row = [u64; lanes]

// The last plane stands for every place outside the solid, and stays empty.
pub type Planes = [u64; paths_per_batch + lanes]
pub type PlaneStart = Int where 0 <= it <= paths_per_batch and it % lanes == 0
pub const outside = paths_per_batch

pub type Lane = Int where 0 <= it < lanes

// Where one path of a batch lies in each row.
pub spec data Slot { lane: Lane, bit: Cell }

pub spec fn slot_at(index: Int) -> Slot {
  require 0 <= index < paths_per_batch

  Slot { lane: index % lanes, bit: index / lanes }
}

pub spec fn Slot.index(self) -> Int { lanes * @bit + @lane }

pub spec fn Slot.is_in(self, row: Row) -> Bool { has_bit(row[@lane], @bit) }

pub spec fn Slot.is_at(self, planes: Planes, start: PlaneStart) -> Bool {
  has_bit(planes[start + @lane], @bit)
}

// The cells whose planes have this path.
pub spec fn Slot.cells_in(self, planes: Planes) -> Cells {
  opaque

  claim every cell in 0..64 { has_bit(result, cell) == @is_at(planes, lanes * cell) }

  var cells: Cells = 0
  for cell in 0..64 {
    invariant every k in 0..64 {
      has_bit(cells, k) == (k < cell and @is_at(planes, lanes * k))
    }

    if @is_at(planes, lanes * cell) { cells |= u64(1) <<% cell }
  }

  cells
}

// Transposes a square of 64 by 64 bits in each lane. It takes two passes, each over eight rows at a
// time, so that they stay in registers.
pub inline fn transpose(boards: [Cells], edit planes: Planes, edit second_copy: Planes) {
  require boards.size == paths_per_batch
  claim every path: Slot {
    every cell in 0..64 {
      path.is_at(planes, lanes * cell) == has_bit(boards[path.index()], cell)
    }
  }

  claim every at in 0..paths_per_batch { second_copy[at] == planes[at] }

  transpose_bytes(boards, edit planes)
  transpose_bits(edit planes, edit second_copy)
}

// Swaps the high three bits of each bit's row number with those of its column number.
inline fn transpose_bytes(boards: [Cells], edit planes: Planes) {
  require boards.size == paths_per_batch
  claim every at in 0..paths_per_batch { has_swapped_bytes(planes[at], at, boards) }

  var rows = [[u64(0); lanes]; 8]
  for group in 0..8 {
    for i in 0..8 {
      invariant every j in 0..i {
        every k in 0..lanes { rows[j][k] == boards[lanes * (group + 8 * j) + k] }
      }

      for k in 0..lanes { rows[i][k] = boards[lanes * (group + 8 * i) + k] }
    }

    swap_bytes(edit rows)

    for i in 0..8 {
      for k in 0..lanes { planes[lanes * (group + 8 * i) + k] = rows[i][k] }
    }
  }
}

spec fn has_swapped_bytes(word: u64, at: Int, from: [u64]) -> Bool {
  require 0 <= at < paths_per_batch <= from.size

  every bit in 0..64 {
    has_bit(word, bit) == has_bit(from[64 * (bit / 8) + at % 64], 8 * (at / 64) + bit % 8)
  }
}

// Does the same for the low three bits.
inline fn transpose_bits(edit planes: Planes, edit second_copy: Planes) {
  claim every at in 0..paths_per_batch {
    has_swapped_bits(planes[at], at, old planes) and second_copy[at] == planes[at]
  }

  var rows = [[u64(0); lanes]; 8]
  for group in 0..8 {
    invariant every at in 64 * group..paths_per_batch { planes[at] == (old planes)[at] }

    for i in 0..8 {
      invariant every j in 0..i {
        every k in 0..lanes { rows[j][k] == (old planes)[lanes * (8 * group + j) + k] }
      }

      for k in 0..lanes { rows[i][k] = planes[lanes * (8 * group + i) + k] }
    }

    swap_bits(edit rows)
    prove every i in 0..8 {
      every k in 0..lanes {
        has_swapped_bits(rows[i][k], lanes * (8 * group + i) + k, old planes)
      }
    }

    for i in 0..8 {
      for k in 0..lanes { planes[lanes * (8 * group + i) + k] = rows[i][k] }
      for k in 0..lanes { second_copy[lanes * (8 * group + i) + k] = rows[i][k] }
    }
  }
}

spec fn has_swapped_bits(word: u64, at: Int, from: [u64]) -> Bool {
  require 0 <= at < paths_per_batch <= from.size

  every bit in 0..64 {
    has_bit(word, bit) == has_bit(
      from[64 * (at / 64) + lanes * (bit % 8) + at % lanes],
      8 * (bit / 8) + at / lanes % 8,
    )
  }
}

inline fn swap_bytes(edit rows: [Row; 8]) {
  claim every i in 0..8 {
    every k in 0..lanes {
      every bit in 0..64 {
        has_bit(rows[i][k], bit) == has_bit((old rows)[bit / 8][k], 8 * i + bit % 8)
      }
    }
  }

  exchange(edit rows, 4, 32, 0x0000_0000_ffff_ffff)
  exchange(edit rows, 2, 16, 0x0000_ffff_0000_ffff)
  exchange(edit rows, 1, 8, 0x00ff_00ff_00ff_00ff)
}

inline fn swap_bits(edit rows: [Row; 8]) {
  claim every i in 0..8 {
    every k in 0..lanes {
      every bit in 0..64 {
        has_bit(rows[i][k], bit) == has_bit((old rows)[bit % 8][k], 8 * (bit / 8) + i)
      }
    }
  }

  exchange(edit rows, 4, 4, 0x0f0f_0f0f_0f0f_0f0f)
  exchange(edit rows, 2, 2, 0x3333_3333_3333_3333)
  exchange(edit rows, 1, 1, 0x5555_5555_5555_5555)
}

// Swaps each row's high groups of bits with the low ones of the row that's `apart` after it.
inline fn exchange(edit rows: [Row; 8], apart: Int, bits: Int, low: u64) {
  require apart == 1 or apart == 2 or apart == 4, 0 < bits < 64
  claim every i in 0..8 {
    every k in 0..lanes { rows[i][k] == exchanged(old rows, i, k, apart, bits, low) }
  }

  for pair in 0..4 {
    i = pair / apart * 2 * apart + pair % apart
    prove i & apart == 0
      and (i + apart) & apart != 0
      and every j in 0..8 { (pair_of(j, apart) == pair) == (j == i or j == i + apart) }

    for k in 0..lanes {
      invariant every j in 0..8 {
        every lane in 0..lanes {
          rows[j][lane]
            == if pair_of(j, apart) < pair + Int(lane < k) {
              exchanged(old rows, j, lane, apart, bits, low)
            } else {
              (old rows)[j][lane]
            }
        }
      }

      (a, b) = (rows[i][k], rows[i + apart][k])
      rows[i][k] = (a & low) | ((b <<% bits) & ~low)
      rows[i + apart][k] = ((a >> bits) & low) | (b & ~low)
    }
  }
}

spec fn pair_of(row: Int, apart: Int) -> Int {
  match apart {
    1 => row / 2
    2 => row / 4 * 2 + row % 2
    else => row % 4
  }
}

spec fn exchanged(rows: [Row; 8], i: Int, k: Int, apart: Int, bits: Int, low: u64) -> u64 {
  require apart == 1 or apart == 2 or apart == 4, 0 < bits < 64, 0 <= i < 8, 0 <= k < lanes

  if i & apart == 0 {
    (rows[i][k] & low) | ((rows[i + apart][k] <<% bits) & ~low)
  } else {
    ((rows[i - apart][k] >> bits) & low) | (rows[i][k] & ~low)
  }
}
