// Words as sets of cells, for proofs.

pub spec fn without(cells: u64, cell: Int) -> u64 {
  opaque

  claim every k in 0..64 { has_bit(result, k) == (has_bit(cells, k) and k != cell) }
  claim if has_bit(cells, cell) { result < cells }

  if 0 <= cell < 64 { cells & ~(u64(1) <<% cell) } else { cells }
}

pub spec fn is_subset(part: u64, whole: u64) -> Bool {
  every k in 0..64 {
    if has_bit(part, k) { has_bit(whole, k) }
  }
}

pub spec fn lowest(cells: u64) -> Int {
  opaque

  claim (cells != 0) == has_bit(cells, result)
  claim if cells == 0 {
    every k in 0..64 { not has_bit(cells, k) }
  }

  cells.trailing_zeros()
}

pub proof fn one_fewer(cells: u64, cell: Int) {
  require has_bit(cells, cell)
  claim without(cells, cell).count_ones() == cells.count_ones() - 1

  prove (cells & ~(u64(1) <<% cell)).count_ones() == cells.count_ones() - 1
}

pub proof fn one_fewer_among(cells: u64, cell: Int, among: u64) {
  require has_bit(cells, cell)
  claim (without(cells, cell) & among).count_ones()
    == (cells & among).count_ones() - Int(has_bit(among, cell))

  if has_bit(among, cell) {
    one_fewer(cells & among, cell)
    prove without(cells, cell) & among == without(cells & among, cell)
  } else {
    prove without(cells, cell) & among == cells & among
  }
}

pub proof fn count_of_first(cells: u64, count: Int) {
  require 0 <= count <= 64, every k in 0..64 { has_bit(cells, k) == (k < count) }
  decreases count
  claim cells.count_ones() == count

  if count > 0 {
    count_of_first(without(cells, count - 1), count - 1)
    one_fewer(cells, count - 1)
  }
}

pub proof fn at_most_one(cells: u64) {
  claim if cells & (cells -% 1) == 0 {
    every k in 0..64 {
      if has_bit(cells, k) { k == lowest(cells) }
    }
  }
}

pub proof fn same_cells(a: u64, b: u64) {
  require every k in 0..64 { has_bit(a, k) == has_bit(b, k) }
  claim a == b
}
