// Gives Board.is_open's verdict on 512 partial paths at once.
//
// Each path's board is one word. The words are transposed, so that each cell has a *plane*, with a
// bit for every path. Finding a cell's neighbors then takes no shifts, whatever the solid's shape,
// and one vector instruction does a step of the test for all of the paths.
import ./board { Board, Cell, Cells, has, is_further }
import ./paths { are_beside, is_chequered }
import ./planes { PlaneStart, Planes, Row, batch_size, lanes, outside, transpose }
import ./sites { Site, are_in_order, dead_ends, in_pieces, is_among }
import ./solid { Solid }

type Position = Int where 0 <= it <= batch_size

// The paths from the span before this one up to `end` have all reached `head`.
pub data Span { head: Cell, end: Size }

pub type Sieve {
  sites: List<Site>,
  dark_sites: List<Site>,
  light_sites: List<Site>,
  dark: Cells,
  pub readonly solid: ProofOnly<Solid>,
}
  claim are_in_order(@sites) and are_all_sites_of(@solid, @sites)
  claim is_chequered(@solid, @dark)
  claim are_sites_among(@solid, @dark_sites, @dark)
    and are_sites_among(@solid, @light_sites, ~@dark)

spec fn is_site_of(solid: Solid, site: Site) -> Bool {
  site.at / lanes < solid.places.size and every other in 0..64 {
    if are_beside(solid, site.at / lanes, other) { site.touches(lanes * other) }
  }
}

spec fn are_all_sites_of(solid: Solid, list: [Site]) -> Bool {
  (every site in list { is_site_of(solid, site) })
    and every cell in 0..solid.places.size { has_site(list, cell) }
}

spec fn has_site(list: [Site], cell: Int) -> Bool {
  any site in list { site.at == lanes * cell }
}

// Each is the site of a different one of these cells.
spec fn are_sites_among(solid: Solid, list: [Site], cells: Cells) -> Bool {
  every j in 0..list.size {
    is_site_of(solid, list[j])
      and has_bit(cells, list[j].at / lanes)
      and every i in 0..j { list[i].at != list[j].at }
  }
}

pub fn Sieve.new(board: Board) -> Sieve {
  claim result.solid == board.solid

  Sieve {
    sites: sites_in_order(board),
    dark_sites: sites_among(board, board.dark),
    light_sites: sites_among(board, ~board.dark),
    dark: board.dark,
    solid: proof_only(board.solid),
  }
}

fn sites_in_order(board: Board) -> List<Site> {
  claim are_in_order(result) and are_all_sites_of(board.solid, result)

  cells = cells_from_origin(board.solid)
  list = cells.map(cell => site_of(board, cell))
  prove every i in 0..cells.size {
    list[i].at == lanes * cells[i]
      and is_site_of(board.solid, list[i])
      and faces_outward(board.solid, list[i])
  }

  list
}

fn cells_from_origin(solid: Solid) -> List<Cell> {
  claim every cell in result { cell < solid.places.size }
  claim every cell in 0..solid.places.size {
    any each in result { each == cell }
  }

  claim every j in 0..result.size {
    every i in 0..j {
      result[i] != result[j] and not is_further(solid.places[result[j]], solid.places[result[i]])
    }
  }

  places = solid.places
  cells = List.filled_by(places.size, cell => Cell(cell))
  prove every cell in 0..places.size { cells[cell] == cell }
  cells.sorted_by(cell => places[cell].layer + places[cell].row + places[cell].column)
}

fn sites_among(board: Board, cells: Cells) -> List<Site> {
  claim are_sites_among(board.solid, result, cells)

  var list = List<Site>()
  for cell in 0..board.solid.size() {
    invariant are_sites_among(board.solid, list, cells)
      and every site in list { site.at < lanes * cell }

    if has(cells, cell) { list.push(site_of(board, cell)) }
  }

  list
}

// Its neighbors in `before` are nearer to the origin, and those in `after` are further.
spec fn faces_outward(solid: Solid, site: Site) -> Bool {
  solid.places.get(site.at / lanes) is some(here) and every other, there in solid.places {
    (is_further(there, here) or not is_among(lanes * other, site.before))
      and (is_further(here, there) or not is_among(lanes * other, site.after))
  }
}

fn site_of(board: Board, cell: Cell) -> Site {
  claim result.at == lanes * cell
    and is_site_of(board.solid, result)
    and faces_outward(board.solid, result)

  near = board.neighbors_of(cell)
  Site {
    at: lanes * cell,
    before: [start_of(near[1]), start_of(near[3]), start_of(near[5])],
    after: [start_of(near[0]), start_of(near[2]), start_of(near[4])],
  }
}

fn start_of(neighbor: Cell?) -> PlaneStart {
  if neighbor is some(cell) { lanes * cell } else { outside }
}

// Empties the board of each path that can't be finished. A board has its path's free cells, of
// which there are `free_count`. After the last span, the boards are padded to a whole batch.
pub simd fn Sieve.sift(self, edit boards: [Cells], spans: [Span], free_count: Int) {
  require boards.size % batch_size == 0

  var free: Planes = [0; batch_size + lanes], scratch: Planes = [0; batch_size + lanes]
  var next_span = 0
  for first in 0..boards.size by batch_size {
    edit batch = boards[first..first + batch_size]
    transpose(batch, edit free, edit scratch)

    // A cell can be entered from the head too, so that's added to the second copy.
    var earlier = [u64(0); lanes], ends_dark = [u64(0); lanes]
    while spans.get(next_span) is some(span) {
      so_far = paths_before(min(span.end - first, batch_size))
      is_dark = if has(@dark, span.head) == (free_count % 2 == 0) { u64.max_value() } else { 0 }
      for k in 0..lanes { scratch[lanes * span.head + k] |= so_far[k] & ~earlier[k] }
      for k in 0..lanes { ends_dark[k] |= so_far[k] & ~earlier[k] & is_dark }
      earlier = so_far
      if span.end >= first + batch_size { break }
      next_span += 1
    }

    (dark_once, dark_twice) = dead_ends(@dark_sites, free, scratch)
    (light_once, light_twice) = dead_ends(@light_sites, free, scratch)
    var open = [u64(0); lanes]
    for k in 0..lanes {
      lost = (ends_dark[k] & (dark_twice[k] | light_once[k]))
        | (~ends_dark[k] & (light_twice[k] | dark_once[k]))
      open[k] = earlier[k] & ~lost
    }

    split = in_pieces(@sites, free, edit scratch, open)
    for k in 0..lanes { open[k] &= ~split[k] }
    keep_only(open, edit batch)
  }
}

inline fn keep_only(paths: Row, edit batch: [Cells]) {
  require batch.size == batch_size

  var left = paths
  for i in 0..64 {
    for k in 0..lanes {
      batch[lanes * i + k] = if left[k] & 1 == 1 { batch[lanes * i + k] } else { 0 }
    }

    for k in 0..lanes { left[k] >>= 1 }
  }
}

inline fn paths_before(end: Position) -> Row {
  lane_numbers: Row = [0, 1, 2, 3, 4, 5, 6, 7]
  var paths = [u64(0); lanes]
  whole_rows = if end == batch_size { u64.max_value() } else { (u64(1) << (end / lanes)) - 1 }
  with_last_row = (whole_rows <<% 1) | 1
  for k in 0..lanes {
    paths[k] = if lane_numbers[k] < u64(end % lanes) { with_last_row } else { whole_rows }
  }

  paths
}
