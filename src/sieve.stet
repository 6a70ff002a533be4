// Gives Board.is_open's verdict on 512 partial paths at once.
//
// Each path's board is one word. The words are transposed, so that each cell has a *plane*, with a
// bit for every path. Finding a cell's neighbors then takes no shifts, whatever the solid's shape,
// and one vector instruction does a step of the test for all of the paths.
import ./board { Board, Cell, Cells, has, is_further }
import ./cell_sets { is_subset }
import ./paths { are_beside, can_finish, is_chequered }
import ./planes {
  PlaneStart, Planes, Row, Slot, paths_per_batch, lanes, outside, slot_at, transpose,
}
import ./sites { Site, are_in_order, dead_ends, in_pieces, is_among }
import ./solid { Solid }

type BatchOffset = Int where 0 <= it <= paths_per_batch

// The paths from the span before this one up to `end` have all reached `head`.
pub data Span { head: Cell, end: Size }

pub type Sieve {
  sites: List<Site>,
  dark_sites: List<Site>,
  light_sites: List<Site>,
  dark: Cells,
  pub readonly solid: ProofOnly<Solid>,
}
  claim are_in_order(@sites) and are_all_sites_of(@solid, @sites)
  claim is_chequered(@solid, @dark)
  claim are_sites_among(@solid, @dark_sites, @dark)
    and are_sites_among(@solid, @light_sites, ~@dark)

spec fn is_site_of(solid: Solid, site: Site) -> Bool {
  site.at / lanes < solid.places.size and every other in 0..64 {
    if are_beside(solid, site.at / lanes, other) { site.touches(lanes * other) }
  }
}

spec fn are_all_sites_of(solid: Solid, list: [Site]) -> Bool {
  (every site in list { is_site_of(solid, site) })
    and every cell in 0..solid.places.size { has_site(list, cell) }
}

spec fn has_site(list: [Site], cell: Int) -> Bool {
  any site in list { site.at == lanes * cell }
}

// Each is the site of a different one of these cells.
spec fn are_sites_among(solid: Solid, list: [Site], cells: Cells) -> Bool {
  every j in 0..list.size {
    is_site_of(solid, list[j])
      and has_bit(cells, list[j].at / lanes)
      and every i in 0..j { list[i].at != list[j].at }
  }
}

pub fn Sieve.new(board: Board) -> Sieve {
  claim result.solid == board.solid

  Sieve {
    sites: sites_in_order(board),
    dark_sites: sites_among(board, board.dark),
    light_sites: sites_among(board, ~board.dark),
    dark: board.dark,
    solid: proof_only(board.solid),
  }
}

fn sites_in_order(board: Board) -> List<Site> {
  claim are_in_order(result) and are_all_sites_of(board.solid, result)

  cells_from_origin(board.solid).map(cell => site_of(board, cell))
}

fn cells_from_origin(solid: Solid) -> List<Cell> {
  claim every cell in result { cell < solid.places.size }
  claim every cell in 0..solid.places.size {
    any each in result { each == cell }
  }

  claim every j in 0..result.size {
    every i in 0..j {
      result[i] != result[j] and not is_further(solid.places[result[j]], solid.places[result[i]])
    }
  }

  places = solid.places
  cells = List.filled_by(places.size, cell => Cell(cell))
  cells.sorted_by(cell => places[cell].layer + places[cell].row + places[cell].column)
}

fn sites_among(board: Board, cells: Cells) -> List<Site> {
  claim are_sites_among(board.solid, result, cells)

  var list = List<Site>()
  for cell in 0..board.solid.size() {
    invariant are_sites_among(board.solid, list, cells)
      and every site in list { site.at < lanes * cell }

    if has(cells, cell) { list.push(site_of(board, cell)) }
  }

  list
}

// Its neighbors in `before` are nearer to the origin, and those in `after` are further.
spec fn faces_outward(solid: Solid, site: Site) -> Bool {
  solid.places.get(site.at / lanes) is some(here) and every other, there in solid.places {
    (is_further(there, here) or not is_among(lanes * other, site.before))
      and (is_further(here, there) or not is_among(lanes * other, site.after))
  }
}

fn site_of(board: Board, cell: Cell) -> Site {
  claim result.at == lanes * cell
    and is_site_of(board.solid, result)
    and faces_outward(board.solid, result)

  near = board.neighbors_of(cell)
  Site {
    at: lanes * cell,
    before: [start_of(near[1]), start_of(near[3]), start_of(near[5])],
    after: [start_of(near[0]), start_of(near[2]), start_of(near[4])],
  }
}

fn start_of(neighbor: Cell?) -> PlaneStart {
  if neighbor is some(cell) { lanes * cell } else { outside }
}

pub spec fn are_rising(spans: [Span]) -> Bool {
  every j in 0..spans.size {
    every i in 0..j { spans[i].end <= spans[j].end }
  }
}

// The path at this position is one of those in the span with this index.
pub spec fn is_in_span(spans: [Span], index: Int, at: Int) -> Bool {
  0 <= index < spans.size and at < spans[index].end and (index == 0 or spans[index - 1].end <= at)
}

// The path at this position, whose board is `free`, can be finished from its span's head.
pub spec fn has_future(solid: Solid, spans: [Span], at: Int, free: Cells, free_count: Int) -> Bool {
  opaque
  free.count_ones() == free_count and any index in 0..spans.size {
    is_in_span(spans, index, at) and paths.is_viable(solid, spans[index].head, free)
  }
}

// Empties the board of each path that can't be finished. A board has its path's free cells, of
// which there are `free_count`. After the last span, the boards are padded to a whole batch.
pub simd fn Sieve.sift(self, edit boards: [Cells], spans: [Span], free_count: Int) {
  require boards.size % paths_per_batch == 0
  proved require are_rising(spans)

  // A path that can be finished is never lost.
  claim every at, free in old boards {
    if has_future(@solid, spans, at, free, free_count) { boards[at] == free }
  }

  var free: Planes = [0; paths_per_batch + lanes], scratch: Planes = [0; paths_per_batch + lanes]
  var next_span: Size = 0
  for first in 0..boards.size by paths_per_batch {
    // Later batches are as they were, and earlier ones have only lost paths with no future.
    invariant every at, board in old boards {
      if at >= first or has_future(@solid, spans, at, board, free_count) { boards[at] == board }
    }

    edit batch = boards[first..first + paths_per_batch]
    transpose(batch, edit free, edit scratch)

    // A cell can be entered from the head too, so that's added to the second copy.
    heads = @add_heads(spans, edit next_span, first, free_count, edit scratch)
    spec ways_in = scratch
    open = @in_one_piece(free, edit scratch, @past_dead_ends(free, scratch, heads))

    prove every path: Slot {
      every index in 0..spans.size {
        if is_in_span(spans, index, first + path.index())
            and batch[path.index()].count_ones() == free_count
            and paths.is_viable(@solid, spans[index].head, batch[path.index()]) {
          path.is_in(open)
        }
      }
    } by {
      cell_sets.same_cells(path.cells_in(free), batch[path.index()])
    }

    prove every at in 0..paths_per_batch {
      if has_future(@solid, spans, first + at, batch[at], free_count) { slot_at(at).is_in(open) }
    }

    keep_only(open, edit batch)
  }
}

// The first `count` spans have no path from position `first` on.
spec fn are_over(spans: [Span], count: Int, first: Int) -> Bool {
  every index, span in spans { index >= count or span.end <= first }
}

// The paths of a batch that are in some span, and those that have to end on a dark cell.
data Heads { present: Row = [0; lanes], ends_dark: Row = [0; lanes] }

spec fn Heads.has(self, path: Slot, head: Cell, ends_dark: Bool, ways_in: Planes) -> Bool {
  path.is_in(@present) and path.is_in(@ends_dark) == ends_dark and path.is_at(ways_in, lanes * head)
}

spec fn Sieve.ends_dark(self, head: Cell, free_count: Int) -> Bool {
  has_bit(@dark, head) == (free_count % 2 == 0)
}

// Adds each path of the batch that starts at `first` to its head's plane.
inline fn Sieve.add_heads(
  self,
  spans: [Span],
  edit next_span: Size,
  first: Size,
  free_count: Int,
  edit ways_in: Planes,
) -> Heads {
  proved require are_rising(spans) and are_over(spans, next_span, first)
  claim are_over(spans, next_span, first + paths_per_batch) and has_only_grown(ways_in, old ways_in)
  claim every path: Slot {
    every index, span in spans {
      if is_in_span(spans, index, first + path.index()) {
        result.has(path, span.head, @ends_dark(span.head, free_count), ways_in)
      }
    }
  }

  var heads = Heads {}
  while spans.get(next_span) is some(span) {
    invariant every path: Slot {
      if path.is_in(heads.present) or path.is_in(heads.ends_dark) {
        spans.get(next_span - 1) is some(last) and first + path.index() < last.end
      }
    }

    invariant every path: Slot {
      every index, done in spans {
        if index < next_span and is_in_span(spans, index, first + path.index()) {
          heads.has(path, done.head, @ends_dark(done.head, free_count), ways_in)
        }
      }
    }

    so_far = paths_before(min(span.end - first, paths_per_batch))
    heads.add(so_far, span.head, has(@dark, span.head) == (free_count % 2 == 0), edit ways_in)
    if span.end >= first + paths_per_batch { break }
    next_span += 1
  }

  heads
}

spec fn has_only_grown(now: Planes, was: Planes) -> Bool {
  every path: Slot {
    every start: PlaneStart {
      if path.is_at(was, start) { path.is_at(now, start) }
    }
  }
}

// Gives this head to the paths in `so_far` that have none yet.
inline fn Heads.add(edit self, so_far: Row, head: Cell, ends_dark: Bool, edit ways_in: Planes) {
  claim @present == so_far and has_only_grown(ways_in, old ways_in)
  claim every path: Slot {
    is_new = path.is_in(so_far) and not path.is_in(old @present)
    path.is_in(@ends_dark) == (path.is_in(old @ends_dark) or (is_new and ends_dark))
      and (path.is_at(ways_in, lanes * head) or not is_new)
  }

  is_dark = if ends_dark { u64.max_value() } else { 0 }
  for k in 0..lanes { ways_in[lanes * head + k] |= so_far[k] & ~@present[k] }
  for k in 0..lanes { @ends_dark[k] |= so_far[k] & ~@present[k] & is_dark }
  @present = so_far
}

// Returns the paths that have no dead end, or just one that the last cube could fill.
inline fn Sieve.past_dead_ends(self, free: Planes, ways_in: Planes, heads: Heads) -> Row {
  claim every path: Slot {
    every head: Cell {
      cells = path.cells_in(free)
      if paths.is_viable(@solid, head, cells)
          and is_subset(cells, path.cells_in(ways_in))
          and heads.has(path, head, @ends_dark(head, cells.count_ones()), ways_in) {
        path.is_in(result)
      }
    }
  }

  (dark_once, dark_twice) = dead_ends(@dark_sites, free, ways_in)
  (light_once, light_twice) = dead_ends(@light_sites, free, ways_in)
  var open = [u64(0); lanes]
  for k in 0..lanes {
    lost = (heads.ends_dark[k] & (dark_twice[k] | light_once[k]))
      | (~heads.ends_dark[k] & (light_twice[k] | dark_once[k]))
    open[k] = heads.present[k] & ~lost
  }

  prove every path: Slot {
    path.is_in(open)
      == (path.is_in(heads.present)
        and not if path.is_in(heads.ends_dark) {
          path.is_in(dark_twice) or path.is_in(light_once)
        } else {
          path.is_in(light_twice) or path.is_in(dark_once)
        })
  }

  prove every path: Slot {
    every head: Cell {
      cells = path.cells_in(free)
      if paths.is_viable(@solid, head, cells)
          and is_subset(cells, path.cells_in(ways_in))
          and heads.has(path, head, @ends_dark(head, cells.count_ones()), ways_in) {
        path.is_in(open)
      }
    }
  } by {
    ends = if path.is_in(heads.ends_dark) { @dark } else { ~@dark }
    paths.ends_on_one_color(@solid, head, path.cells_in(free), paths.anywhere, @dark, ends)
    few_dead_ends(@solid, @dark_sites, @dark, path, head, free, ways_in, ends)
    few_dead_ends(@solid, @light_sites, ~@dark, path, head, free, ways_in, ends)
  }

  open
}

// A path that can be finished has at most one dead end among these sites, and it's in `ends`.
proof fn few_dead_ends(
  solid: Solid,
  list: [Site],
  color: Cells,
  path: Slot,
  head: Cell,
  free: Planes,
  ways_in: Planes,
  ends: Cells,
) {
  spec cells = path.cells_in(free)
  spec entries = path.cells_in(ways_in)

  require are_sites_among(solid, list, color), can_finish(solid, head, cells, ends)
  require not has_bit(cells, head), has_bit(entries, head), is_subset(cells, entries)

  claim not sites.has_two_dead_ends(list, list.size, path, free, ways_in)
  claim every site in list {
    if site.is_dead_end(path, free, ways_in) { color & ends != 0 }
  }

  prove every site in list {
    if site.is_dead_end(path, free, ways_in) {
      has_bit(cells, site.at / lanes) and not paths.touches_two(solid, site.at / lanes, entries)
    }
  }

  prove every a in list {
    every b in list {
      if a.is_dead_end(path, free, ways_in) and b.is_dead_end(path, free, ways_in) {
        a.at == b.at and has_bit(ends, a.at / lanes)
      }
    }
  } by {
    paths.dead_end_is_last(solid, head, cells, ends, entries, a.at / lanes, b.at / lanes)
  }
}

// Returns those of the wanted paths whose free cells are all joined.
inline fn Sieve.in_one_piece(self, free: Planes, edit scratch: Planes, wanted: Row) -> Row {
  claim every path: Slot {
    every head: Cell {
      if path.is_in(wanted) and paths.is_viable(@solid, head, path.cells_in(free)) {
        path.is_in(result)
      }
    }
  } by {
    paths.nothing_is_cut_off(@solid, head, path.cells_in(free), paths.anywhere)
    dam_is_a_wall(@solid, @sites, path, free, scratch)
  }

  split = in_pieces(@sites, free, edit scratch, wanted)
  var open = [u64(0); lanes]
  for k in 0..lanes { open[k] = wanted[k] & ~split[k] }
  open
}

proof fn dam_is_a_wall(solid: Solid, list: [Site], path: Slot, free: Planes, reached: Planes) {
  spec cells = path.cells_in(free)

  require are_all_sites_of(solid, list)

  claim if sites.is_dammed(list, path, free, reached) { not paths.is_one_space(solid, cells) }

  flood = path.cells_in(reached)
  if sites.is_dammed(list, path, free, reached) {
    prove every a in 0..64 {
      every b in 0..64 {
        if are_beside(solid, a, b) and has_bit(cells, b) and has_bit(flood, a) { has_bit(flood, b) }
      }
    } by {
      paths.beside_both_ways(solid, a, b)
      prove has_site(list, b)
    }

    prove every site in list {
      has_bit(cells, site.at / lanes) == path.is_at(free, site.at)
        and has_bit(flood, site.at / lanes) == path.is_at(reached, site.at)
    }

    paths.wall_splits(solid, flood, cells)
  }
}

inline fn keep_only(wanted: Row, edit batch: [Cells]) {
  require batch.size == paths_per_batch
  claim every at in 0..paths_per_batch {
    batch[at] == if slot_at(at).is_in(wanted) { (old batch)[at] } else { 0 }
  }

  var left = wanted
  for i in 0..64 {
    invariant every k in 0..lanes {
      every bit in 0..64 { has_bit(left[k], bit) == has_bit(wanted[k], bit + i) }
    }

    invariant every at in 0..paths_per_batch {
      batch[at] == if at >= lanes * i or slot_at(at).is_in(wanted) { (old batch)[at] } else { 0 }
    }

    for k in 0..lanes {
      batch[lanes * i + k] = if left[k] & 1 == 1 { batch[lanes * i + k] } else { 0 }
    }

    for k in 0..lanes { left[k] >>= 1 }
  }
}

inline fn paths_before(end: BatchOffset) -> Row {
  claim every path: Slot { path.is_in(result) == (path.index() < end) }

  lane_numbers: Row = [0, 1, 2, 3, 4, 5, 6, 7]
  var row = [u64(0); lanes]
  whole_rows = if end == paths_per_batch { u64.max_value() } else { (u64(1) << (end / lanes)) - 1 }
  with_last_row = (whole_rows <<% 1) | 1
  for k in 0..lanes {
    row[k] = if lane_numbers[k] < u64(end % lanes) { with_last_row } else { whole_rows }
  }

  row
}
