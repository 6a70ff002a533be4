// Finds dead ends and cut-off spaces in a batch of paths, by going over the solid a cell at a time.
import ./planes { Lane, PlaneStart, Planes, Row, Slot, lanes }

// Where the planes of a cell and its neighbors start.
pub data Site { at: PlaneStart, before: [PlaneStart; 3], after: [PlaneStart; 3] }

pub spec fn Site.touches(self, start: Int) -> Bool {
  is_among(start, @before) or is_among(start, @after)
}

pub spec fn is_among(start: Int, starts: [PlaneStart; 3]) -> Bool {
  start == starts[0] or start == starts[1] or start == starts[2]
}

// Each comes once, later than its neighbors in `before` and earlier than those in `after`.
pub spec fn are_in_order(sites: [Site]) -> Bool {
  every j in 0..sites.size {
    not sites[j].touches(sites[j].at) and every i in 0..j {
      sites[i].at != sites[j].at
        and not is_among(sites[j].at, sites[i].before)
        and not is_among(sites[i].at, sites[j].after)
    }
  }
}

pub spec fn Site.is_dead_end(self, path: Slot, free: Planes, ways_in: Planes) -> Bool {
  opaque
  path.is_at(free, @at) and count_at(path, ways_in, @before) + count_at(path, ways_in, @after) < 2
}

spec fn count_at(path: Slot, rows: Planes, starts: [PlaneStart; 3]) -> Int {
  Int(path.is_at(rows, starts[0]))
    + Int(path.is_at(rows, starts[1]))
    + Int(path.is_at(rows, starts[2]))
}

spec fn is_at_any(path: Slot, rows: Planes, starts: [PlaneStart; 3]) -> Bool {
  path.is_at(rows, starts[0]) or path.is_at(rows, starts[1]) or path.is_at(rows, starts[2])
}

// Returns the paths that have a dead end among these cells, and those that have more than one.
pub inline fn dead_ends(sites: [Site], free: Planes, ways_in: Planes) -> (Row, Row) {
  claim every path: Slot {
    if path.is_in(result.0) {
      any i in 0..sites.size { sites[i].is_dead_end(path, free, ways_in) }
    }
  }

  claim every path: Slot {
    if path.is_in(result.1) { has_two_dead_ends(sites, sites.size, path, free, ways_in) }
  }

  var once = [u64(0); lanes], twice = [u64(0); lanes]
  for done, site in sites {
    invariant every path: Slot {
      if path.is_in(once) {
        any i in 0..done { sites[i].is_dead_end(path, free, ways_in) }
      }
    }

    invariant every path: Slot {
      if path.is_in(twice) { has_two_dead_ends(sites, done, path, free, ways_in) }
    }

    dead = site.dead_paths(free, ways_in)
    tally(dead, edit once, edit twice)
  }

  (once, twice)
}

pub spec fn has_two_dead_ends(
  sites: [Site],
  count: Int,
  path: Slot,
  free: Planes,
  ways_in: Planes,
) -> Bool {
  any j in 0..sites.size {
    j < count
      and sites[j].is_dead_end(path, free, ways_in)
      and any i in 0..j { sites[i].is_dead_end(path, free, ways_in) }
  }
}

inline fn tally(paths: Row, edit once: Row, edit twice: Row) {
  claim every k in 0..lanes { once[k] == (old once)[k] | paths[k] }
  claim every k in 0..lanes { twice[k] == (old twice)[k] | ((old once)[k] & paths[k]) }

  for k in 0..lanes { twice[k] |= once[k] & paths[k] }
  for k in 0..lanes { once[k] |= paths[k] }
}

inline fn Site.dead_paths(self, free: Planes, ways_in: Planes) -> Row {
  claim every path: Slot { path.is_in(result) == @is_dead_end(path, free, ways_in) }

  var dead = [u64(0); lanes]
  for k in 0..lanes {
    invariant every path: Slot {
      if path.lane < k { path.is_in(dead) == @is_dead_end(path, free, ways_in) }
    }

    (any_before, two_before) = count_to_two(ways_in, @before, k)
    (any_after, two_after) = count_to_two(ways_in, @after, k)
    dead[k] = free[@at + k] & ~(two_before | two_after) & ~(any_before & any_after)
  }

  dead
}

inline fn count_to_two(rows: Planes, starts: [PlaneStart; 3], lane: Lane) -> (u64, u64) {
  (a, b, c) = (rows[starts[0] + lane], rows[starts[1] + lane], rows[starts[2] + lane])
  (a | b | c, (a & b) | (c & (a | b)))
}

inline fn any_of(rows: Planes, starts: [PlaneStart; 3], lane: Lane) -> u64 {
  rows[starts[0] + lane] | rows[starts[1] + lane] | rows[starts[2] + lane]
}

// The flood can't spread into this cell from those neighbors.
spec fn is_still(
  path: Slot,
  at: PlaneStart,
  from: [PlaneStart; 3],
  free: Planes,
  reached: Planes,
) -> Bool {
  path.is_at(reached, at) or not (path.is_at(free, at) and is_at_any(path, reached, from))
}

spec fn is_still_forth(sites: [Site], path: Slot, free: Planes, reached: Planes) -> Bool {
  every site in sites { is_still(path, site.at, site.before, free, reached) }
}

spec fn is_still_back(sites: [Site], path: Slot, free: Planes, reached: Planes) -> Bool {
  every site in sites { is_still(path, site.at, site.after, free, reached) }
}

// The flood is only in free cells, and it's in at least one if there are any.
spec fn has_begun(sites: [Site], path: Slot, free: Planes, reached: Planes) -> Bool {
  (every site in sites {
    path.is_at(free, site.at) or not path.is_at(reached, site.at)
  })
    and ((any site in sites { path.is_at(reached, site.at) })
      or every site in sites { not path.is_at(free, site.at) })
}

spec fn has_missed(sites: [Site], path: Slot, free: Planes, reached: Planes) -> Bool {
  any site in sites { path.is_at(free, site.at) != path.is_at(reached, site.at) }
}

// The flood has reached some of the path's free cells, and can't get to the others.
pub spec fn is_dammed(sites: [Site], path: Slot, free: Planes, reached: Planes) -> Bool {
  has_begun(sites, path, free, reached)
    and has_missed(sites, path, free, reached)
    and is_still_forth(sites, path, free, reached)
    and is_still_back(sites, path, free, reached)
}

// Returns the paths whose free cells aren't all joined. It's only right about those in `wanted`.
// It floods outward from each path's first free cell, by sweeping across the solid and back. Each
// sweep goes as far as it can in its three directions, so one that reaches nothing new is the last.
pub inline fn in_pieces(sites: [Site], free: Planes, edit reached: Planes, wanted: Row) -> Row {
  proved require are_in_order(sites)
  claim every path: Slot {
    if path.is_in(wanted) and path.is_in(result) { is_dammed(sites, path, free, reached) }
  }

  begin_flood(sites, free, edit reached)
  loop {
    invariant every path: Slot {
      has_begun(sites, path, free, reached) and is_still_forth(sites, path, free, reached)
    }

    back = sweep_back(sites, free, edit reached)
    if back.has_settled(wanted) { return back.missed }
    forth = sweep_forth(sites, free, edit reached)
    if forth.has_settled(wanted) { return forth.missed }
  }
}

inline fn begin_flood(sites: [Site], free: Planes, edit reached: Planes) {
  proved require are_in_order(sites)
  claim every path: Slot {
    has_begun(sites, path, free, reached) and is_still_forth(sites, path, free, reached)
  }

  var has_started = [u64(0); lanes]
  for done, site in sites {
    invariant every path: Slot {
      if path.is_in(has_started) {
        any i in 0..done { path.is_at(reached, sites[i].at) }
      }
    }

    site.begin(free, edit reached, edit has_started)
  }
}

inline fn Site.begin(self, free: Planes, edit reached: Planes, edit has_started: Row) {
  claim is_same_elsewhere(reached, old reached, @at)
  claim every path: Slot {
    path.is_at(reached, @at)
      == (path.is_at(free, @at)
        and (not path.is_in(old has_started) or is_at_any(path, old reached, @before)))
  }

  claim every path: Slot {
    path.is_in(has_started) == (path.is_in(old has_started) or path.is_at(free, @at))
  }

  var row = [u64(0); lanes]
  for k in 0..lanes {
    row[k] = free[@at + k] & (~has_started[k] | any_of(reached, @before, k))
  }

  for k in 0..lanes { has_started[k] |= free[@at + k] }
  store(row, @at, edit reached)
}

inline fn store(row: Row, at: PlaneStart, edit reached: Planes) {
  claim is_same_elsewhere(reached, old reached, at)
  claim every path: Slot { path.is_at(reached, at) == path.is_in(row) }

  for k in 0..lanes { reached[at + k] = row[k] }
}

spec fn is_same_elsewhere(now: Planes, was: Planes, at: PlaneStart) -> Bool {
  every path: Slot {
    every start: PlaneStart {
      start == at or path.is_at(now, start) == path.is_at(was, start)
    }
  }
}

// The paths for which a sweep has reached a new cell, and those for which it has missed a free one.
type Sweep { grown: Row = [0; lanes], missed: Row = [0; lanes] }

// The flood has only spread into free cells, and only for the paths in `grown`.
spec fn Sweep.explains(self, free: Planes, was: Planes, now: Planes) -> Bool {
  every path: Slot {
    every start: PlaneStart {
      path.is_at(now, start) == path.is_at(was, start)
        or (path.is_at(now, start) and path.is_at(free, start) and path.is_in(@grown))
    }
  }
}

inline fn sweep_forth(sites: [Site], free: Planes, edit reached: Planes) -> Sweep {
  proved require are_in_order(sites)
  claim result.explains(free, old reached, reached)
  claim every path: Slot { is_still_forth(sites, path, free, reached) }
  claim every path: Slot {
    if path.is_in(result.missed) { has_missed(sites, path, free, reached) }
  }

  var sweep = Sweep {}
  for done, site in sites {
    invariant every path: Slot {
      every i in 0..done { is_still(path, sites[i].at, sites[i].before, free, reached) }
    }

    sweep.spread(site.at, site.before, free, edit reached)
  }

  sweep
}

inline fn sweep_back(sites: [Site], free: Planes, edit reached: Planes) -> Sweep {
  proved require are_in_order(sites)
  claim result.explains(free, old reached, reached)
  claim every path: Slot { is_still_back(sites, path, free, reached) }
  claim every path: Slot {
    if path.is_in(result.missed) { has_missed(sites, path, free, reached) }
  }

  var sweep = Sweep {}
  for left, site in reverse sites {
    invariant every path: Slot {
      every i in left..sites.size { is_still(path, sites[i].at, sites[i].after, free, reached) }
    }

    sweep.spread(site.at, site.after, free, edit reached)
  }

  sweep
}

inline fn Sweep.spread(
  edit self,
  at: PlaneStart,
  from: [PlaneStart; 3],
  free: Planes,
  edit reached: Planes,
) {
  claim is_same_elsewhere(reached, old reached, at)
  claim every path: Slot {
    path.is_at(reached, at)
      == (path.is_at(old reached, at) or not is_still(path, at, from, free, old reached))
  }

  claim every path: Slot {
    path.is_in(@grown)
      == (path.is_in(old @grown) or path.is_at(reached, at) != path.is_at(old reached, at))
  }

  claim every path: Slot {
    path.is_in(@missed)
      == (path.is_in(old @missed) or path.is_at(reached, at) != path.is_at(free, at))
  }

  var row = [u64(0); lanes]
  for k in 0..lanes {
    row[k] = reached[at + k] | (free[at + k] & any_of(reached, from, k))
  }

  for k in 0..lanes { @grown[k] |= row[k] ^ reached[at + k] }
  for k in 0..lanes { @missed[k] |= row[k] ^ free[at + k] }
  store(row, at, edit reached)
}

inline fn Sweep.has_settled(self, wanted: Row) -> Bool {
  claim every path: Slot {
    not (result and path.is_in(@grown) and path.is_in(@missed) and path.is_in(wanted))
  }

  var unsettled: u64 = 0
  for k in 0..lanes { unsettled |= @grown[k] & @missed[k] & wanted[k] }
  unsettled == 0
}
