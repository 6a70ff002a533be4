// Lays a run on many boards, eight at a time, and packs together those that are worth testing.
import ./board { Cells }
import ./planes { Row, lanes }
import ./runs { Runs, Stance, stance_count }

// Lay these cells on each of the boards from `start` up to `end`. That leaves it in the stance
// `to`.
pub data Job { start: Size, end: Size, laid: Cells, to: Stance }

pub data Laid {
  jobs: Size = 0,   // how many were done
  turns: Size = 0,  // how many times the run fitted
  size: Size = 0,   // how many new boards were kept

  // Where the new boards in each stance end, or 0 if it had no job.
  ends: [Size; stance_count] = [0; stance_count],
}

// Does jobs until `out` has enough new boards. A board on which the next run doesn't fit isn't
// kept, since no more turns follow it whether it's open or not. Whole rows are read and written, so
// both lists need a row to spare.
pub fn lay(
  jobs: [Job],
  boards: [Cells],
  edit out: [Cells],
  next: read Runs?,
  enough: Size,
) -> Laid {
  runs = next else return lay_where(jobs, boards, edit out, enough, _ => Cells(0), (_, _) => true)
  if runs.length == 1 {
    return lay_where(
      jobs,
      boards,
      edit out,
      enough,
      stance => runs.all_onward[stance],
      (cells, free) => cells & free != 0,
    )
  }

  lay_where(
    jobs,
    boards,
    edit out,
    enough,
    stance => runs.onward[stance],
    (ways, free) => {
      (ways[0] & ~free == 0)
        | (ways[1] & ~free == 0)
        | (ways[2] & ~free == 0)
        | (ways[3] & ~free == 0)
    },
  )
}

// Returns the most boards that one call of `lay` could keep, for these jobs or the last few of
// them.
pub fn most_kept(jobs: [Job], enough: Size) -> Size {
  var total = 0, longest = 0
  for job in jobs {
    total += job.end - job.start
    longest = max(longest, job.end - job.start)
  }

  min(total, 2 * enough + longest)
}

// The test is in two steps so that its table is read once for each job, and not for each row.
simd fn lay_where<T: Plain>(
  jobs: [Job],
  boards: [Cells],
  edit out: [Cells],
  enough: Size,
  needs_of: fn(Stance) -> T,
  is_kept: fn(T, Cells) -> Bool,
) -> Laid {
  var done = Laid {}, size = 0, turns = 0, tried = 0
  total = jobs.sum(job => job.end - job.start)
  for job in jobs {
    Job { start, end, laid, to } = job
    needs = needs_of(to)
    for at in start..end by lanes {
      source = boards[at..at + lanes]
      var row = [u64(0); lanes], fits: u8 = 0, passes: u8 = 0
      for k in 0..lanes { row[k] = source[k] ^ laid }
      for k in 0..lanes {
        fits |= if row[k] & laid == 0 { u8(1) << k } else { 0 }
      }

      for k in 0..lanes {
        passes |= if is_kept(needs, row[k]) { u8(1) << k } else { 0 }
      }

      turned = Int(fits) & ((1 << min(end - at, lanes)) - 1)
      kept = turned & Int(passes)
      pack(row, kept, edit out[size..size + lanes])
      size += kept.count_ones()
      turns += turned.count_ones()
    }

    done.ends[to] = size
    done.jobs += 1
    tried += end - start

    // It's better to make a larger part than to leave a small one, which would be slow to search.
    if size >= enough and (3 * tried < 2 * total or size >= 2 * enough) { break }
  }

  (done.size, done.turns) = (size, turns)
  done
}

type LaneSet = Int where 0 <= it < 1 << lanes

// Puts the chosen lanes at the start of `out`, and anything at all after them.
inline fn pack(row: Row, chosen: LaneSet, edit out: [Cells]) {
  require out.size == lanes

  byte_shifts: Row = [0, 8, 16, 24, 32, 40, 48, 56]
  order = packing_orders[chosen]
  var packed = [u64(0); lanes]
  for k in 0..lanes {
    packed[k] = row[Int((order >> Int(byte_shifts[k] & 63)) & 7)]
  }

  for k in 0..lanes { out[k] = packed[k] }
}

const packing_orders = List.filled_by(1 << lanes, chosen => packing_order(chosen))

// Returns the numbers of the chosen lanes, one in each byte, from the lowest.
fn packing_order(chosen: LaneSet) -> u64 {
  var order: u64 = 0
  for lane in reverse 0..lanes {
    if (chosen >> lane) & 1 == 1 { order = (order << 8) | u64(lane) }
  }

  order
}
