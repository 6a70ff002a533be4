// A chain of cubes on a cord, as it is before it's folded.
import ./solid { max_cubes }

// The cord leaves a straight cube by the face opposite the one it came in by, and an elbow by a
// face next to it.
pub type Joint = straight | elbow

// There's a joint for each cube but the two at the ends, so joints[0] is the second cube's.
pub data Chain { joints: List<Joint> } where joints.size <= max_cubes - 2

pub fn Chain.cube_count(self) -> Int { @joints.size + 2 }

pub fn Chain.reversed(self) -> Chain { Chain { joints: @joints.reversed() } }

pub fn Chain.is_same_both_ways(self) -> Bool { self == @reversed() }

// Returns a number that two chains of one length share just when they're the same, or would be if
// one were turned end for end.
pub fn Chain.key(self) -> u64 {
  var forward: u64 = 0, backward: u64 = 0
  for i, joint in @joints {
    forward |= u64(joint is :elbow) << i
    backward |= u64(joint is :elbow) << (@joints.size - 1 - i)
  }

  min(forward, backward)
}

// A run is the cubes that lie in a line after the first cube or an elbow, up to and including the
// next elbow or the last cube. Returns how many cubes each run has.
pub fn Chain.runs(self) -> List<Int> {
  claim result.sum() == @cube_count() - 1
  claim every run in result { run >= 1 }

  var runs = List<Int>(), length = 1
  for joint in @joints {
    if joint is :elbow {
      runs.push(length)
      length = 0
    }

    length += 1
  }

  runs.push(length)
  runs
}
