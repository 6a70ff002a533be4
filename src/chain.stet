// A chain of cubes on a cord, as it is before it's folded.
import ./solid { max_cubes }

// The cord leaves a straight cube by the face opposite the one it came in by, and an elbow by a
// face next to it.
pub type Joint = straight | elbow

// There's a joint for each cube but the two at the ends, so joints[0] is the second cube's.
pub data Chain { joints: List<Joint> } where joints.size <= max_cubes - 2

// A chain that the guide already has. Its first cube is the one that was written first.
pub data OwnChain { name: Text, chain: Chain }

pub fn Chain.cube_count(self) -> Int { @joints.size + 2 }

pub fn Chain.reversed(self) -> Chain { Chain { joints: @joints.reversed() } }

pub fn Chain.is_same_both_ways(self) -> Bool { self == @reversed() }

pub fn Chain.is_like(self, other: Chain) -> Bool {
  claim result == (@joints == other.joints or @joints == other.joints.reversed())

  size = @joints.size
  size == other.joints.size
    and (@joints == other.joints or every i in 0..size { @joints[i] == other.joints[size - 1 - i] })
}

// Returns a number that two chains of one length share just when they're the same, or would be if
// one were turned end for end.
pub fn Chain.key(self) -> u64 {
  claim marks_elbows(result, @joints) or marks_elbows(result, @joints.reversed())
  claim every word: u64 {
    if marks_elbows(word, @joints) or marks_elbows(word, @joints.reversed()) { result <= word }
  }

  var forward: u64 = 0, backward: u64 = 0
  for i, joint in @joints {
    invariant every k in 0..64 { has_bit(forward, k) == (k < i and @joints[k] is :elbow) }
    invariant every k in 0..64 {
      has_bit(backward, k)
        == (@joints.size - i <= k < @joints.size and @joints[@joints.size - 1 - k] is :elbow)
    }

    forward |= u64(joint is :elbow) << i
    backward |= u64(joint is :elbow) << (@joints.size - 1 - i)
  }

  prove every word: u64 {
    if marks_elbows(word, @joints) { word == forward }
  } by {
    one_word_marks(word, forward, @joints)
  }

  prove every word: u64 {
    if marks_elbows(word, @joints.reversed()) { word == backward }
  } by {
    one_word_marks(word, backward, @joints.reversed())
  }

  min(forward, backward)
}

// So a survey neither rates a chain twice, nor takes a new one for one that it has seen.
pub proof fn keys_tell_chains_apart(a: Chain, b: Chain) {
  require a.joints.size == b.joints.size
  claim (a.key() == b.key()) == (a.joints == b.joints or a.joints == b.joints.reversed())

  prove b.joints.reversed().reversed() == b.joints
}

// The word has a bit for each elbow, and no others.
spec fn marks_elbows(word: u64, joints: [Joint]) -> Bool {
  every k in 0..64 {
    has_bit(word, k) == (k < joints.size and joints[k] is :elbow)
  }
}

proof fn one_word_marks(a: u64, b: u64, joints: [Joint]) {
  claim if marks_elbows(a, joints) and marks_elbows(b, joints) { a == b }
}

// A run is the cubes that lie in a line after the first cube or an elbow, up to and including the
// next elbow or the last cube. Returns how many cubes each run has.
pub fn Chain.runs(self) -> List<Int> {
  claim result.sum() == @cube_count() - 1
  claim every run in result { run >= 1 }

  var runs = List<Int>(), length = 1
  for joint in @joints {
    if joint is :elbow {
      runs.push(length)
      length = 0
    }

    length += 1
  }

  runs.push(length)
  runs
}
