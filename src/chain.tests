import ./samples { spelled }

test "a run ends at each elbow" {
  expect spelled("").runs() == [1]
  expect spelled("SS").runs() == [3]
  expect spelled("SEEESSE").runs() == [2, 1, 1, 3, 1]
}

test "from the other end, the runs come in the opposite order" (chain: Chain) {
  expect chain.reversed().runs() == chain.runs().reversed()
}

test "some chains are the same both ways" {
  expect spelled("SEES").is_same_both_ways() and spelled("").is_same_both_ways()
  expect not spelled("SEE").is_same_both_ways()
}

test "two chains share a key just when they're the same one way or the other" (
  a: [Joint; 4],
  b: [Joint; 4],
) {
  (first, second) = (Chain { joints: copy a[..] }, Chain { joints: copy b[..] })
  expect (first.key() == second.key()) == (first == second or first == second.reversed())
}

test "a key has room for the longest chain" {
  expect spelled("E" + "S".repeat(61)).key() == spelled("S".repeat(61) + "E").key()
  expect spelled("E".repeat(62)).key() != spelled("S" + "E".repeat(61)).key()
}
